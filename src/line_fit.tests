test "it gives the published line for Anscombe's first data set" {
  xs = [10.0, 8.0, 13.0, 9.0, 11.0, 14.0, 6.0, 4.0, 12.0, 7.0, 5.0]
  ys = [8.04, 6.95, 7.58, 8.81, 8.33, 9.96, 7.24, 4.26, 10.84, 4.82, 5.68]
  line = fit(xs, ys) else panic("both vary")
  expect line.slope.to_fixed(4) == "0.5001" and line.intercept.to_fixed(4) == "3.0001"
  expect line.correlation.to_fixed(4) == "0.8164"
}

test "a falling line has a negative correlation" {
  expect fit([1.0, 2.0, 3.0], [3e-9, 2e-9, 1e-9]) is some(line) and line.correlation < -0.999999
}

test "there's no line unless both x and y vary" {
  expect fit([], []) is none
  expect fit([1.0, 2.0, 3.0], [0.1, 0.1, 0.1]) is none
  expect fit([0.1, 0.1, 0.1], [1.0, 2.0, 3.0]) is none
}
