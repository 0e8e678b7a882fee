test "it gives the published line for Anscombe's first data set" {
  xs = [10.0, 8.0, 13.0, 9.0, 11.0, 14.0, 6.0, 4.0, 12.0, 7.0, 5.0]
  ys = [8.04, 6.95, 7.58, 8.81, 8.33, 9.96, 7.24, 4.26, 10.84, 4.82, 5.68]
  line = fit(xs, ys) else panic("both vary")
  expect line.slope.to_fixed(4) == "0.5001" and line.intercept.to_fixed(4) == "3.0001"
  expect line.correlation.to_fixed(4) == "0.8164"
}

test "a falling line has a negative correlation" {
  expect fit([1.0, 2.0, 3.0], [3e-9, 2e-9, 1e-9]) is some(line) and line.correlation < -0.999999
}

test "there's no line unless both x and y vary" {
  expect fit([], []) is none
  expect fit([1.0, 2.0, 3.0], [0.1, 0.1, 0.1]) is none
  expect fit([0.1, 0.1, 0.1], [1.0, 2.0, 3.0]) is none
}

type Coordinate = Int where -1000 <= it <= 1000
type Points = List<(Coordinate, Coordinate)> where it.size <= 1000

// The textbook's sums are exact in integers, so they share no rounding or code with `fit`.
test "it agrees with the textbook's sums, for currents of any size" (points: Points) {
  (n, x, y) = (points.size, points.sum(p => p.0), points.sum(p => p.1))
  xx = n * points.sum(p => p.0 * p.0) - x * x
  xy = n * points.sum(p => p.0 * p.1) - x * y
  yy = n * points.sum(p => p.1 * p.1) - y * y
  for unit in [1.0, 1e-6, 1e-18] {
    fitted = fit(points.map(p => F64(p.0)), points.map(p => F64(p.1) * unit))
    expect (fitted is none) == (xx == 0 or yy == 0)
    line = fitted else continue
    slope = F64(xy) / F64(xx)
    expect (line.slope / unit - slope).abs() < 1e-9
    expect (line.intercept / unit - (F64(y) - slope * F64(x)) / F64(n)).abs() < 1e-6
    expect (line.correlation - F64(xy) / (F64(xx) * F64(yy)).sqrt()).abs() < 1e-9
  }
}
