fn curve(points: [(F64, F64)]) -> Voltammogram {
  Voltammogram.of(points.map(point => point.0), points.map(point => point.1)) catch _ {
    panic("it turns back once")
  }
}

// This tries them both ways up, with a sweep from 0 to 0.5 V and back to 0.1 V.
fn covers_usual_sweep(start_v: Volts, turn_v: Volts, end_v: Volts) -> Bool {
  is_covered =
    covers(Extent { start_v, turn_v, end_v }, Extent { start_v: 0.0, turn_v: 0.5, end_v: 0.1 })
  expect is_covered == covers(
    Extent { start_v: -start_v, turn_v: -turn_v, end_v: -end_v },
    Extent { start_v: 0.0, turn_v: -0.5, end_v: -0.1 },
  )
  is_covered
}

test covers_usual_sweep {
  0.0, 0.5, 0.1          => true
  -1.0, 2.0, -3.0        => true
  0.0099, 0.4901, 0.1099 => true
  0.0101, 0.5, 0.1       => false
  0.0, 0.4899, 0.1       => false
  0.0, 0.5, 0.1101       => false
  0.1, 0.5, 0.0          => false  // One half can't stand in for the other.
  0.5, 0.0, 0.5          => false
}

test "a blank that sets off the other way doesn't fit, however short the sweep is" {
  (up, down) = (
    Extent { start_v: 0.0, turn_v: 0.001, end_v: 0.0 },
    Extent { start_v: 0.001, turn_v: 0.0, end_v: 0.001 },
  )
  expect not covers(up, down) and not covers(down, up)
}

test "a repeated potential's last current counts, on both sides of it and beyond an end" {
  blank =
    curve([(0.0, 9.0), (0.0, 1.0), (2.0, 9.0), (2.0, 3.0), (4.0, 9.0), (4.0, 7.0), (0.0, -1.0)])
  potentials = [-0.005, 0.0, 1.0, 2.0, 3.0, 4.0, 4.005, 4.002, 3.0, 0.0, -0.005]
  expect subtract(curve(potentials.map(potential => (potential, 0.0))), blank)
    == [-1.0, -1.0, -2.0, -3.0, -5.0, -7.0, -7.0, -7.0, -5.0, 1.0, 1.0]
}

test "the largest currents, and the smallest steps of potential, can be subtracted" {
  sweep = curve([(0.0, -1000.0), (5e-324, 1000.0), (1e-323, 1000.0), (-100.0, -1000.0)])
  blank = curve([(0.0, 1000.0), (1e-323, -1000.0), (-100.0, 1000.0)])
  expect subtract(sweep, blank) == [-2000.0, 1000.0, 2000.0, -2000.0]
}

// ## A slow model, from the rules' own words

fn half_points(curve: Voltammogram, start: Int, end: Int) -> List<(F64, F64)> {
  List.filled_by(end - start, i => (curve.potentials[start + i], curve.currents[start + i]))
}

fn blank_half(blank: Voltammogram, is_forward: Bool) -> List<(F64, F64)> {
  if is_forward {
    half_points(blank, 0, blank.turn + 1)
  } else {
    half_points(blank, blank.turn, blank.potentials.size)
  }
}

fn slow_fits(blank: Voltammogram, sweep: Voltammogram) -> Bool {
  for i, potential in sweep.potentials {
    half = blank_half(blank, i <= sweep.turn)
    if half.all(point => point.0 - potential > 0.01) { return false }
    if half.all(point => potential - point.0 > 0.01) { return false }
  }

  blank.sets_off() == sweep.sets_off()
}

fn slow_current_at(half: [(F64, F64)], potential: F64) -> F64 {
  counted = half.filter_map(point => half.last_where(other => other.0 == point.0).map(p => copy p))
  below = counted.filter(point => point.0 <= potential).max_by(point => point.0).map(p => copy p)
  above = counted.filter(point => point.0 >= potential).min_by(point => point.0).map(p => copy p)
  low = below else above else panic("a half has points")
  high = above else low
  if low.0 == high.0 { return low.1 }
  (low.1 * (high.0 - potential) + high.1 * (potential - low.0)) / (high.0 - low.0)
}

// A step is a few times 4 mV, so that potentials often repeat, and are never exactly 10 mV apart.
type Steps = Int where 0 <= it <= 3

data Drawn {
  start: Steps,
  out: List<(Steps, Amperes)>,
  back: List<(Steps, Amperes)>,
  first: Amperes,
}

fn Drawn.curve(self, sign: F64) -> Voltammogram {
  var level: Int = @start, points: List<(Int, F64)> = [(@start, @first)]
  for (way, moves) in [(1, @out + [(1, 2.0)]), (-1, @back + [(1, -3.0)])] {
    for (steps, current) in moves.reversed() {
      level += way * steps
      points.push((level, current))
    }
  }

  curve(points.map(((at, current)) => (sign * F64(at) * 0.004, current)))
}

test "fitting and subtracting agree with a slow model" (drawn_sweep: Drawn, drawn_blank: Drawn) {
  for (sweep_sign, blank_sign) in [(1.0, 1.0), (-1.0, -1.0), (1.0, -1.0), (-1.0, 1.0)] {
    (sweep, blank) = (drawn_sweep.curve(sweep_sign), drawn_blank.curve(blank_sign))
    expect covers(extent_of(blank), extent_of(sweep)) == slow_fits(blank, sweep)

    corrected = subtract(sweep, blank)
    expect corrected.size == sweep.currents.size
    for i, current in corrected {
      background = slow_current_at(blank_half(blank, i <= sweep.turn), sweep.potentials[i])
      expect (current - (sweep.currents[i] - background)).abs() < 1e-9
    }
  }
}
