import ./simulated_cell { Cell }
import ./voltammogram { Amperes, Peak, Volts }

fn passes_separation(from: Volts, to: Volts, electrons: Electrons, temperature_k: Kelvins) -> Bool {
  peaks = Peaks {
    forward: Peak { index: 1, potential_v: from, current_a: 1.0 },
    reverse: Peak { index: 3, potential_v: to, current_a: -1.0 },
    switching_current_a: 0.0,
  }

  has_reversible_separation(peaks, Conditions { electrons, temperature_k })
}

test passes_separation {
  0.28, 0.2, 1, 298.15    => true
  0.2801, 0.2, 1, 298.15  => false
  0.25, 0.3, 1, 298.15    => true
  0.2501, 0.3, 1, 298.15  => false
  0.3, 0.3, 1, 298.15     => false
  -1.02, -0.98, 2, 298.15 => true
  -1.03, -0.97, 2, 298.15 => false
  0.24, 0.2, 1, 195.0     => true
  0.26, 0.2, 1, 195.0     => false
}

fn passes_ratio(forward: Amperes, switching: Amperes, back: Amperes) -> Bool {
  has_reversible_ratio(Peaks {
    forward: Peak { index: 1, potential_v: 0.28, current_a: forward },
    reverse: Peak { index: 3, potential_v: 0.22, current_a: back },
    switching_current_a: switching,
  })
}

// With 0.4 at the turn, the correction is 0.28.
test passes_ratio {
  1.0, 0.4, -0.619      => false
  1.0, 0.4, -0.621      => true
  1.0, 0.4, -0.819      => true
  1.0, 0.4, -0.821      => false
  -2e-9, -8e-10, 14e-10 => true
  1.0, 0.6, 0.59        => false  // The reverse half's largest current is the forward wave's tail.
  0.0, 0.0, 0.0         => false
  1e-320, 0.0, -1000.0  => false
}

test "a simulated reversible couple has the textbook's separation, and a ratio of one" {
  (electrons, temperature_k) = each((1, 298.15), (2, 298.15), (1, 195.0))
  peaks = Cell { electrons, temperature_k, is_reduction: each(false, true) }.sweep(0.1).peaks()
  expect (separation_mv(peaks) * F64(electrons) * 298.15 / temperature_k - 57.0).abs() < 2.5
  expect current_ratio(peaks) is some(ratio) and (ratio - 1.0).abs() < 0.02
  expect has_reversible_separation(peaks, Conditions { electrons, temperature_k })
  expect has_reversible_ratio(peaks)
}

test "a product that reacts away fails the ratio, unless the sweep outruns it" {
  cell = Cell { decay_per_s: 0.2 }
  expect not has_reversible_ratio(cell.sweep(each(0.001, 0.1)).peaks())
  expect has_reversible_ratio(cell.sweep(10.0).peaks())
}
