import ./testing/simulated_cell { Cell }
import ./voltammogram { Amperes, Direction, Peak, Volts }

fn passes_separation(
  sets_off: Direction,
  from: Volts,
  to: Volts,
  electrons: Electrons,
  temperature_k: Kelvins,
) -> Bool {
  peaks = Peaks {
    forward: Peak { index: 1, potential_v: from, current_a: 1.0 },
    reverse: Peak { index: 3, potential_v: to, current_a: -1.0 },
    switching_current_a: 0.0,
  }

  has_reversible_separation(peaks, sets_off, Conditions { electrons, temperature_k })
}

test passes_separation {
  :rising, 0.28, 0.2, 1, 298.15     => true
  :falling, 0.28, 0.2, 1, 298.15    => false
  :rising, 0.2801, 0.2, 1, 298.15   => false
  :falling, 0.25, 0.3, 1, 298.15    => true
  :rising, 0.25, 0.3, 1, 298.15     => false
  :falling, 0.2501, 0.3, 1, 298.15  => false
  :rising, 0.3, 0.3, 1, 298.15      => false
  :falling, -1.02, -0.98, 2, 298.15 => true
  :falling, -1.03, -0.97, 2, 298.15 => false
  :rising, 0.24, 0.2, 1, 195.0      => true
  :rising, 0.26, 0.2, 1, 195.0      => false
}

// Each of these is exactly at a limit on paper, and floats put some of them just outside it.
test "both ends of the separation's limits are within them, at any temperature" {
  for percent in 1..=1000 {
    temperature_k = F64(29_815 * percent) / 1e4
    for electrons in 1..=20 {
      low_v = F64(50 * percent) / F64(100_000 * electrons)
      high_v = F64(80 * percent) / F64(100_000 * electrons)
      expect passes_separation(:rising, 0.2 + low_v, 0.2, electrons, temperature_k)
      expect passes_separation(:falling, -1.3 - high_v, -1.3, electrons, temperature_k)
      expect not passes_separation(:rising, 0.2 + low_v - 1e-8, 0.2, electrons, temperature_k)
      expect not passes_separation(:falling, -1.3 - high_v - 1e-8, -1.3, electrons, temperature_k)
    }
  }
}

fn passes_ratio(forward: Amperes, switching: Amperes, back: Amperes) -> Bool {
  has_reversible_ratio(Peaks {
    forward: Peak { index: 1, potential_v: 0.28, current_a: forward },
    reverse: Peak { index: 3, potential_v: 0.22, current_a: back },
    switching_current_a: switching,
  })
}

// With 0.4 at the turn, the correction is 0.28.
test passes_ratio {
  1.0, 0.4, -0.619      => false
  1.0, 0.4, -0.62       => true
  1e-5, 4e-6, -6.2e-6   => true  // Floats make this 0.8999999999999999.
  1.0, 0.4, -0.621      => true
  1.0, 0.4, -0.819      => true
  1.0, 0.4, -0.82       => true
  1.0, 0.4, -0.821      => false
  -2e-9, -8e-10, 14e-10 => true
  1.0, 0.6, 0.59        => false  // The reverse half's largest current is the forward wave's tail.
  0.0, 0.0, 0.0         => false
  1e-320, 0.0, -1000.0  => false
}

test "both ends of the ratio's limits are within them, for any size of current" {
  for forward in [1.0, 1e-5, 2.5e-5, -4e-6, -7e-12] {
    for percent in -100..=100 {
      switching = forward * F64(percent) / 100.0
      at_low = forward * F64(485 * percent - 81_400) / 1e5
      at_high = forward * F64(485 * percent - 101_400) / 1e5
      expect passes_ratio(forward, switching, at_low) and passes_ratio(forward, switching, at_high)
      expect not passes_ratio(forward, switching, at_low + forward * 1e-8)
      expect not passes_ratio(forward, switching, at_high - forward * 1e-8)
    }
  }
}

test "a simulated reversible couple has the textbook's separation, and a ratio of one" {
  (electrons, temperature_k) = each((1, 298.15), (2, 298.15), (1, 195.0))
  sweep = Cell { electrons, temperature_k, is_reduction: each(false, true) }.sweep(0.1)
  (peaks, sets_off) = (sweep.peaks(), sweep.sets_off())
  expect (separation_mv(peaks, sets_off) * F64(electrons) * 298.15 / temperature_k - 57.0).abs()
    < 2.5
  expect current_ratio(peaks) is some(ratio) and (ratio - 1.0).abs() < 0.02
  expect has_reversible_separation(peaks, sets_off, Conditions { electrons, temperature_k })
  expect has_reversible_ratio(peaks)
}

// The forward peak is 1.109 RT/nF beyond the couple's potential, and RT/F is 25.69 mV.
test "an ideal couple passes if it's swept as far past its peak as README.md says" {
  (past_peak_mv, passes) = each((90.0, false), (150.0, true), (400.0, true))
  electrons = each(1, 2)
  peaks = Cell { electrons, turn_at: 1.109 + past_peak_mv / 25.69 }.sweep(0.1).peaks()
  conditions = Conditions { electrons, temperature_k: 298.15 }
  expect (has_reversible_separation(peaks, :rising, conditions) and has_reversible_ratio(peaks))
    == passes
}

test "a product that reacts away fails the ratio, unless the sweep outruns it" {
  cell = Cell { decay_per_s: 0.2 }
  expect not has_reversible_ratio(cell.sweep(each(0.001, 0.1)).peaks())
  expect has_reversible_ratio(cell.sweep(10.0).peaks())
}
