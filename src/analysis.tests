import ./subtraction
import ./testing/simulated_cell { Cell }
import ./voltammogram { Amperes, Peak }

const usual = Conditions { electrons: 1, temperature_k: 298.15 }

fn measure(cell: Cell, scan_rates: [F64]) -> List<Measurement> {
  scan_rates.map(rate => {
    sweep = cell.sweep(rate)
    Measurement {
      scan_rate_v_per_s: rate,
      area_cm2: cell.area_cm2,
      concentration_mmol_per_l: cell.concentration_mmol_per_l,
      sets_off: sweep.sets_off(),
      peaks: sweep.peaks(),
      is_subtracted: false,
    }
  })
}

test "a simulated cell's diffusion coefficient is recovered to within 1%" {
  cell = each(
    Cell {},
    Cell { diffusion_cm2_per_s: 7.6e-6, is_reduction: true, concentration_mmol_per_l: 5.0 },
    Cell { diffusion_cm2_per_s: 3e-7, electrons: 2, temperature_k: 233.0, area_cm2: 0.002 },
  )
  conditions = Conditions { electrons: cell.electrons, temperature_k: cell.temperature_k }
  outcome = judge(measure(cell, [0.5, 0.02, 0.1]), conditions, 0.9999, has_blanks: false)
  expect outcome.diffusion_cm2_per_s is some(found)
    and (found / cell.diffusion_cm2_per_s - 1.0).abs() < 0.01
}

test "blanks take off the charging current that makes a dilute solution's coefficient too high" {
  cell = Cell {
    concentration_mmol_per_l: 0.2,
    farads_per_cm2: 30e-6,
    is_reduction: each(false, true),
  }

  raw = measure(cell, [0.025, 0.1, 0.25, 1.0])
  uncorrected = judge(raw, usual, 0.99, has_blanks: false)
  expect uncorrected.failed_tests == [:proportionality]
  expect uncorrected.line is some(line)
    and raw[0].coefficient_for(line.slope, usual) > 1.2 * cell.diffusion_cm2_per_s

  // The blank goes further than the sweep, so their points are at different potentials.
  electrolyte = Cell { ..cell, concentration_mmol_per_l: 0.0, turn_at: 13.0 }
  corrected = raw.map(measured => {
    (sweep, blank) =
      (cell.sweep(measured.scan_rate_v_per_s), electrolyte.sweep(measured.scan_rate_v_per_s))
    peaks = sweep.peaks_of(subtraction.subtract(sweep, blank))
    Measurement { ..measured, peaks, is_subtracted: true }
  })

  expect judge(corrected, usual, 0.9999, has_blanks: true).diffusion_cm2_per_s is some(found)
    and (found / cell.diffusion_cm2_per_s - 1.0).abs() < 0.01
}

test "one sweep that isn't reversible fails the study" {
  cell = Cell { decay_per_s: 0.2 }
  expect judge(measure(cell, [5.0, 10.0, 20.0]), usual, 0.99, has_blanks: false).failed_tests == []
  expect judge(measure(cell, [5.0, 10.0, 0.3, 20.0]), usual, 0.99, has_blanks: false).failed_tests
    == [:peak_current_ratio]

  // Slower still, the return peak is smaller than the current just after the turn.
  expect judge(measure(cell, [5.0, 10.0, 0.1, 20.0]), usual, 0.99, has_blanks: false).failed_tests
    == [:peak_separation, :peak_current_ratio]
}

fn reversible(scan_rate_v_per_s: ScanRate, current_a: Amperes) -> Measurement {
  Measurement {
    scan_rate_v_per_s,
    area_cm2: 0.07,
    concentration_mmol_per_l: 1.0,
    sets_off: :rising,
    peaks: Peaks {
      forward: Peak { index: 1, potential_v: 0.28, current_a },
      reverse: Peak { index: 3, potential_v: 0.22, current_a: -0.72 * current_a },
      switching_current_a: 0.4 * current_a,
    },
    is_subtracted: false,
  }
}

// The currents are in microamperes.
fn failures(rates: [F64], currents: [F64]) -> List<Test> {
  judge(
    List.filled_by(rates.size, i => reversible(rates[i], currents[i] * 1e-6)),
    usual,
    0.99,
    has_blanks: false,
  ).failed_tests
}

test failures {
  [1.0, 4.0, 9.0], [1.0, 2.0, 3.0]           => []
  [4.0, 4.0, 9.0, 1.0], [2.0, 2.0, 3.0, 1.0] => []
  [], []                                     => [:scan_rates]
  [1.0, 4.0, 1.0, 4.0], [1.0, 2.0, 1.0, 2.0] => [:scan_rates]
  [4.0, 1.0, 1.00009], [2.0, 1.0, 1.0]       => [:scan_rates]
  [4.0, 1.0, 1.00011], [2.0, 1.0, 1.0]       => [:scan_rates]
  [4.0, 1.0, 1.0499], [2.0, 1.0, 1.0]        => [:scan_rates]
  [4.0, 1.0, 1.0501], [2.0, 1.0, 1.0]        => []
  [4.0, 1.0, 3.81], [2.0, 1.0, 2.0]          => [:scan_rates]
  [4.0, 1.0, 3.80], [2.0, 1.0, 2.0]          => []
  [4.0, 1.0, 3.9999], [2.0, 1.0, 2.0]        => [:scan_rates]
  [1.0, 4.0, 9.0], [3.0, 2.0, 1.0]           => [:correlation]
  [1.0, 4.0, 9.0], [2.0, 2.0, 2.0]           => [:correlation]
  [1.0, 4.0, 9.0], [1.0, 4.0, 9.0]           => [:correlation]  // as for an adsorbed compound
  [1.0, 4.0, 9.0], [1.0999, 2.0999, 3.0999]  => []
  [1.0, 4.0, 9.0], [1.1001, 2.1001, 3.1001]  => [:proportionality]
  [9.0, 4.0, 1.0], [2.9001, 1.9001, 0.9001]  => []
  [9.0, 4.0, 1.0], [2.8999, 1.8999, 0.8999]  => [:proportionality]
  [1.0, 4.0, 9.0], [0.0, 1.0, 2.0]           => [:proportionality, :peak_current_ratio]
  [1.0, 4.0, 9.0], [0.0, 0.0, 0.0]           => [:correlation, :peak_current_ratio]
}

// A line fits any two points, and these currents aren't in proportion to the roots of their rates.
test "a scan rate that's written in two ways counts once" {
  (typed, exported) = each((0.3, 0.1 + 0.2), (0.1, 0.10000000149011612), (0.1, 0.0999998))
  expect failures([typed, exported, 0.9], [1.0, 1.0, 5.0]) == [:scan_rates]
}

test "only a study that passes every other test fails on its coefficient's size" {
  expect failures([1.0, 4.0, 9.0], [594.0, 1188.0, 1782.0]) == []  // 0.998e-3 cm²/s
  expect failures([1.0, 4.0, 9.0], [595.0, 1190.0, 1785.0]) == [:coefficient_size]
  expect failures([1.0, 4.0, 9.0], [1e6, 4e6, 9e6]) == [:correlation]

  expect judge(
    [couple_at(1.25), reversible(4.0, 2.0), reversible(9.0, 3.0)],
    usual,
    0.99,
    has_blanks: false,
  ).failed_tests == [:same_couple]
}

test "the three scan rates needn't be neighbors" {
  rates = [1.0, 1.03, 1.06, 1.09, 1.12]
  currents = rates.map(rate => rate.sqrt())
  expect failures(rates, currents) == []
  expect failures(rates[..4], currents[..4]) == [:scan_rates]
}

fn couple_at(midpoint_v: F64, separation_v: F64 = 0.06) -> Measurement {
  var sweep = reversible(1.0, 1.0)
  sweep.peaks.forward.potential_v = midpoint_v + separation_v / 2.0
  sweep.peaks.reverse.potential_v = midpoint_v - separation_v / 2.0
  sweep
}

// Floats put some of these just over 100 mV. The separations differ, so neither peak can stand in.
test "midpoints may span exactly 100 mV, wherever they are" {
  for centivolts in -9900..=9900 {
    low_v = F64(centivolts) / 100.0
    others = [couple_at(low_v + 0.05), couple_at(low_v, 0.08)]
    expect are_one_couple(others + [couple_at(low_v + 0.1, 0.05)], usual)
    expect not are_one_couple(others + [couple_at(low_v + 0.1 + 1e-8, 0.05)], usual)
  }
}

test "the reversible sweeps are still compared when another one isn't reversible" {
  expect judge(
    [couple_at(0.25, 0.2), couple_at(0.25), couple_at(1.25)],
    usual,
    0.99,
    has_blanks: false,
  ).failed_tests == [:scan_rates, :peak_separation, :same_couple]
}

test "a sweep that lacks a blank stops the fit, and is listed after the other tests" {
  corrected =
    [1.0, 4.0, 9.0].map(rate => Measurement { ..reversible(rate, 1.0), is_subtracted: true })
  mixed = judge(corrected + [reversible(2.0, 1.0)], usual, 0.99, has_blanks: true)
  expect mixed.failed_tests == [:blanks] and mixed.line is none
  expect judge(corrected, usual, 0.99, has_blanks: true).failed_tests == [:correlation]
  expect judge([], usual, 0.99, has_blanks: true).failed_tests == [:scan_rates]

  sweeps = [couple_at(0.25, 0.2), couple_at(0.25), couple_at(1.25), reversible(1.0, 0.0)]
  expect judge(sweeps, usual, 0.99, has_blanks: true).failed_tests
    == [:scan_rates, :peak_separation, :peak_current_ratio, :same_couple, :blanks]
}

test "a correlation that only equals the threshold fails" {
  sweeps = [reversible(1.0, 1e-6), reversible(4.0, 2.2e-6), reversible(9.0, 3e-6)]
  correlation = judge(sweeps, usual, 0.0, has_blanks: false).line?.correlation
    else panic("there are three rates")
  expect judge(sweeps, usual, correlation, has_blanks: false).failed_tests == [:correlation]
  expect judge(sweeps, usual, correlation.nextafter(0.0), has_blanks: false).failed_tests == []
}

type Root = Int where 1 <= it <= 30
type Percent = Int where -20 <= it <= 20

// Each sweep gives a coefficient of its own, by the textbook's i = 2.686e5 A C √(Dv). This doesn't
// look at the fit. A peak that's 10% off makes that 0.81 or 1.21 times as large.
test "a coefficient is never far from the one that any of its sweeps gives alone" (
  errors: List<(Root, Percent)>,
) {
  sweeps = errors.map(((root, percent)) => {
    reversible(F64(root * root) / 100.0, F64(root * (100 + percent)) * 9e-8)
  })

  found = judge(sweeps, usual, 0.0, has_blanks: false).diffusion_cm2_per_s else return
  for sweep in sweeps {
    alone = (sweep.peaks.forward.current_a / (2.686e5 * 0.07e-6)).powi(2) / sweep.scan_rate_v_per_s
    expect 0.809 < alone / found < 1.211
  }
}

test "every number in an outcome is finite, and a coefficient is above zero" (
  points: List<(ScanRate, Amperes)>,
  area_cm2: Area,
  concentration_mmol_per_l: Concentration,
) {
  // Unrelated currents hardly ever get a coefficient.
  is_in_proportion = each(false, true)
  outcome = judge(
    points.map(((rate, current)) => Measurement {
      ..reversible(
        rate,
        if is_in_proportion { points[0].1 * (rate / 1e9).sqrt() } else { current },
      ),
      area_cm2,
      concentration_mmol_per_l,
    }),
    usual,
    0.0,
    has_blanks: false,
  )

  if outcome.line is some(line) {
    expect line.slope.is_finite() and line.intercept.is_finite() and line.correlation.abs() <= 1.0
  }

  if outcome.diffusion_cm2_per_s is some(found) { expect found.is_finite() and found > 0.0 }
}
