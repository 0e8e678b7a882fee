// Judges a study by its sweeps' peaks, and works out its diffusion coefficient if it passes.
//
// The claims and spec functions check the code, so they have their own copies of its limits.
import json { Json }
import ./line_fit { Line }
import ./quantities { Area, Concentration, ScanRate, Threshold }
import ./randles_sevcik { explains_slope }
import ./reversibility { Conditions, has_reversible_ratio, has_reversible_separation }
import ./voltammogram { Direction, Peaks, Volts }

pub data Measurement {
  scan_rate_v_per_s: ScanRate,
  area_cm2: Area,
  concentration_mmol_per_l: Concentration,
  sets_off: Direction,
  peaks: Peaks,
  is_subtracted: Bool,  // whether a blank was taken off its currents
}

// A study lists the tests that it fails in this order.
pub type Test =
  | scan_rates
  | correlation
  | proportionality
  | peak_separation
  | peak_current_ratio
  | same_couple
  | coefficient_size
  | blanks

pub Test is Json { is_saved = true }

// A study has a coefficient or some failed tests, and never both.
pub type Outcome {
  pub readonly line: Line?,
  pub readonly failed_tests: List<Test>,
  pub readonly diffusion_cm2_per_s: F64?,
}
  claim (@diffusion_cm2_per_s is not none) == @failed_tests.is_empty()
  claim if @diffusion_cm2_per_s is some(found) { found <= 1e-3 }

pub fn judge(
  sweeps: [Measurement],
  conditions: Conditions,
  threshold: Threshold,
  has_blanks: Bool,
) -> Outcome {
  require can_share_a_study(sweeps, has_blanks)

  spec has_three = any_three_differ(sweeps)
  spec lacks_none = not has_blanks or every sweep in sweeps { sweep.is_subtracted }
  spec is_fitted = has_three and lacks_none
  spec is_linear = result.line is some(line) and line.correlation > threshold
  spec is_proportional = result.line is some(line)
    and every sweep in sweeps { is_as_expected(sweep, line.slope) }
  spec are_separated = every sweep in sweeps {
    has_reversible_separation(sweep.peaks, sweep.sets_off, conditions)
  }

  spec are_balanced = every sweep in sweeps { has_reversible_ratio(sweep.peaks) }
  spec are_alike = are_one_couple(sweeps, conditions)
  spec passes_the_rest =
    is_fitted and is_linear and is_proportional and are_separated and are_balanced and are_alike
  spec is_possible = not sweeps.is_empty()
    and result.line is some(line)
    and sweeps[0].coefficient_for(line.slope, conditions) <= 1e-3

  claim never panics
  claim (result.diffusion_cm2_per_s is not none) == (passes_the_rest and is_possible)
  claim result.failed_tests.has(:scan_rates) == not has_three
  claim result.failed_tests.has(:correlation) == (is_fitted and not is_linear)
  claim result.failed_tests.has(:proportionality) == (is_linear and not is_proportional)
  claim result.failed_tests.has(:peak_separation) == not are_separated
  claim result.failed_tests.has(:peak_current_ratio) == not are_balanced
  claim result.failed_tests.has(:same_couple) == not are_alike
  claim result.failed_tests.has(:coefficient_size) == (passes_the_rest and not is_possible)
  claim result.failed_tests.has(:blanks) == not lacks_none

  // The line is fitted to every one of these sweeps' forward peaks, and to nothing else.
  spec root_rates = sweeps.map(sweep => sweep.scan_rate_v_per_s.sqrt())
  spec heights = sweeps.map(sweep => sweep.peaks.forward.current_a.abs())
  claim if is_fitted { identical(result.line, line_fit.fit(root_rates, heights)) }
  claim if not is_fitted { result.line is none }

  var failed = failed_by_any(sweeps, conditions, has_blanks)
  if not has_three_scan_rates(sweeps) { failed.push(:scan_rates) }
  if not are_one_couple(sweeps, conditions) { failed.push(:same_couple) }

  var line: Line? = none
  if not failed.has(:scan_rates) and not failed.has(:blanks) {
    line = fit_peak_currents(sweeps)
    if failed_by_fit(line, sweeps, threshold) is some(test) { failed.push(test) }
  }

  var diffusion_cm2_per_s: F64? = none
  if failed.is_empty() and line is some(fitted) {
    found = sweeps[0].coefficient_for(fitted.slope, conditions)
    if found <= largest_diffusion_cm2_per_s {
      diffusion_cm2_per_s = found
    } else {
      failed.push(:coefficient_size)
    }
  }

  Outcome { line, failed_tests: in_order(failed), diffusion_cm2_per_s }
}

// What a member can rely on of any coefficient, whichever tests lead to it.
pub proof fn coefficient_is_supported(
  sweeps: [Measurement],
  conditions: Conditions,
  threshold: Threshold,
  has_blanks: Bool,
) {
  require can_share_a_study(sweeps, has_blanks)

  spec outcome = judge(sweeps, conditions, threshold, has_blanks)

  // The coefficient is the one that accounts for the fit's slope, with any sweep's setup.
  claim if outcome.diffusion_cm2_per_s is some(found) {
    outcome.line is some(line) and line.slope >= 0.0 and every sweep in sweeps {
      explains_slope(found, line.slope, sweep.area_cm2, sweep.concentration_mmol_per_l, conditions)
    }
  }

  // No fit or coefficient comes from a mix of sweeps with a blank subtracted and without.
  claim if outcome.line is not none or outcome.diffusion_cm2_per_s is not none {
    every a in sweeps {
      every b in sweeps { a.is_subtracted == b.is_subtracted }
    }
  }

  // A wave that has no return peak never gets a coefficient, however well it fits.
  claim if outcome.diffusion_cm2_per_s is not none {
    every sweep in sweeps {
      sweep.peaks.forward.current_a > 0.0 > sweep.peaks.reverse.current_a
        or sweep.peaks.forward.current_a < 0.0 < sweep.peaks.reverse.current_a
    }
  }

  // Nor does a study of which any two sweeps are of different couples.
  claim if outcome.diffusion_cm2_per_s is not none {
    every a in sweeps {
      every b in sweeps {
        a.sets_off == b.sets_off and (mean_v(a.peaks) - mean_v(b.peaks)) * 1000.0 <= 100.0 + 2e-6
      }
    }
  }
}

// They have one setup, and none has had a blank subtracted unless the study has some.
fn can_share_a_study(sweeps: [Measurement], has_blanks: Bool) -> Bool {
  sweeps.all(sweep => {
    sweep.area_cm2 == sweeps[0].area_cm2
      and sweep.concentration_mmol_per_l == sweeps[0].concentration_mmol_per_l
      and (has_blanks or not sweep.is_subtracted)
  })
}

// Lists each of them once.
fn in_order(tests: [Test]) -> List<Test> {
  claim every test: Test { result.has(test) == tests.has(test) }
  claim result.is_empty() == tests.is_empty()

  Test.all.filter(test => tests.has(test))
}

// ## `peak_separation`, `peak_current_ratio` and `blanks`, which are tests of one sweep

// A study fails whatever any of its sweeps does.
fn failed_by_any(sweeps: [Measurement], conditions: Conditions, has_blanks: Bool) -> List<Test> {
  claim every test in result { test is :peak_separation | :peak_current_ratio | :blanks }
  claim result.has(:peak_separation) == any sweep in sweeps {
    not has_reversible_separation(sweep.peaks, sweep.sets_off, conditions)
  }

  claim result.has(:peak_current_ratio)
    == any sweep in sweeps { not has_reversible_ratio(sweep.peaks) }
  claim result.has(:blanks) == (has_blanks and any sweep in sweeps { not sweep.is_subtracted })
  claim result.is_empty()
    or result.has(:peak_separation)
    or result.has(:peak_current_ratio)
    or result.has(:blanks)

  sweeps.flat_map(sweep => {
    failed_by(sweep.peaks, sweep.sets_off, conditions, sweep.is_subtracted, has_blanks)
  })
}

// Returns the tests that one sweep fails.
pub fn failed_by(
  peaks: Peaks,
  sets_off: Direction,
  conditions: Conditions,
  is_subtracted: Bool,
  has_blanks: Bool,
) -> List<Test> {
  claim every test in result { test is :peak_separation | :peak_current_ratio | :blanks }
  claim result.has(:peak_separation) == not has_reversible_separation(peaks, sets_off, conditions)
  claim result.has(:peak_current_ratio) == not has_reversible_ratio(peaks)
  claim result.has(:blanks) == (has_blanks and not is_subtracted)

  var failed = reversibility_failures(peaks, sets_off, conditions)

  // Once a study has any blank, each of its sweeps needs one.
  if has_blanks and not is_subtracted { failed.push(:blanks) }
  failed
}

fn reversibility_failures(peaks: Peaks, sets_off: Direction, conditions: Conditions) -> List<Test> {
  var failed = List<Test>()
  if not has_reversible_separation(peaks, sets_off, conditions) { failed.push(:peak_separation) }
  if not has_reversible_ratio(peaks) { failed.push(:peak_current_ratio) }
  failed
}

// ## `scan_rates`

// Each is over 5% faster than the one before.
spec fn any_three_differ(sweeps: [Measurement]) -> Bool {
  any a in sweeps {
    any b in sweeps {
      any c in sweeps {
        a.scan_rate_v_per_s * 1.05 < b.scan_rate_v_per_s
          and b.scan_rate_v_per_s * 1.05 < c.scan_rate_v_per_s
      }
    }
  }
}

// Rates that are closer than this are nearly one point of the fit, and a line fits any two points.
const least_rate_step = 1.05

fn has_three_scan_rates(sweeps: [Measurement]) -> Bool {
  claim result == any_three_differ(sweeps)

  rates = sweeps.map(sweep => sweep.scan_rate_v_per_s)
  (slowest, fastest) = (rates.min() else return false, rates.max() else return false)
  rates.any(rate => slowest * least_rate_step < rate and rate * least_rate_step < fastest)
}

// ## `correlation` and `proportionality`

// The size of the forward peak's current, against the square root of the scan rate.
fn fit_peak_currents(sweeps: [Measurement]) -> Line? {
  line_fit.fit(
    sweeps.map(sweep => sweep.scan_rate_v_per_s.sqrt()),
    sweeps.map(sweep => sweep.peaks.forward.current_a.abs()),
  )
}

// Only a line that passes `correlation` is tried for `proportionality`.
fn failed_by_fit(line: Line?, sweeps: [Measurement], threshold: Threshold) -> Test? {
  if line is some(fitted) and fitted.correlation > threshold {
    if are_in_proportion(sweeps, fitted.slope) { none } else { :proportionality }
  } else {
    :correlation
  }
}

spec fn is_as_expected(sweep: Measurement, slope: F64) -> Bool {
  expected = slope * sweep.scan_rate_v_per_s.sqrt()
  (sweep.peaks.forward.current_a.abs() - expected).abs() <= 0.1 * expected
}

const largest_peak_error = 0.1

// Diffusion gives peaks in proportion to the root of the scan rate, so the intercept is left out.
fn are_in_proportion(sweeps: [Measurement], slope: F64) -> Bool {
  sweeps.all(sweep => {
    expected = slope * sweep.scan_rate_v_per_s.sqrt()
    (sweep.peaks.forward.current_a.abs() - expected).abs() <= largest_peak_error * expected
  })
}

// ## `same_couple`

// Any two sweeps that pass both tests of reversibility set off the same way, and have midpoints
// within `span_mv` of each other.
spec fn agree_within(span_mv: F64, sweeps: [Measurement], conditions: Conditions) -> Bool {
  every a in sweeps {
    every b in sweeps {
      if passes_both(a, conditions) and passes_both(b, conditions) {
        a.sets_off == b.sets_off and (mean_v(a.peaks) - mean_v(b.peaks)) * 1000.0 <= span_mv
      }
    }
  }
}

spec fn passes_both(sweep: Measurement, conditions: Conditions) -> Bool {
  has_reversible_separation(sweep.peaks, sweep.sets_off, conditions)
    and has_reversible_ratio(sweep.peaks)
}

spec fn mean_v(peaks: Peaks) -> F64 {
  (peaks.forward.potential_v + peaks.reverse.potential_v) / 2.0
}

fn are_one_couple(sweeps: [Measurement], conditions: Conditions) -> Bool {
  // A span of 100 mV passes, and 2 nV more fails.
  claim if agree_within(100.0 + 1e-7, sweeps, conditions) { result }
  claim if result { agree_within(100.0 + 2e-6, sweeps, conditions) }

  compared = sweeps.filter(sweep => sweep.is_reversible(conditions))
  compared.all(sweep => sweep.sets_off == compared[0].sets_off)
    and are_close(compared.map(sweep => sweep.midpoint_v()))
}

spec fn spans_at_most(span_mv: F64, volts: [F64]) -> Bool {
  every a in volts {
    every b in volts { (a - b) * 1000.0 <= span_mv }
  }
}

const widest_span_mv = 100.0

// Midpoints that span exactly 100 mV pass, but floats can put them just outside it.
const span_slack_mv = 1e-6

fn are_close(midpoints: [Volts]) -> Bool {
  claim if spans_at_most(100.0 + 1e-7, midpoints) { result }
  claim if result { spans_at_most(100.0 + 2e-6, midpoints) }

  (lowest, highest) = (midpoints.min() else return true, midpoints.max() else return true)
  reversibility.rounded_mv(highest - lowest) <= widest_span_mv + span_slack_mv
}

fn Measurement.is_reversible(self, conditions: Conditions) -> Bool {
  reversibility_failures(@peaks, @sets_off, conditions).is_empty()
}

fn Measurement.midpoint_v(self) -> Volts {
  (@peaks.forward.potential_v + @peaks.reverse.potential_v) / 2.0
}

// ## `coefficient_size`

// Nothing in a solution diffuses faster, so a larger coefficient usually means wrong units.
const largest_diffusion_cm2_per_s = 1e-3

// The coefficient that a fit's slope stands for, at this sweep's area and concentration.
fn Measurement.coefficient_for(self, slope: F64, conditions: Conditions) -> F64 {
  randles_sevcik.diffusion_coefficient(slope, @area_cm2, @concentration_mmol_per_l, conditions)
}
