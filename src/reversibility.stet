// Whether one sweep's peaks are those of a reversible couple.
import sql { Row }
import ./voltammogram { Direction, Peaks, Voltammogram }

pub type Electrons = Int where 1 <= it <= 20
pub type Kelvins = F64 where 1.0 <= it <= 3000.0, "must be from 1 to 3000 kelvins"
pub const room_temperature_k = 298.15

// What theory needs to know of a study, apart from its sweeps.
pub data Conditions { electrons: Electrons, temperature_k: Kelvins }
pub Conditions is Row

// A sweep that's exactly at a limit is within it, but floats can put it just outside. So the limits
// have some slack, which is far less than an instrument can measure.
const separation_slack_mv = 1e-6
const ratio_slack = 1e-9

// ## Peak separation

// How far the return peak is from the forward one, back toward the side that the sweep started
// from. It's negative on the other side.
spec fn exact_separation_mv(peaks: Peaks, sets_off: Direction) -> F64 {
  below_mv = (peaks.forward.potential_v - peaks.reverse.potential_v) * 1000.0
  if sets_off is :rising { below_mv } else { -below_mv }
}

// It's rounded to a nanovolt, or peaks at 0.20 V and 0.28 V would show as just over 80 mV apart.
pub fn rounded_mv(volts: F64) -> F64 { (volts * 1e9).round() / 1e6 }

pub fn separation_mv(peaks: Peaks, sets_off: Direction) -> F64 {
  claim (result - exact_separation_mv(peaks, sets_off)).abs() <= 1e-6

  match sets_off {
    :rising => rounded_mv(peaks.forward.potential_v - peaks.reverse.potential_v)
    :falling => rounded_mv(peaks.reverse.potential_v - peaks.forward.potential_v)
  }
}

// Theory gives about 57 mV for one electron at room temperature, in proportion to T/n.
pub fn has_reversible_separation(
  peaks: Peaks,
  sets_off: Direction,
  conditions: Conditions,
) -> Bool {
  // The limits are 50/n to 80/n mV at 298.15 K. Their ends pass, and 2 nV beyond them fails.
  spec apart_mv = exact_separation_mv(peaks, sets_off)
  spec low_mv = 50.0 / F64(conditions.electrons) * (conditions.temperature_k / 298.15)
  spec high_mv = 80.0 / F64(conditions.electrons) * (conditions.temperature_k / 298.15)
  claim if low_mv - 1e-7 <= apart_mv <= high_mv + 1e-7 { result }
  claim if result { low_mv - 2e-6 <= apart_mv <= high_mv + 2e-6 }

  // One peak that's counted twice, as at the turn of a sweep with no wave, never passes.
  claim if result { peaks.forward.potential_v != peaks.reverse.potential_v }

  scale = conditions.temperature_k / room_temperature_k / F64(conditions.electrons)
  50.0 * scale - separation_slack_mv
    <= separation_mv(peaks, sets_off)
    <= 80.0 * scale + separation_slack_mv
}

// A sweep only passes if its return peak is on the side of the forward one that it started from.
pub proof fn return_peak_is_on_the_starting_side(sweep: Voltammogram, conditions: Conditions) {
  spec peaks = sweep.peaks()
  spec turn_v = sweep.potentials[sweep.turn]
  claim if has_reversible_separation(peaks, sweep.sets_off(), conditions) {
    peaks.reverse.potential_v < peaks.forward.potential_v and sweep.potentials[0] < turn_v
      or peaks.reverse.potential_v > peaks.forward.potential_v and sweep.potentials[0] > turn_v
  }
}

// ## Peak current ratio

// This is a few electrons a second, so a smaller peak is no signal at all.
const least_peak_a = 1e-18

// The reverse peak's height over the forward one's, or none if the forward half has no current.
// The reverse peak stands on the forward wave's tail, which this allows for as Nicholson does
// (Anal. Chem. 1966, 38, 1406). The signs are kept, so that a tail can't pass for a return peak.
pub fn current_ratio(peaks: Peaks) -> F64? {
  forward = peaks.forward.current_a
  if forward.abs() < least_peak_a { return none }
  0.485 * (peaks.switching_current_a / forward) - peaks.reverse.current_a / forward + 0.086
}

pub fn has_reversible_ratio(peaks: Peaks) -> Bool {
  // The limits are 0.9 to 1.1, with Nicholson's correction. Their ends pass, and 2e-9 beyond fails.
  spec forward = peaks.forward.current_a
  spec has_signal = forward.abs() >= 1e-18
  spec from_zero = -(peaks.reverse.current_a / forward)
  spec corrected = from_zero + 0.485 * (peaks.switching_current_a / forward) + 0.086
  claim if has_signal and 0.9 - 1e-10 <= corrected <= 1.1 + 1e-10 { result }
  claim if result { has_signal and 0.9 - 2e-9 <= corrected <= 1.1 + 2e-9 }

  // A sweep never passes unless its current really changes direction.
  claim if result and peaks.forward.current_a >= 0.0 { peaks.reverse.current_a < 0.0 }
  claim if result and peaks.forward.current_a <= 0.0 { peaks.reverse.current_a > 0.0 }

  current_ratio(peaks) is some(ratio) and 0.9 - ratio_slack <= ratio <= 1.1 + ratio_slack
}
