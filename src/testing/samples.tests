// The sweeps and blanks that the scenes upload. Use `wave` where any reversible sweep will do,
// `wave_with_peak` where its height matters, and README.md's example where there are blanks.
import json { Json }

pub data Sweep is Json {
  scan_rate_v_per_s: F64,
  area_cm2: F64 = 0.07,
  concentration_mmol_per_l: F64 = 1.0,
  points: List<(F64, F64)>,
}

pub fn Sweep.with_potentials(self, change: fn(F64) -> F64) -> Sweep {
  Sweep { ..self, points: @points.map(((potential, current)) => (change(potential), current)) }
}

pub fn Sweep.with_currents(self, change: fn(F64) -> F64) -> Sweep {
  Sweep { ..self, points: @points.map(((potential, current)) => (potential, change(current))) }
}

pub data Blank is Json { scan_rate_v_per_s: F64, area_cm2: F64 = 0.07, points: List<(F64, F64)> }

// Takes currents in microamperes, and returns them in amperes.
pub fn micro(points: [(F64, F64)]) -> List<(F64, F64)> {
  points.map(((potential, current)) => (potential, current * 1e-6))
}

// The currents are those at the start, the forward peak, the turn, the return peak and the end.
fn five_point_sweep(scan_rate_v_per_s: F64, currents_ua: [F64; 5]) -> Sweep {
  potentials_v = [0.0, 0.28, 0.5, 0.22, 0.0]
  points = micro(List.filled_by(5, i => (potentials_v[i], currents_ua[i])))
  Sweep { scan_rate_v_per_s, points }
}

// ## Waves, which have no charging current

// A reversible wave. Its peaks are 60 mV apart, and their ratio is 1.
pub fn wave_with_peak(scan_rate_v_per_s: F64, peak_ua: F64) -> Sweep {
  five_point_sweep(scan_rate_v_per_s, [0.0, peak_ua, 0.4 * peak_ua, -0.72 * peak_ua, 0.0])
}

pub fn waves_with_peaks(rates: [F64], peaks_ua: [F64]) -> List<Sweep> {
  List.filled_by(rates.size, i => wave_with_peak(rates[i], peaks_ua[i]))
}

// Its peak is `gain` times the one for a coefficient of 2.4e-5 cm²/s.
pub fn wave(scan_rate_v_per_s: F64, gain: F64 = 1.0) -> Sweep {
  wave_with_peak(scan_rate_v_per_s, gain * 92.12 * scan_rate_v_per_s.sqrt())
}

// Enough for a coefficient, which is 2.4e-5 cm²/s times the square of `gain`.
pub fn waves(gain: F64 = 1.0) -> List<Sweep> { [0.1, 0.4, 0.9].map(rate => wave(rate, gain)) }

// Like `wave`, but with this separation, and this ratio after Nicholson's correction.
pub fn shaped_wave(scan_rate_v_per_s: F64, separation_mv: F64, ratio: F64) -> Sweep {
  var sweep = wave(scan_rate_v_per_s)
  (potential_v, peak) = sweep.points[1]
  sweep.points[3] = (potential_v - separation_mv / 1000.0, (0.28 - ratio) * peak)
  sweep
}

// The couple of `wave_with_peak(0.9, 87.0)`, swept from the other side.
pub fn reduction() -> Sweep {
  Sweep {
    scan_rate_v_per_s: 0.9,
    points: [(0.5, 0.0), (0.22, -87e-6), (0.0, -36e-6), (0.28, 63e-6), (0.5, 0.0)],
  }
}

// ## README.md's example
// Its scan rates are k²/10 V/s, for a `k` of 1, 2 and 3.

// A charging current of k² µA.
pub fn example_blank(k: F64) -> Blank {
  c = k * k
  Blank { scan_rate_v_per_s: c / 10.0, points: micro([(0.0, c), (0.5, c), (0.4, -c), (0.0, -c)]) }
}

pub fn example_blanks() -> List<Blank> {
  [example_blank(1.0), example_blank(2.0), example_blank(3.0)]
}

// A reversible wave whose forward peak is 29k µA, on top of `example_blank(k)`.
pub fn example_sweep(k: F64) -> Sweep {
  c = k * k
  five_point_sweep(c / 10.0, [c, 29.0 * k + c, 12.0 * k + c, -21.0 * k - c, -c])
}

// These are reported as 3.079e-5 cm²/s, or with `example_blanks` as 2.378e-5.
pub fn example_sweeps() -> List<Sweep> {
  [example_sweep(1.0), example_sweep(2.0), example_sweep(3.0)]
}
