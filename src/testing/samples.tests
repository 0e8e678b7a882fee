// The sweeps and blanks that the scenes upload.
import json { Json }

pub data Sweep is Json {
  scan_rate_v_per_s: F64,
  area_cm2: F64 = 0.07,
  concentration_mmol_per_l: F64 = 1.0,
  points: List<(F64, F64)>,
}

// The outline of a reversible wave, for a coefficient of 2.4e-5 cm²/s if `gain` is 1.
pub fn wave(scan_rate_v_per_s: F64, gain: F64 = 1.0) -> Sweep {
  peak = gain * 9.212e-5 * scan_rate_v_per_s.sqrt()
  Sweep {
    scan_rate_v_per_s,
    points: [(0.0, 0.0), (0.28, peak), (0.5, 0.4 * peak), (0.22, -0.72 * peak), (0.0, -0.2 * peak)],
  }
}

// Like `wave`, but with this separation, and this ratio after Nicholson's correction.
pub fn shaped_wave(scan_rate_v_per_s: F64, separation_mv: F64, ratio: F64) -> Sweep {
  var sweep = wave(scan_rate_v_per_s)
  (potential_v, peak) = sweep.points[1]
  sweep.points[3] = (potential_v - separation_mv / 1000.0, (0.28 - ratio) * peak)
  sweep
}

// A reversible wave whose forward peak is `k` times 29 µA.
pub fn base_sweep(k: F64, scan_rate_v_per_s: F64) -> Sweep {
  Sweep {
    scan_rate_v_per_s,
    points: [(0.0, 0.0), (0.28, k * 29e-6), (0.5, k * 12e-6), (0.22, k * -21e-6), (0.0, 0.0)],
  }
}

// These are reported as 2.378e-5 cm²/s.
pub fn base_sweeps() -> List<Sweep> {
  [base_sweep(1.0, 0.1), base_sweep(2.0, 0.4), base_sweep(3.0, 0.9)]
}

// Reversible waves at these scan rates, whose forward peaks are these many microamperes.
pub fn waves_with_peaks(rates: [F64], peaks: [F64]) -> List<Sweep> {
  List.filled_by(rates.size, i => {
    h = peaks[i]
    Sweep {
      scan_rate_v_per_s: rates[i],
      points: micro([(0.0, 0.0), (0.28, h), (0.5, 0.4 * h), (0.22, -0.72 * h), (0.0, 0.0)]),
    }
  })
}

pub fn Sweep.with_potentials(self, change: fn(F64) -> F64) -> Sweep {
  Sweep { ..self, points: @points.map(((potential, current)) => (change(potential), current)) }
}

pub fn Sweep.with_currents(self, change: fn(F64) -> F64) -> Sweep {
  Sweep { ..self, points: @points.map(((potential, current)) => (potential, change(current))) }
}

pub fn reduction() -> Sweep {
  Sweep {
    scan_rate_v_per_s: 0.9,
    points: [(0.5, 0.0), (0.22, -87e-6), (0.0, -36e-6), (0.28, 63e-6), (0.5, 0.0)],
  }
}

pub data Blank is Json { scan_rate_v_per_s: F64, area_cm2: F64 = 0.07, points: List<(F64, F64)> }

// Takes currents in microamperes, and returns them in amperes.
pub fn micro(points: [(F64, F64)]) -> List<(F64, F64)> {
  points.map(((potential, current)) => (potential, current * 1e-6))
}

// A charging current of k² µA, at k²/10 V/s.
pub fn base_blank(k: F64) -> Blank {
  c = k * k
  Blank { scan_rate_v_per_s: c / 10.0, points: micro([(0.0, c), (0.5, c), (0.4, -c), (0.0, -c)]) }
}

pub fn base_blanks() -> List<Blank> { [base_blank(1.0), base_blank(2.0), base_blank(3.0)] }

// `base_sweep`, on top of `base_blank`.
pub fn charged_sweep(k: F64) -> Sweep {
  c = k * k
  Sweep {
    scan_rate_v_per_s: c / 10.0,
    points: micro([
      (0.0, c),
      (0.28, 29.0 * k + c),
      (0.5, 12.0 * k + c),
      (0.22, -21.0 * k - c),
      (0.0, -c),
    ]),
  }
}

// These are reported as 3.079e-5 cm²/s, or with `base_blanks` as 2.378e-5.
pub fn charged_sweeps() -> List<Sweep> {
  [charged_sweep(1.0), charged_sweep(2.0), charged_sweep(3.0)]
}
