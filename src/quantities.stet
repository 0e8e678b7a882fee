// The ranges of a sweep's settings, and of a group's threshold.

// These ranges are wider than any experiment's, and keep a coefficient finite and above zero.
pub type ScanRate = F64 where 1e-9 <= it <= 1e9, "must be from 1e-9 to 1e9 volts a second"
pub type Area = F64 where 1e-16 <= it <= 1e6, "must be from 1e-16 to 1e6 square centimeters"

pub type Concentration = F64
  where 1e-12 <= it <= 1e5, "must be from 1e-12 to 1e5 millimoles a liter"

// No correlation is above 1, so that threshold would fail every study.
pub type Threshold = F64 where 0.0 <= it < 1.0, "must be at least 0 and less than 1"
