// The Randles-Ševčík equation, i = 0.4463 nFAC √(nFvD/RT), which ties a reversible peak's current
// to the diffusion coefficient.
import ./quantities { Area, Concentration }
import ./reversibility { Conditions, Kelvins }

part proofs/randles_sevcik

const faraday_c_per_mol = 96485.33212
const gas_constant_j_per_mol_k = 8.314462618

// Solves the equation for D. The slope is i/√v.
pub fn diffusion_coefficient(
  slope: F64,
  area_cm2: Area,
  concentration_mmol_per_l: Concentration,
  conditions: Conditions,
) -> F64 {
  claim explains_slope(result, slope, area_cm2, concentration_mmol_per_l, conditions)

  charge = F64(conditions.electrons) * faraday_c_per_mol
  concentration_mol_per_cm3 = concentration_mmol_per_l * 1e-6
  gain = 0.4463 * charge * area_cm2 * concentration_mol_per_cm3
  reduced_slope = slope / gain
  proof rounding_is_small(slope, gain, charge, conditions.temperature_k)
  reduced_slope * reduced_slope * gas_constant_j_per_mol_k * conditions.temperature_k / charge
}

// Putting the coefficient back in the equation gives the slope, to 12 digits. This leaves out only
// slopes that stand for a coefficient under 1e-40 or over 1e30 cm²/s. Real ones are near 1e-5.
pub spec fn explains_slope(
  diffusion: F64,
  slope: F64,
  area_cm2: Area,
  concentration_mmol_per_l: Concentration,
  conditions: Conditions,
) -> Bool {
  nf = F64(conditions.electrons) * 96485.33212
  rt = 8.314462618 * conditions.temperature_k
  gain = 0.4463 * nf * area_cm2 * (concentration_mmol_per_l * 1e-6)
  if not (1e-20 <= slope / gain <= 1e20) { return true }
  (gain * (nf * diffusion / rt).sqrt() - slope).abs() <= 1e-12 * slope
}
