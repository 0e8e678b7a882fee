// Simulates diffusion to a flat electrode by finite differences. It knows Fick's laws and the
// Nernst equation, and nothing of the formulas that the archive uses, so it can check them.
import ../voltammogram { Amperes, Voltammogram, Volts }

pub data Cell {
  diffusion_cm2_per_s: F64 = 2.4e-5,
  area_cm2: F64 = 0.07,
  concentration_mmol_per_l: F64 = 1.0,
  electrons: Int = 1,
  temperature_k: F64 = 298.15,
  is_reduction: Bool = false,
  decay_per_s: F64 = 0.0,     // how fast the product reacts away
  farads_per_cm2: F64 = 0.0,  // the double layer's capacitance
  turn_at: F64 = 12.0,        // how far beyond the couple's potential it turns back, in RT/nF
}

const steps_each_way = 600
const boxes = 140
const mixing = 0.4  // D·dt/dx², which has to be under 0.5

// Sweeps from 12 RT/nF before the couple's potential, which is 0.25 V, to `turn_at`, and back.
pub fn Cell.sweep(self, scan_rate_v_per_s: F64) -> Voltammogram {
  charge = F64(@electrons) * 96485.33
  thermal_v = 8.31446 * @temperature_k / charge
  sign = if @is_reduction { -1.0 } else { 1.0 }
  span = 12.0 + @turn_at
  dt = span * thermal_v / F64(steps_each_way) / scan_rate_v_per_s
  dx = (@diffusion_cm2_per_s * dt / mixing).sqrt()
  amperes = sign * charge * @area_cm2 * @diffusion_cm2_per_s * @concentration_mmol_per_l * 1e-6
  charging_a = sign * @farads_per_cm2 * @area_cm2 * scan_rate_v_per_s

  var reactant = List.filled(boxes, 1.0), product = List.filled(boxes, 0.0)
  var potentials = List<Volts>(), currents = List<Amperes>()
  for step in 0..=2 * steps_each_way {
    drive = @turn_at - span * F64((step - steps_each_way).abs()) / F64(steps_each_way)
    diffuse(edit reactant, 1.0)
    diffuse(edit product, (-@decay_per_s * dt).exp())

    // The surface is at equilibrium, and as much product leaves it as reactant arrives.
    total = reactant[1] + product[1]
    reactant[0] = total / (1.0 + drive.exp())
    product[0] = total - reactant[0]
    potentials.push(0.25 + sign * drive * thermal_v)

    // Two points would give the gradient half a box out, where the peaks come late.
    gradient = (4.0 * reactant[1] - 3.0 * reactant[0] - reactant[2]) / (2.0 * dx)
    currents.push(
      amperes * gradient + if step <= steps_each_way { charging_a } else { -charging_a }
    )
  }

  Voltammogram.of(potentials, currents) catch _ { panic("it turns back once") }
}

fn diffuse(edit amounts: List<F64>, surviving: F64) {
  var left = amounts[0]
  for i in 1..boxes - 1 {
    here = amounts[i]
    amounts[i] = surviving * (here + mixing * (left - 2.0 * here + amounts[i + 1]))
    left = here
  }
}
