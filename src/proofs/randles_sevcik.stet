// Why rounding hardly changes a diffusion coefficient.
part of randles_sevcik

// Working out the coefficient and putting it back in its equation gives nearly the same slope.
proof fn rounding_is_small(slope: F64, gain: F64, nf: F64, t: Kelvins) {
  require 1e-30 <= gain <= 1e12, 9e4 <= nf <= 2e6

  spec reduced = slope / gain
  spec square = nf * (reduced * reduced * 8.314462618 * t / nf) / (8.314462618 * t)
  claim if 1e-20 <= reduced <= 1e20 { (gain * square.sqrt() - slope).abs() <= 1e-12 * slope }

  if 1e-20 <= reduced <= 1e20 {
    prove 1e-51 <= slope <= 1e33
    prove (square - reduced * reduced).abs() <= 1e-14 * (reduced * reduced)
    root_stays_close(reduced, square)
    product_stays_close(slope, gain, square.sqrt())
  }
}

proof fn root_stays_close(x: F64, square: F64) {
  require 1e-20 <= x <= 1e20, (square - x * x).abs() <= 1e-14 * (x * x)

  claim (square.sqrt() - x).abs() <= 1e-13 * x
}

proof fn product_stays_close(x: F64, divisor: F64, quotient: F64) {
  require 1e-51 <= x <= 1e33, 1e-30 <= divisor <= 1e12, 1e-20 <= x / divisor <= 1e20
  require (quotient - x / divisor).abs() <= 1e-13 * (x / divisor)

  claim (divisor * quotient - x).abs() <= 1e-12 * x
}
