// Why a curve's extent is enough to tell what it covers, and why interpolating stays in range.
part of subtraction

proof fn fitting_is_within(blank: Voltammogram, sweep: Voltammogram) {
  require covers(extent_of(blank), extent_of(sweep))

  claim is_within(0.01 + 1e-12, blank, sweep)

  halves_lie_between_ends(blank)
  halves_lie_between_ends(sweep)
  spec end = blank.potentials.size - 1
  prove every i in 0..=sweep.turn {
    is_near(0.01 + 1e-12, blank.potentials, 0, blank.turn, sweep.potentials[i])
  } by {
    near_is_by_ends(0.01 + 1e-12, blank.potentials, 0, blank.turn, sweep.potentials[i])
  }

  prove every i in sweep.turn + 1..sweep.potentials.size {
    is_near(0.01 + 1e-12, blank.potentials, blank.turn, end, sweep.potentials[i])
  } by {
    prove is_between(
      sweep.potentials[sweep.turn],
      sweep.potentials[i],
      sweep.potentials[sweep.potentials.size - 1],
    )
    prove is_near_ends(
      0.01 + 1e-12,
      blank.potentials[blank.turn],
      blank.potentials[end],
      sweep.potentials[i],
    )
    near_is_by_ends(0.01 + 1e-12, blank.potentials, blank.turn, end, sweep.potentials[i])
  }
}

proof fn within_is_fitting(blank: Voltammogram, sweep: Voltammogram) {
  require blank.sets_off() == sweep.sets_off(), is_within(0.01 - 1e-12, blank, sweep)

  claim covers(extent_of(blank), extent_of(sweep))

  halves_lie_between_ends(blank)
  spec (theirs, ours) = (extent_of(blank), extent_of(sweep))

  // The sweep's start, turn and end are each near the blank's same half.
  spec end = blank.potentials.size - 1
  near_is_by_ends(0.01 - 1e-12, blank.potentials, 0, blank.turn, ours.start_v)
  near_is_by_ends(0.01 - 1e-12, blank.potentials, 0, blank.turn, ours.turn_v)
  near_is_by_ends(0.01 - 1e-12, blank.potentials, blank.turn, end, ours.end_v)
  near_ends_are_covered(theirs, ours)
}

proof fn near_ends_are_covered(blank: Extent, sweep: Extent) {
  require if sweep.start_v < sweep.turn_v {
    blank.start_v < blank.turn_v and blank.end_v < blank.turn_v
  } else {
    blank.start_v > blank.turn_v and blank.end_v > blank.turn_v
  }

  require is_near_ends(0.01 - 1e-12, blank.start_v, blank.turn_v, sweep.start_v)
  require is_near_ends(0.01 - 1e-12, blank.start_v, blank.turn_v, sweep.turn_v)
  require is_near_ends(0.01 - 1e-12, blank.turn_v, blank.end_v, sweep.end_v)

  claim covers(blank, sweep)

  if sweep.start_v < sweep.turn_v {
    prove blank.start_v - 0.01 <= sweep.start_v
    prove sweep.turn_v <= blank.turn_v + 0.01
    prove blank.end_v - 0.01 <= sweep.end_v
  } else {
    prove blank.start_v + 0.01 >= sweep.start_v
    prove sweep.turn_v >= blank.turn_v - 0.01
    prove blank.end_v + 0.01 >= sweep.end_v
  }
}

spec fn is_between(a: F64, b: F64, c: F64) -> Bool { a <= b <= c or a >= b >= c }

spec fn lies_between_ends(potentials: [Volts], first: Int, last: Int) -> Bool {
  0 <= first <= last < potentials.size and every i in first..=last {
    is_between(potentials[first], potentials[i], potentials[last])
  }
}

proof fn halves_lie_between_ends(curve: Voltammogram) {
  spec ends = extent_of(curve)
  claim lies_between_ends(curve.potentials, 0, curve.turn)
  claim lies_between_ends(curve.potentials, curve.turn, curve.potentials.size - 1)
  claim if curve.sets_off() is :rising {
    ends.start_v < ends.turn_v and ends.end_v < ends.turn_v
  } else {
    ends.start_v > ends.turn_v and ends.end_v > ends.turn_v
  }
}

spec fn is_near_ends(volts: F64, first: F64, last: F64, potential: F64) -> Bool {
  (first - volts <= potential or last - volts <= potential)
    and (potential <= first + volts or potential <= last + volts)
}

proof fn near_is_by_ends(volts: F64, potentials: [Volts], first: Int, last: Int, potential: Volts) {
  require 0.0 <= volts <= 1.0, lies_between_ends(potentials, first, last)

  claim is_near(volts, potentials, first, last, potential)
    == is_near_ends(volts, potentials[first], potentials[last], potential)
}

proof fn share_is_a_fraction(from: Volts, to: Volts, potential: Volts) {
  require from <= potential < to or from >= potential > to

  claim 0.0 <= (potential - from) / (to - from) <= 1.0
}
