// Which blank fits a sweep, and what's left of the sweep's currents once that's taken off.
import sql { Row }
import ./voltammogram { Amperes, Direction, NetAmperes, Voltammogram, Volts }

part proofs/subtraction

// ## Which blank fits

// Where a curve's potential starts, turns back and ends.
pub data Extent { start_v: Volts, turn_v: Volts, end_v: Volts }
pub Extent is Row

pub fn extent_of(curve: Voltammogram) -> Extent {
  Extent {
    start_v: curve.potentials[0],
    turn_v: curve.potentials[curve.turn],
    end_v: curve.potentials[curve.potentials.size - 1],
  }
}

const margin_v = 0.01

// Whether they set off the same way, and the blank covers both of the sweep's halves.
pub fn covers(blank: Extent, sweep: Extent) -> Bool {
  if sweep.start_v < sweep.turn_v {
    blank.start_v < blank.turn_v
      and blank.start_v - margin_v <= sweep.start_v
      and sweep.turn_v <= blank.turn_v + margin_v
      and blank.end_v - margin_v <= sweep.end_v
  } else {
    blank.start_v > blank.turn_v
      and blank.start_v + margin_v >= sweep.start_v
      and sweep.turn_v >= blank.turn_v - margin_v
      and blank.end_v + margin_v >= sweep.end_v
  }
}

// A blank fits just if it sets off as the sweep does, and none of the sweep's potentials is over
// 10 mV outside those of the blank's same half. Rounding may decide within a picovolt of that.
pub proof fn extents_decide_what_fits(blank: Voltammogram, sweep: Voltammogram) {
  spec fits = covers(extent_of(blank), extent_of(sweep))
  claim if fits {
    blank.sets_off() == sweep.sets_off() and is_within(0.01 + 1e-12, blank, sweep)
  }

  claim if blank.sets_off() == sweep.sets_off() and is_within(0.01 - 1e-12, blank, sweep) { fits }

  if fits { fitting_is_within(blank, sweep) }
  if blank.sets_off() == sweep.sets_off() and is_within(0.01 - 1e-12, blank, sweep) {
    within_is_fitting(blank, sweep)
  }
}

spec fn is_within(volts: F64, blank: Voltammogram, sweep: Voltammogram) -> Bool {
  (every i in 0..=sweep.turn {
    is_near(volts, blank.potentials, 0, blank.turn, sweep.potentials[i])
  })
    and every i in sweep.turn + 1..sweep.potentials.size {
      is_near(volts, blank.potentials, blank.turn, blank.potentials.size - 1, sweep.potentials[i])
    }
}

// The potential isn't more than `volts` below all the points from `first` to `last`, or above them.
spec fn is_near(volts: F64, potentials: [Volts], first: Int, last: Int, potential: F64) -> Bool {
  0 <= first <= last < potentials.size
    and (any i in first..=last { potentials[i] - volts <= potential })
    and (any i in first..=last { potential <= potentials[i] + volts })
}

// ## Subtracting

// Returns the sweep's currents, each less the blank's at that potential in the same half.
pub fn subtract(sweep: Voltammogram, blank: Voltammogram) -> List<NetAmperes> {
  claim never panics
  claim result.size == sweep.currents.size
  claim every i in 0..=sweep.turn {
    result[i] == sweep.currents[i] - forward_half(blank).current_at(sweep.potentials[i])
  }

  claim every i in sweep.turn + 1..sweep.currents.size {
    result[i] == sweep.currents[i] - reverse_half(blank).current_at(sweep.potentials[i])
  }

  (forward, back) = (forward_half(blank), reverse_half(blank))
  List.filled_by(sweep.currents.size, i => {
    half = if i <= sweep.turn { forward } else { back }
    sweep.currents[i] - half.current_at(sweep.potentials[i])
  })
}

// Half of a blank. Its turning point is in both.
type Half { potentials: [Volts], currents: [Amperes], direction: Direction }
  claim @currents.size == @potentials.size and @potentials.size > 0
  claim @direction.orders(@potentials)

fn forward_half(blank: Voltammogram) -> Half {
  claim result.is_part_of(blank, 0, blank.turn)

  Half {
    potentials: blank.potentials[..=blank.turn],
    currents: blank.currents[..=blank.turn],
    direction: blank.sets_off(),
  }
}

fn reverse_half(blank: Voltammogram) -> Half {
  claim result.is_part_of(blank, blank.turn, blank.potentials.size - 1)

  Half {
    potentials: blank.potentials[blank.turn..],
    currents: blank.currents[blank.turn..],
    direction: if blank.sets_off() is :rising { :falling } else { :rising },
  }
}

// It has just the blank's points from `first` to `last`.
spec fn Half.is_part_of(self, blank: Voltammogram, first: Int, last: Int) -> Bool {
  0 <= first <= last < blank.potentials.size
    and @potentials.size == last - first + 1
    and every i in first..=last {
      @potentials[i - first] == blank.potentials[i] and @currents[i - first] == blank.currents[i]
    }
}

// No later point has the same potential.
spec fn Half.counts(self, at: Int) -> Bool {
  0 <= at < @potentials.size
    and every later in at + 1..@potentials.size { @potentials[later] != @potentials[at] }
}

spec fn Half.is_before(self, a: F64, b: F64) -> Bool {
  if @direction is :rising { a < b } else { a > b }
}

fn Half.current_at(self, potential: Volts) -> F64 {
  spec last = @potentials.size - 1
  claim never panics
  claim result.abs() <= 1000.5

  // At a point, and beyond either end, it's the current of the point that counts.
  claim every i in 0..=last {
    if @counts(i) and @potentials[i] == potential { result == @currents[i] }
  }

  claim if @is_before(@potentials[last], potential) { result == @currents[last] }
  claim every i in 0..=last {
    if @counts(i) and @potentials[i] == @potentials[0] and @is_before(potential, @potentials[0]) {
      result == @currents[i]
    }
  }

  // Between two neighbors, it's on the line through the points that count.
  claim every i in 0..last {
    every j in i + 1..=last {
      if @counts(j)
          and @potentials[j] == @potentials[i + 1]
          and @is_before(@potentials[i], potential)
          and @is_before(potential, @potentials[j]) {
        result
          == @currents[i]
            + (potential - @potentials[i]) / (@potentials[j] - @potentials[i])
              * (@currents[j] - @currents[i])
      }
    }
  }

  passed = @points_up_to(potential)
  if passed == @potentials.size { return @currents[passed - 1] }

  // Where the next potential is repeated, its last current counts.
  next = @points_up_to(@potentials[passed]) - 1
  if passed == 0 { return @currents[next] }

  before = passed - 1
  proof share_is_a_fraction(@potentials[before], @potentials[next], potential)
  share = (potential - @potentials[before]) / (@potentials[next] - @potentials[before])
  @currents[before] + share * (@currents[next] - @currents[before])
}

// How many of the points are at this potential, or come before it.
fn Half.points_up_to(self, potential: Volts) -> Size {
  claim result <= @potentials.size
  claim every i in 0..@potentials.size { (i < result) == not @is_before(potential, @potentials[i]) }

  @potentials.partition_point(from => @direction.allows(from, potential))
}
