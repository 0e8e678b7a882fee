// Which blank fits a sweep, and what's left of the sweep's currents once that's taken off.
import sql { Row }
import ./voltammogram { Amperes, Direction, NetAmperes, Voltammogram, Volts }

// ## Which blank fits

// Where a curve's potential starts, turns back and ends.
pub data Extent { start_v: Volts, turn_v: Volts, end_v: Volts }
pub Extent is Row

pub fn extent_of(curve: Voltammogram) -> Extent {
  Extent {
    start_v: curve.potentials[0],
    turn_v: curve.potentials[curve.turn],
    end_v: curve.potentials[curve.potentials.size - 1],
  }
}

const margin_v = 0.01

// Whether they set off the same way, and the blank covers both of the sweep's halves.
pub fn covers(blank: Extent, sweep: Extent) -> Bool {
  if sweep.start_v < sweep.turn_v {
    blank.start_v < blank.turn_v
      and blank.start_v - margin_v <= sweep.start_v
      and sweep.turn_v <= blank.turn_v + margin_v
      and blank.end_v - margin_v <= sweep.end_v
  } else {
    blank.start_v > blank.turn_v
      and blank.start_v + margin_v >= sweep.start_v
      and sweep.turn_v >= blank.turn_v - margin_v
      and blank.end_v + margin_v >= sweep.end_v
  }
}

// ## Subtracting

// Returns the sweep's currents, each less the blank's at that potential in the same half.
pub fn subtract(sweep: Voltammogram, blank: Voltammogram) -> List<NetAmperes> {
  (forward, back) = (forward_half(blank), reverse_half(blank))
  List.filled_by(sweep.currents.size, i => {
    half = if i <= sweep.turn { forward } else { back }
    sweep.currents[i] - half.current_at(sweep.potentials[i])
  })
}

// Half of a blank. Its turning point is in both.
type Half { potentials: [Volts], currents: [Amperes], direction: Direction }

fn forward_half(blank: Voltammogram) -> Half {
  Half {
    potentials: blank.potentials[..=blank.turn],
    currents: blank.currents[..=blank.turn],
    direction: blank.sets_off(),
  }
}

fn reverse_half(blank: Voltammogram) -> Half {
  Half {
    potentials: blank.potentials[blank.turn..],
    currents: blank.currents[blank.turn..],
    direction: if blank.sets_off() is :rising { :falling } else { :rising },
  }
}

fn Half.current_at(self, potential: Volts) -> F64 {
  passed = @points_up_to(potential)
  if passed == @potentials.size { return @currents[passed - 1] }

  // Where the next potential is repeated, its last current counts.
  next = @points_up_to(@potentials[passed]) - 1
  if passed == 0 { return @currents[next] }

  before = passed - 1
  share = (potential - @potentials[before]) / (@potentials[next] - @potentials[before])
  @currents[before] + share * (@currents[next] - @currents[before])
}

// How many of the points are at this potential, or come before it.
fn Half.points_up_to(self, potential: Volts) -> Size {
  @potentials.partition_point(from => @direction.allows(from, potential))
}
