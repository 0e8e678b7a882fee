// One cyclic sweep: where its potential turns back, and the peak in each half.
import json { Json }
import sql { Row }

// These ranges are far wider than a potentiostat's. They keep the arithmetic finite, and catch
// potentials that were sent in millivolts.
pub type Volts = F64 where -100.0 <= it <= 100.0, "must be from -100 to 100 volts"
pub type Amperes = F64 where -1000.0 <= it <= 1000.0, "must be from -1000 to 1000 amperes"

// A current, less any blank's. That can double it, and rounding can add a little more.
pub type NetAmperes = F64 where -2001.0 <= it <= 2001.0

// The forward half is the points up to and including `turn`, and the reverse half is the rest.
pub type Voltammogram {
  pub readonly potentials: List<Volts>,
  pub readonly currents: List<Amperes>,
  pub readonly turn: Size,
}
  claim @currents.size == @potentials.size and turns_back_only_at(@potentials, @turn)

// A turning point is the last one before the potential moves back.
pub type NotOneTurn = no_turn | more_turns(first: Size, second: Size)

// Fails unless the potential turns back exactly once.
pub fn Voltammogram.of(take potentials: List<Volts>, take currents: List<Amperes>) -> Voltammogram
    fails NotOneTurn {
  require potentials.size == currents.size

  claim never panics
  claim fails == every at in 0..potentials.size { not turns_back_only_at(potentials, at) }
  claim if fails :no_turn { goes_one_way(potentials) }
  claim if fails :more_turns(first, second) { turns_first_at(potentials, first, second) }
  claim if succeeds {
    identical(result.potentials, potentials) and identical(result.currents, currents)
  }

  turn = find_turn(potentials)
  Voltammogram { potentials, currents, turn }
}

// The potential goes one way until `at`, and only the other way after it. It may pause anywhere.
spec fn turns_back_only_at(potentials: [Volts], at: Int) -> Bool {
  if not (0 < at < potentials.size - 1) { return false }

  is_top = potentials[0] < potentials[at]
    and potentials[at] > potentials[at + 1]
    and (every i in 0..at { potentials[i] <= potentials[i + 1] })
    and (every i in at..potentials.size - 1 { potentials[i] >= potentials[i + 1] })
  is_bottom = potentials[0] > potentials[at]
    and potentials[at] < potentials[at + 1]
    and (every i in 0..at { potentials[i] >= potentials[i + 1] })
    and (every i in at..potentials.size - 1 { potentials[i] <= potentials[i + 1] })
  is_top or is_bottom
}

spec fn goes_one_way(potentials: [Volts]) -> Bool {
  (every i in 0..potentials.size - 1 { potentials[i] <= potentials[i + 1] })
    or (every i in 0..potentials.size - 1 { potentials[i] >= potentials[i + 1] })
}

// As far as `second`, the potential turns back only at `first`. Its next step is a turn too.
spec fn turns_first_at(potentials: [Volts], first: Int, second: Int) -> Bool {
  0 < first < second < potentials.size - 1
    and turns_back_only_at(potentials[..second + 1], first)
    and if potentials[first] > potentials[first + 1] {
      potentials[second] < potentials[second + 1]
    } else {
      potentials[second] > potentials[second + 1]
    }
}

fn find_turn(potentials: [Volts]) -> Size fails NotOneTurn {
  claim if succeeds { turns_back_only_at(potentials, result) }
  claim if fails {
    every at in 0..potentials.size { not turns_back_only_at(potentials, at) }
  }

  claim if fails :no_turn { goes_one_way(potentials) }
  claim if fails :more_turns(first, second) { turns_first_at(potentials, first, second) }

  if potentials.is_empty() { fail :no_turn }

  // Only one of these can get further than the points that repeat the first potential.
  top = end_of_run(potentials, 0, :rising)
  bottom = end_of_run(potentials, 0, :falling)
  turn = max(top, bottom)
  last = potentials.size - 1
  if turn == last { fail :no_turn }

  back: Direction = if top > bottom { :falling } else { :rising }
  end = end_of_run(potentials, turn, back)
  if end != last { fail :more_turns(first: turn, second: end) }
  turn
}

pub type Direction = rising | falling
pub Direction is Row

// The way that the potential goes until it turns back.
pub fn Voltammogram.sets_off(self) -> Direction {
  claim (result is :rising) == (@potentials[@turn + 1] < @potentials[@turn])

  if @potentials[0] < @potentials[@turn] { :rising } else { :falling }
}

pub fn Direction.allows(self, from: Volts, to: Volts) -> Bool {
  match self {
    :rising => from <= to
    :falling => from >= to
  }
}

// No potential comes after one that it's behind.
pub spec fn Direction.orders(self, potentials: [F64]) -> Bool {
  every i in 0..potentials.size {
    every j in i..potentials.size {
      if self is :rising { potentials[i] <= potentials[j] } else { potentials[i] >= potentials[j] }
    }
  }
}

// Returns the last point that's reached from `start` with no step against `direction`.
fn end_of_run(potentials: [Volts], start: Size, direction: Direction) -> Size {
  require start < potentials.size

  claim start <= result < potentials.size
  claim every i in start..result { direction.allows(potentials[i], potentials[i + 1]) }
  claim result == potentials.size - 1
    or not direction.allows(potentials[result], potentials[result + 1])
  claim every i in start..=result { direction.allows(potentials[i], potentials[result]) }

  var at = start
  while at + 1 < potentials.size and direction.allows(potentials[at], potentials[at + 1]) {
    at += 1
  }

  at
}

// ## Peaks

pub data Peak { index: Size, potential_v: Volts, current_a: NetAmperes }

// All that the analysis needs of a sweep's currents. The switching current is the one at the turn.
pub data Peaks { forward: Peak, reverse: Peak, switching_current_a: NetAmperes }
  where switching_current_a.abs() <= forward.current_a.abs()

pub Peaks is Json { is_saved = true }

pub fn Voltammogram.peaks(self) -> Peaks {
  claim never panics
  claim @are_peaks_of(result, @currents)

  @peaks_of(@currents.map(current => NetAmperes(current)))
}

// The peaks that it has with these currents in place of its own.
pub fn Voltammogram.peaks_of(self, currents: [NetAmperes]) -> Peaks {
  require currents.size == @potentials.size

  claim never panics
  claim @are_peaks_of(result, currents)

  Peaks {
    forward: @peak_between(currents, 0, @turn + 1),
    reverse: @peak_between(currents, @turn + 1, currents.size),
    switching_current_a: currents[@turn],
  }
}

spec fn Voltammogram.are_peaks_of(self, peaks: Peaks, currents: [F64]) -> Bool {
  @is_peak_of(peaks.forward, currents, 0, @turn + 1)
    and @is_peak_of(peaks.reverse, currents, @turn + 1, currents.size)
    and identical(peaks.switching_current_a, currents[@turn])
}

// The peak is one of the points from `start` up to `end`, and none of those has a larger current.
// It's the earliest that's so large.
spec fn Voltammogram.is_peak_of(self, peak: Peak, currents: [F64], start: Int, end: Int) -> Bool {
  0 <= start <= peak.index < end <= currents.size
    and currents.size == @potentials.size
    and identical(peak.potential_v, @potentials[peak.index])
    and identical(peak.current_a, currents[peak.index])
    and every i in start..end { currents[i].abs() <= peak.current_a.abs() }
    and every i in start..peak.index { currents[i].abs() < peak.current_a.abs() }
}

fn Voltammogram.peak_between(self, currents: [NetAmperes], start: Size, end: Size) -> Peak {
  require start < end <= currents.size, currents.size == @potentials.size

  claim @is_peak_of(result, currents, start, end)

  var index = start
  for at in start..end {
    if currents[at].abs() > currents[index].abs() { index = at }
  }

  Peak { index, potential_v: @potentials[index], current_a: currents[index] }
}
