test find_turn {
  [0.0, 0.1, 0.0]                          => 1
  [0.0, -0.1, -0.2, -0.1]                  => 2
  [0.0, 0.1, -0.5]                         => 1
  [0.0, 0.0, 0.1, 0.1, 0.2, 0.2, 0.1, 0.1] => 5
  []                                       => fails :no_turn
  [0.1]                                    => fails :no_turn
  [0.1, 0.1, 0.1]                          => fails :no_turn
  [0.0, 0.1, 0.2]                          => fails :no_turn
  [0.0, 0.1, 0.1]                          => fails :no_turn
  [0.1, 0.1, 0.0]                          => fails :no_turn
  [0.0, 0.1, -0.1, 0.0]                    => fails :more_turns(1, 2)
  [0.0, 0.2, 0.0, 0.2, 0.0]                => fails :more_turns(1, 2)
}

type Step = up | down | pause

test "a sweep is accepted just when its direction changes once" (steps: List<Step>) {
  var potentials: List<Volts> = [0.0], level = 0
  for step in steps {
    level += match step {
      :up => 1
      :down => -1
      :pause => 0
    }

    potentials.push(F64(level) / 1000.0)
  }

  var directions = steps.filter(step => step is not :pause)
  directions.dedup()
  if directions.size == 2 {
    expect find_turn(potentials) succeeds
  } else {
    expect find_turn(potentials) fails _
  }
}

fn peak_indexes(take currents: List<Amperes>) -> (Int, Int) {
  sweep = Voltammogram.of([0.0, 0.1, 0.2, 0.1, 0.0], currents) catch _ {
    panic("it turns back once")
  }

  peaks = sweep.peaks()
  (peaks.forward.index, peaks.reverse.index)
}

test peak_indexes {
  [0.0, 5.0, 2.0, -4.0, -1.0]  => (1, 3)
  [0.0, -5.0, -2.0, 1.0, 4.0]  => (1, 4)
  [1.0, 0.0, 0.0, 9.0, 0.0]    => (0, 3)  // The other half's larger current doesn't count.
  [0.0, 1.0, 9.0, 1.0, 2.0]    => (2, 4)  // The turn is in the forward half alone.
  [3.0, -3.0, 3.0, -2.0, -2.0] => (0, 3)  // The earlier wins a tie.
  [0.0, 0.0, 0.0, 0.0, 0.0]    => (0, 3)
}
