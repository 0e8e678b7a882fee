type Level = Int where 0 <= it <= 3

// Each point after which the potential moves the other way than it last moved.
fn turning_points(levels: [Level]) -> List<Int> {
  var turns = List<Int>(), heading = 0
  for at in 1..levels.size {
    step = (levels[at] - levels[at - 1]).sign()
    if step * heading < 0 { turns.push(at - 1) }
    if step != 0 { heading = step }
  }

  turns
}

test "any curve is accepted with its one turn, or told what's wrong with its turns" (
  levels: List<Level>,
) {
  turns = turning_points(levels)
  curve = accept(levels.map(level => (F64(level) / 10.0, 0.0))) catch e {
    expect e.status == 422 and e.client_code() == "not_one_turn" and turns.size != 1
    expect e.public_message().ends_with(
      if turns is [first, second, ..] {
        "indexes {first} and {second}"
      } else {
        "the potential never turns back"
      }
    )

    return
  }

  expect turns == [curve.turn]
}
