// The induction behind the claims in forecast.stet.
part of forecast

proof fn agrees_through(ahead: Forecast, actual: Crossing, turn: Size) {
  require ahead.is_continued_by(actual) and turn <= actual.turn()
  require ahead.foresaw_doors(actual, turn)

  claim every figure: Figure { shares_steps(ahead, actual, figure, turn / pace(figure)) }
  claim every door in 0..actual.opened_on.size {
    if opened_before(ahead.later.opened_on, door, turn + 1) {
      actual.opened_on[door] == ahead.later.opened_on[door]
    }
  }

  if turn > 0 {
    agrees_through(ahead, actual, turn - 1)

    // With the same doors open, each figure takes the same step in both.
    next_step_agrees(ahead, actual, :lead, turn)
    next_step_agrees(ahead, actual, :half, turn)
    next_step_agrees(ahead, actual, :quarter, turn)  // The prover could do without this one.

    // So the same notes sound, and a door that was expected on this turn opens.
    prove every door in 0..actual.opened_on.size {
      if ahead.later.opened_on[door] == turn { actual.opened_on[door] == turn }
    } by {
      foreseen_door_opens(ahead, actual, door, turn)
    }
  }
}

// Whether the figure's first `count` steps went as forecast, as far as the forecast shows them.
spec fn shares_steps(ahead: Forecast, actual: Crossing, figure: Figure, count: Int) -> Bool {
  every at in 0..min(count, ahead.now.turn()) {
    actual.part(figure).get(at) == ahead.later.part(figure).get(at)
  }
}

proof fn next_step_agrees(ahead: Forecast, actual: Crossing, figure: Figure, turn: Size) {
  require ahead.is_continued_by(actual) and 1 <= turn <= actual.turn()
  require every door in 0..actual.opened_on.size {
    opened_before(actual.opened_on, door, turn) == opened_before(ahead.later.opened_on, door, turn)
  }

  require shares_steps(ahead, actual, figure, (turn - 1) / pace(figure))
  claim shares_steps(ahead, actual, figure, turn / pace(figure))
}

proof fn foreseen_door_opens(ahead: Forecast, actual: Crossing, door: Size, turn: Size) {
  require ahead.is_continued_by(actual)
    and 1 <= turn <= actual.turn()
    and door < actual.opened_on.size
  require every figure: Figure { shares_steps(ahead, actual, figure, turn / pace(figure)) }
  require ahead.later.opened_on[door] == turn
  claim opened_before(actual.opened_on, door, turn + 1)
}

// After the first `count` of the moves, the player is where the forecast puts her.
proof fn follows_the_way(ahead: Forecast, moves: [Move], actual: Crossing, count: Size) {
  require actual.room == ahead.now.room and actual.walk == ahead.now.walk + moves
  require ahead.foresaw_doors(actual, actual.turn()) and count <= moves.size
  require ahead.now.room.tile(ahead.now.spot(:lead)) is not :wall
  claim ahead.now.room.tile(ahead.spot_after(moves[..count])) is not :wall
  claim actual.lead_spot_after(ahead.now.turn() + count) == ahead.spot_after(moves[..count])

  turn = ahead.now.turn() + count
  if count == 0 {
    agrees_through(ahead, actual, turn)
  } else {
    follows_the_way(ahead, moves, actual, count - 1)
    agrees_through(ahead, actual, turn - 1)
    prove every door in 0..actual.opened_on.size {
      opened_before(actual.opened_on, door, turn)
        == opened_before(ahead.later.opened_on, door, turn)
    }

    // She starts the turn on the same spot with the same doors open, so her step is the same.
    step = actual.part(:lead)[turn - 1]
    prove step.from == ahead.spot_after(moves[..count - 1]) and step.move == moves[count - 1]
    target = step.from.after(step.move)
    prove target.x == step.from.x + step.move.dx and target.y == step.from.y + step.move.dy
    prove step.to == if ahead.is_passable(target.x, target.y, turn) { target } else { step.from }
  }
}
