// Shows that the search in `Forecast.can_reach` finds just the spots that some way leads to.
part of forecast

spec fn Forecast.can_be_on(self, spot: Spot, turn: Int) -> Bool {
  any way: Way {
    @now.turn() + way.moves.size == turn and @spot_after(way.moves) == spot
  }
}

spec fn Forecast.can_step_onto(self, spot: Spot, turn: Int) -> Bool {
  any way: Way {
    way.moves.size > 0
      and @now.turn() + way.moves.size == turn
      and @spot_after(way.moves) == spot
      and @spot_after(way.moves[..way.moves.size - 1]) != spot
  }
}

spec fn Forecast.are_all_within_reach(self, spots: Set<Spot>, turn: Int) -> Bool {
  (every spot in spots { @can_be_on(spot, turn) }) and every way: Way {
    if @now.turn() + way.moves.size == turn { spots.has(@spot_after(way.moves)) }
  }
}

spec fn Forecast.is_step(self, from: Spot, to: Spot, turn: Int) -> Bool {
  (to.x - from.x).abs() + (to.y - from.y).abs() == 1 and @is_passable(to.x, to.y, turn)
}

spec fn Forecast.are_one_step_on(self, spots: Set<Spot>, landings: [Spot], turn: Int) -> Bool {
  every to: Spot {
    landings.has(to) == any from in spots { @is_step(from, to, turn) }
  }
}

// This names a way, for the prover to try.
proof fn is_a_way(ahead: Forecast, way: Way) {
  spec (spot, turn) = (ahead.spot_after(way.moves), ahead.now.turn() + way.moves.size)
  claim ahead.can_be_on(spot, turn)
  claim if way.moves.size > 0 and ahead.spot_after(way.moves[..way.moves.size - 1]) != spot {
    ahead.can_step_onto(spot, turn)
  }
}

proof fn starts_where_she_stands(ahead: Forecast, spots: Set<Spot>) {
  require every spot: Spot { spots.has(spot) == (spot == ahead.now.spot(:lead)) }
  claim ahead.are_all_within_reach(spots, ahead.now.turn())
}

// A way to a spot can be made one move longer.
proof fn goes_on(ahead: Forecast, from: Spot, to: Spot, turn: Int) {
  require ahead.can_be_on(from, turn - 1) and (to == from or ahead.is_step(from, to, turn))
  claim ahead.can_be_on(to, turn) and (to == from or ahead.can_step_onto(to, turn))

  move: Move = if to.x > from.x {
    :right
  } else if to.x < from.x {
    :left
  } else if to.y > from.y {
    :down
  } else if to.y < from.y {
    :up
  } else {
    :rest
  }

  prove every way: Way {
    if ahead.now.turn() + way.moves.size == turn - 1 and ahead.spot_after(way.moves) == from {
      ahead.can_be_on(to, turn) and (to == from or ahead.can_step_onto(to, turn))
    }
  } by {
    longer = Way { moves: way.moves + [move] }
    prove longer.moves[..longer.moves.size - 1] == way.moves
    prove ahead.spot_after(longer.moves) == to
    is_a_way(ahead, longer)
  }
}

// The landings are just the spots that she can step onto, and any other way leaves her where she
// was.
proof fn lands(ahead: Forecast, spots: Set<Spot>, landings: [Spot], turn: Int) {
  require ahead.are_all_within_reach(spots, turn - 1)
    and ahead.are_one_step_on(spots, landings, turn)
  claim every to in landings { ahead.can_step_onto(to, turn) }
  claim every way: Way {
    if way.moves.size > 0 and ahead.now.turn() + way.moves.size == turn {
      (from, to) = (ahead.spot_after(way.moves[..way.moves.size - 1]), ahead.spot_after(way.moves))
      spots.has(from) and (to == from or landings.has(to))
    }
  }

  prove every to in landings {
    every from in spots {
      if ahead.is_step(from, to, turn) { ahead.can_step_onto(to, turn) }
    }
  } by {
    goes_on(ahead, from, to, turn)
  }
}

proof fn spreads_by_a_step(
  ahead: Forecast,
  spots: Set<Spot>,
  landings: [Spot],
  wider: Set<Spot>,
  turn: Int,
) {
  require ahead.are_all_within_reach(spots, turn - 1)
    and ahead.are_one_step_on(spots, landings, turn)
  require turn > ahead.now.turn()
  require every spot: Spot { wider.has(spot) == (spots.has(spot) or landings.has(spot)) }
  claim ahead.are_all_within_reach(wider, turn)

  lands(ahead, spots, landings, turn)
  prove every spot in spots { ahead.can_be_on(spot, turn) } by { goes_on(ahead, spot, spot, turn) }
}
