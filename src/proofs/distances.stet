// Shows that a puzzle's distances are those of the shortest ways to the exit.
part of puzzle

// Wherever she has walked to, its distance is one of those that were checked.
pub proof fn has_a_way_out(given: Puzzle, now: Crossing) {
  require now.room == given.room
  claim given.distances.has(now.spot(:lead))
  claim fits_its_neighbors(given.room, given.distances, now.spot(:lead), given.distance_left(now))
  claim given.distance_left(now) >= 0 and now.is_won() == (given.distance_left(now) == 0)

  gains_at_most_one_a_turn(given, now, 0, now.turn())
}

// No walk that goes on from `now` reaches the exit in fewer moves than that distance.
pub proof fn no_way_is_shorter(given: Puzzle, now: Crossing, rival: Crossing) {
  require now.room == given.room and rival.room == given.room
  require now.walk.is_prefix_of(rival.walk) and rival.is_won()
  claim now.turn() + given.distance_left(now) <= rival.turn()

  takes_the_same_steps(now, rival)
  gains_at_most_one_a_turn(given, rival, now.turn(), rival.turn())
  has_a_way_out(given, rival)  // The rival ends at a distance of 0.
}

// The room's own walk is one of those.
pub proof fn its_own_walk_is_no_shorter(given: Puzzle, now: Crossing) {
  require now.room == given.room
  claim if now.walk.is_prefix_of(given.walk) {
    now.turn() + given.distance_left(now) <= given.par()
  }

  if now.walk.is_prefix_of(given.walk) {
    no_way_is_shorter(given, now, Crossing.until_exit(given.room, given.walk))
  }
}

spec fn Puzzle.distance_from(self, spot: Spot) -> Int { @distances.get(spot) else 0 }

proof fn gains_at_most_one_a_turn(given: Puzzle, attempt: Crossing, first: Size, last: Size) {
  require attempt.room == given.room and last <= attempt.turn()
  claim given.distances.has(attempt.lead_spot_after(last))
  claim if first <= last {
    given.distance_from(attempt.lead_spot_after(first))
        - given.distance_from(attempt.lead_spot_after(last))
      <= last - first
  }

  if last > 0 {
    gains_at_most_one_a_turn(given, attempt, first, last - 1)
    step = attempt.part(:lead)[last - 1]
    prove step.from == attempt.lead_spot_after(last - 1)
      and step.to == attempt.lead_spot_after(last)
    prove fits_its_neighbors(given.room, given.distances, step.from, given.distance_from(step.from))
    prove step.to == step.from
      or (step.to == step.from.after(step.move) and given.room.tile(step.to) is not :wall)
  }
}
