// Shows that the hints never go round in circles, by a count that each of them lowers, and that
// they don't miss par.
part of hints

// At most this many keys lead to the exit, if no spot is further from it than `farthest`. She may
// rewind as far as turn 0, and then come the room's own walk and the way out.
pub spec fn most_left(given: Puzzle, now: Crossing, farthest: Int) -> Int {
  if now.are_all_doors_open() { return given.distance_left(now) }
  given.par() + farthest + if now.walk.is_prefix_of(given.walk) { -now.turn() } else { now.turn() }
}

pub spec fn is_within(given: Puzzle, farthest: Int) -> Bool {
  every _, distance in given.distances { distance <= farthest }
}

pub proof fn has_few_left(given: Puzzle, now: Crossing, farthest: Size) {
  require now.room == given.room and is_within(given, farthest)
  claim most_left(given, now, farthest) <= now.turn() + given.par() + farthest
  claim now.is_won() or most_left(given, now, farthest) > 0

  has_a_way_out(given, now)
}

// Whether she's on the room's own walk, or has opened every door and is near enough to the exit.
pub spec fn will_make_par(given: Puzzle, now: Crossing) -> Bool {
  now.walk.is_prefix_of(given.walk)
    or (now.are_all_doors_open() and now.turn() + given.distance_left(now) <= given.par())
}

// Presses the one key that the hint names. That lowers the count, so the hints never go round in
// circles.
pub fn followed(given: Puzzle, now: Crossing) -> Crossing {
  proved require now.room == given.room and not now.is_won()
  claim result.room == now.room and match choose(given, now) {
    some(:play(step)) => result.walk == now.walk + [step]
      and (result.are_all_doors_open() or result.walk.is_prefix_of(given.walk))
    some(:rewind(_)) => now.turn() > 0 and result.walk == now.walk[..now.turn() - 1]
    none => false
  }

  claim every farthest: Size {
    if is_within(given, farthest) {
      most_left(given, result, farthest) < most_left(given, now, farthest)
    }
  }

  claim if will_make_par(given, now) {
    result.turn() == now.turn() + 1 and will_make_par(given, result)
  }

  claim if now.are_all_doors_open() {
    result.turn() == now.turn() + 1
      and result.are_all_doors_open()
      and given.distance_left(result) == given.distance_left(now) - 1
  }

  proof its_own_walk_crosses(given, now)
  proof puzzle.its_own_walk_is_no_shorter(given, now)
  match choose(given, now) {
    some(:play(step)) => now.after(step)
    some(:rewind(_)) => Crossing.after_walk(copy now.room, now.walk[..now.turn() - 1])
    none => now
  }
}
