// Shows that the hints never go round in circles, by a count that each of them lowers.
part of hints

spec fn has_doors_after(now: Crossing, step: Move, next: Crossing) -> Bool {
  comes_next(now, step, next)
    and every door in 0..now.room.doors.size { next.is_open(door) == now.is_open_after(step, door) }
}

proof fn leaves_fewer_shut(now: Crossing, step: Move, next: Crossing) {
  require is_door_step(now, step) and has_doors_after(now, step, next)
  claim shut_doors(next) < shut_doors(now)
}

proof fn goes_by_what_comes_next(now: Crossing, step: Move, next: Crossing) {
  require is_door_step(now, step) and has_doors_after(now, step, next)
  claim is_finishing(now, step)
    == (next.are_all_doors_open()
      or (first_door_step(next) is some(following) and is_finishing(next, following)))

  leaves_fewer_shut(now, step, next)
  prove every other: Crossing {
    if comes_next(now, step, other) { other == next }
  } by {
    is_decided_by_its_walk(other, next)
  }
}

// At most this many keys lead to the exit, if no spot is further from it than `farthest`. She may
// rewind as far as turn 0, and then come the room's own walk and the way out.
pub spec fn most_left(given: Puzzle, now: Crossing, farthest: Int) -> Int {
  if now.are_all_doors_open() { return given.distance_left(now) }
  given.par() + farthest + if now.walk.is_prefix_of(given.walk) { -now.turn() } else { now.turn() }
}

pub spec fn is_within(given: Puzzle, farthest: Int) -> Bool {
  every _, distance in given.distances { distance <= farthest }
}

pub proof fn has_few_left(given: Puzzle, now: Crossing, farthest: Size) {
  require now.room == given.room and is_within(given, farthest)
  claim most_left(given, now, farthest) <= now.turn() + given.par() + farthest
  claim now.is_won() or most_left(given, now, farthest) > 0

  has_a_way_out(given, now)
}

// Presses the one key that the hint names. That lowers the count, so the hints never go round in
// circles.
pub fn followed(given: Puzzle, now: Crossing) -> Crossing {
  proved require now.room == given.room and not now.is_won()
  claim result.room == now.room and match choose(given, now) {
    some(:play(step)) => result.walk == now.walk + [step]
      and (result.are_all_doors_open() or result.walk.is_prefix_of(given.walk))
    some(:rewind(_)) => now.turn() > 0 and result.walk == now.walk[..now.turn() - 1]
    none => false
  }

  claim every farthest: Size {
    if is_within(given, farthest) {
      most_left(given, result, farthest) < most_left(given, now, farthest)
    }
  }

  proof its_own_walk_crosses(given, now)
  match choose(given, now) {
    some(:play(step)) => now.after(step)
    some(:rewind(_)) => Crossing.after_walk(copy now.room, now.walk[..now.turn() - 1])
    none => now
  }
}
