// Shows that the hints never go round in circles, by a count that each of them lowers.
part of hints

spec fn has_doors_after(now: Crossing, step: Move, next: Crossing) -> Bool {
  comes_next(now, step, next)
    and every door in 0..now.room.doors.size { next.is_open(door) == now.is_open_after(step, door) }
}

proof fn leaves_fewer_shut(now: Crossing, step: Move, next: Crossing) {
  require is_door_step(now, step) and has_doors_after(now, step, next)
  claim shut_doors(next) < shut_doors(now)
}

proof fn goes_by_what_comes_next(now: Crossing, step: Move, next: Crossing) {
  require is_door_step(now, step) and has_doors_after(now, step, next)
  claim is_finishing(now, step)
    == (next.are_all_doors_open()
      or (first_door_step(next) is some(following) and is_finishing(next, following)))

  leaves_fewer_shut(now, step, next)
  prove every other: Crossing {
    if comes_next(now, step, other) { other == next }
  } by {
    is_decided_by_its_walk(other, next)
  }
}

// At most this many hints lead to the exit, if no spot is further from it than `farthest`. Door
// steps may come before a rewind, and then comes the room's own walk, more door steps and the way
// out.
pub spec fn most_left(given: Puzzle, now: Crossing, farthest: Int) -> Int {
  if now.are_all_doors_open() { return given.distance_left(now) }
  from_the_start = given.par() + given.room.doors.size + farthest
  if now.walk.is_prefix_of(given.walk) { return from_the_start - now.turn() }
  will_finish = first_door_step(now) is some(step) and is_finishing(now, step)
  shut_doors(now) + if will_finish { farthest } else { from_the_start }
}

pub spec fn is_within(given: Puzzle, farthest: Int) -> Bool {
  every _, distance in given.distances { distance <= farthest }
}

pub proof fn has_few_left(given: Puzzle, now: Crossing, farthest: Size) {
  require now.room == given.room and is_within(given, farthest)
  claim most_left(given, now, farthest) <= given.par() + 2 * given.room.doors.size + farthest
  claim now.is_won() or most_left(given, now, farthest) > 0

  has_a_way_out(given, now)
}

// Does as the hint says. That lowers the count, so the hints never go round in circles.
pub fn followed(given: Puzzle, now: Crossing, farthest: Size) -> Crossing {
  proved require now.room == given.room and not now.is_won() and is_within(given, farthest)
  claim result.room == now.room and match choose(given, now) {
    some(:play(step)) => result.walk == now.walk + [step]
    some(:rewind(count)) => count <= now.turn() and result.walk == now.walk[..now.turn() - count]
    none => false
  }

  claim most_left(given, result, farthest) < most_left(given, now, farthest)

  proof its_own_walk_crosses(given, now)
  match choose(given, now) {
    some(:play(step)) => {
      next = now.after(step)
      proof a_step_leaves_fewer(given, now, step, next, farthest)
      next
    }
    some(:rewind(count)) => {
      earlier = Crossing.after_walk(copy now.room, now.walk[..now.turn() - count])
      proof a_rewind_leaves_fewer(given, now, earlier, farthest)
      earlier
    }
    none => now
  }
}

proof fn a_step_leaves_fewer(
  given: Puzzle,
  now: Crossing,
  step: Move,
  next: Crossing,
  farthest: Size,
) {
  require now.room == given.room and is_within(given, farthest) and has_doors_after(now, step, next)
  require if now.are_all_doors_open() {
    next.are_all_doors_open() and given.distance_left(next) < given.distance_left(now)
  } else if now.walk.is_prefix_of(given.walk) {
    next.walk.is_prefix_of(given.walk) or (is_door_step(now, step) and is_finishing(now, step))
  } else {
    first_door_step(now) == step
  }

  claim most_left(given, next, farthest) < most_left(given, now, farthest)

  if is_door_step(now, step) {
    leaves_fewer_shut(now, step, next)
    goes_by_what_comes_next(now, step, next)
  }
}

proof fn a_rewind_leaves_fewer(given: Puzzle, now: Crossing, earlier: Crossing, farthest: Size) {
  require now.room == given.room and earlier.room == given.room and is_within(given, farthest)
  require not now.are_all_doors_open() and first_door_step(now) is none
  require earlier.walk.is_prefix_of(given.walk) and not now.walk.is_prefix_of(given.walk)
  claim most_left(given, earlier, farthest) < most_left(given, now, farthest)
}
