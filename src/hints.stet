// Chooses the hint: a step that finishes what the player has nearly done, or else the way along the
// room's own walk.
part proofs/hints

import ./crossing { Crossing, is_decided_by_its_walk }
import ./puzzle { Hint, Puzzle, has_a_way_out, its_own_walk_crosses }
import ./room { Move, directions }

// Returns none if she's at the exit.
pub fn choose(given: Puzzle, now: Crossing) -> Hint? {
  proved require now.room == given.room
  claim if now.is_won() {
    result is none
  } else {
    is_chosen(given, now, given.hint(now.walk), result)
  }

  claim if now.are_all_doors_open() and not now.is_won() {
    result is some(:play(step)) and is_nearer(given, now, step)
  }

  if now.is_won() { return none }
  proof has_a_way_out(given, now)
  usual = given.hint(now.walk)
  if usual is some(:play(own)) and qualifies(given, now, usual, own) { return usual }
  for step in directions {
    if qualifies(given, now, usual, step) { return :play(step) }
  }

  usual
}

fn qualifies(given: Puzzle, now: Crossing, usual: Hint?, step: Move) -> Bool {
  claim result == is_qualified(given, now, usual, step)

  if now.are_all_doors_open() { return nears_the_exit(given, now, step) }

  // If a step took her off the room's own walk and the hints then left a door shut, they would
  // rewind to this turn and give that step again, without end.
  leaves_own_walk = usual is some(:play(own)) and step != own
  opens_a_door(now, step) and (not leaves_own_walk or opens_the_rest(now, step))
}

// Whether the step begins a shortest way to the exit, once every door is open.
fn nears_the_exit(given: Puzzle, now: Crossing, step: Move) -> Bool {
  claim result == is_nearer(given, now, step)

  from = now.spot(:lead)
  distance = given.distances.get(from) else panic("she's cut off from the exit")
  given.distances.get(from.after(step)) == distance - 1
}

// Whether the step would open a door on the next turn, and resting wouldn't open that door.
fn opens_a_door(now: Crossing, step: Move) -> Bool {
  claim result == is_door_step(now, step)

  (stepped, rested) = (now.after(step), now.after(:rest))
  any door in 0..now.room.doors.size { stepped.is_open(door) and not rested.is_open(door) }
}

// Whether every door opens if she takes this step, and then the first that opens a door on each
// turn, as the hints do off the room's own walk.
fn opens_the_rest(now: Crossing, step: Move) -> Bool {
  proved require is_door_step(now, step)
  claim result == is_finishing(now, step)

  next = now.after(step)
  proof goes_by_what_comes_next(now, step, next)
  if next.are_all_doors_open() { return true }
  for following in directions {
    if opens_a_door(next, following) { return opens_the_rest(next, following) }
  }

  false
}

// The hint is the usual one if that qualifies, or else the first step that does, or else the usual
// one after all.
spec fn is_chosen(given: Puzzle, now: Crossing, usual: Hint?, hint: Hint?) -> Bool {
  if usual is some(:play(own)) and is_qualified(given, now, usual, own) { return hint == usual }
  if is_qualified(given, now, usual, :up) { return hint == :play(:up) }
  if is_qualified(given, now, usual, :down) { return hint == :play(:down) }
  if is_qualified(given, now, usual, :left) { return hint == :play(:left) }
  if is_qualified(given, now, usual, :right) { return hint == :play(:right) }
  hint == usual
}

spec fn is_qualified(given: Puzzle, now: Crossing, usual: Hint?, step: Move) -> Bool {
  if now.are_all_doors_open() { return is_nearer(given, now, step) }
  is_door_step(now, step)
    and (usual is not some(:play(_)) or usual == :play(step) or is_finishing(now, step))
}

spec fn is_nearer(given: Puzzle, now: Crossing, step: Move) -> Bool {
  given.distances.get(now.spot(:lead).after(step)) is some(distance)
    and distance == given.distance_left(now) - 1
}

spec fn is_door_step(now: Crossing, step: Move) -> Bool {
  opaque
  any door in 0..now.room.doors.size {
    now.is_open_after(step, door) and not now.is_open_after(:rest, door)
  }
}

spec fn first_door_step(now: Crossing) -> Move? {
  directions.first_where(step => is_door_step(now, step))
}

// Whether this step, and the first door step of each turn after it, leave no door shut.
spec fn is_finishing(now: Crossing, step: Move) -> Bool {
  decreases shut_doors(now)

  any next: Crossing {
    comes_next(now, step, next)
      and shut_doors(next) < shut_doors(now)
      and (next.are_all_doors_open()
        or (first_door_step(next) is some(following) and is_finishing(next, following)))
  }
}

spec fn comes_next(now: Crossing, step: Move, next: Crossing) -> Bool {
  next.room == now.room and next.walk == now.walk + [step]
}

spec fn shut_doors(now: Crossing) -> Int { now.opened_on.count(turn => turn is none) }
