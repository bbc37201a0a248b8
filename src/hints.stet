// Chooses the hint: the way out, the way along the room's own walk, a step that opens the last
// doors, or else a rewind.
part proofs/hints

import ./crossing { Crossing }
import ./puzzle { Hint, Puzzle, has_a_way_out, its_own_walk_crosses }
import ./room { Move, directions }

// Returns none if she's at the exit.
pub fn choose(given: Puzzle, now: Crossing) -> Hint? {
  proved require now.room == given.room
  claim if now.is_won() {
    result is none
  } else {
    is_chosen(given, now, given.hint(now.walk), result)
  }

  claim if now.are_all_doors_open() and not now.is_won() {
    result is some(:play(step)) and is_nearer(given, now, step)
  }

  if now.is_won() { return none }
  proof has_a_way_out(given, now)
  usual = given.hint(now.walk)

  // While a door is shut she keeps to the room's own walk, since another step could cost her par.
  if usual is some(:play(own)) and (not now.are_all_doors_open() or qualifies(given, now, own)) {
    return usual
  }

  for step in directions {
    if qualifies(given, now, step) { return :play(step) }
  }

  usual
}

fn qualifies(given: Puzzle, now: Crossing, step: Move) -> Bool {
  claim result == is_qualified(given, now, step)

  if now.are_all_doors_open() {
    nears_the_exit(given, now, step)
  } else {
    opens_the_rest(now, step)
  }
}

// Whether the step begins a shortest way to the exit, once every door is open.
fn nears_the_exit(given: Puzzle, now: Crossing, step: Move) -> Bool {
  claim result == is_nearer(given, now, step)

  from = now.spot(:lead)
  distance = given.distances.get(from) else panic("she's cut off from the exit")
  given.distances.get(from.after(step)) == distance - 1
}

// Whether the step would leave every door open on the next turn, and resting wouldn't. Opening just
// some of them won't do, since the next hint could then be to take that step back.
fn opens_the_rest(now: Crossing, step: Move) -> Bool {
  claim result == (is_all_open_after(now, step) and not is_all_open_after(now, :rest))

  now.after(step).are_all_doors_open() and not now.after(:rest).are_all_doors_open()
}

// The hint is the room's own move, unless every door is open and it isn't on a shortest way out.
// Otherwise it's the first step that qualifies, or else the usual rewind.
spec fn is_chosen(given: Puzzle, now: Crossing, usual: Hint?, hint: Hint?) -> Bool {
  if usual is some(:play(own)) and (not now.are_all_doors_open() or is_nearer(given, now, own)) {
    return hint == usual
  }

  if is_qualified(given, now, :up) { return hint == :play(:up) }
  if is_qualified(given, now, :down) { return hint == :play(:down) }
  if is_qualified(given, now, :left) { return hint == :play(:left) }
  if is_qualified(given, now, :right) { return hint == :play(:right) }
  hint == usual
}

spec fn is_qualified(given: Puzzle, now: Crossing, step: Move) -> Bool {
  if now.are_all_doors_open() { return is_nearer(given, now, step) }
  is_all_open_after(now, step) and not is_all_open_after(now, :rest)
}

spec fn is_nearer(given: Puzzle, now: Crossing, step: Move) -> Bool {
  given.distances.get(now.spot(:lead).after(step)) is some(distance)
    and distance == given.distance_left(now) - 1
}

spec fn is_all_open_after(now: Crossing, move: Move) -> Bool {
  every door in 0..now.room.doors.size { now.is_open_after(move, door) }
}
