// Chooses the hint, by the four rules that README.md gives. The room's "own walk" is the one that
// it was built around.
part proofs/hints

import ./crossing { Crossing }
import ./puzzle { Puzzle, has_a_way_out, its_own_walk_crosses }
import ./room { Move, directions }

// A move to make, or a number of turns to rewind.
pub type Hint = play(Move) | rewind(Size)

// Returns none if she's at the exit.
pub fn choose(given: Puzzle, now: Crossing) -> Hint? {
  proved require now.room == given.room
  claim if now.is_won() {
    result is none
  } else {
    result is some(hint) and is_chosen(given, now, hint)
  }

  claim if now.are_all_doors_open() and not now.is_won() {
    result is some(:play(step)) and is_nearer(given, now, step)
  }

  if now.is_won() { return none }
  proof has_a_way_out(given, now)
  proof its_own_walk_crosses(given, now)
  turns_astray = turns_off_own_walk(given, now.walk)
  own_move = if turns_astray == 0 { given.walk.get(now.turn()) } else { none }

  // 1. Every door is open.
  if now.are_all_doors_open() { return :play(try step_to_the_exit(given, now, own_move)) }

  // 2. She's on the room's own walk. Any other step could cost her par, even if it opens a door.
  if own_move is some(move) { return :play(move) }

  // 3. A step would leave every door open.
  for step in directions {
    if opens_the_last_doors(now, step) { return :play(step) }
  }

  // 4. She has to go back to the room's own walk.
  :rewind(turns_astray)
}

// How many of these moves she'd have to take back to be on the room's own walk.
fn turns_off_own_walk(given: Puzzle, moves: [Move]) -> Size {
  claim just_rejoins(given, moves, result)

  var shared_moves: Size = 0
  while shared_moves < moves.size and given.walk.get(shared_moves) == moves[shared_moves] {
    shared_moves += 1
  }

  moves.size - shared_moves
}

// The first step of a shortest way to the exit. The room's own move is tried before the others.
fn step_to_the_exit(given: Puzzle, now: Crossing, own_move: Move?) -> Move? {
  if own_move is some(move) and nears_the_exit(given, now, move) { return move }
  for step in directions {
    if nears_the_exit(given, now, step) { return step }
  }

  none
}

// Whether the step begins a shortest way to the exit, once every door is open.
fn nears_the_exit(given: Puzzle, now: Crossing, step: Move) -> Bool {
  claim result == is_nearer(given, now, step)

  from = now.spot(:lead)
  distance = given.distances.get(from) else panic("she's cut off from the exit")
  given.distances.get(from.after(step)) == distance - 1
}

// Whether the step would leave every door open on the next turn, and resting wouldn't. Opening just
// some of them won't do, since the next hint could then be to take that step back.
fn opens_the_last_doors(now: Crossing, step: Move) -> Bool {
  claim result == is_opening_step(now, step)

  now.after(step).are_all_doors_open() and not now.after(:rest).are_all_doors_open()
}

// The four rules again, for the claims. Keep these functions apart from the code that they check.
spec fn is_chosen(given: Puzzle, now: Crossing, hint: Hint) -> Bool {
  own_move = if now.walk.is_prefix_of(given.walk) { given.walk.get(now.turn()) } else { none }
  if now.are_all_doors_open() {
    if own_move is some(move) and is_nearer(given, now, move) { return hint == :play(move) }
    return first_step(step => is_nearer(given, now, step)) is some(first) and hint == :play(first)
  }

  if own_move is some(move) { return hint == :play(move) }
  if first_step(step => is_opening_step(now, step)) is some(first) { return hint == :play(first) }
  hint is :rewind(count) and count > 0 and just_rejoins(given, now.walk, count)
}

spec fn first_step(will_do: fn(Move) -> Bool) -> Move? {
  if will_do(:up) { return :up }
  if will_do(:down) { return :down }
  if will_do(:left) { return :left }
  if will_do(:right) { :right } else { none }
}

spec fn is_nearer(given: Puzzle, now: Crossing, step: Move) -> Bool {
  given.distances.get(now.spot(:lead).after(step)) is some(distance)
    and distance == given.distance_left(now) - 1
}

spec fn is_opening_step(now: Crossing, step: Move) -> Bool {
  is_all_open_after(now, step) and not is_all_open_after(now, :rest)
}

spec fn is_all_open_after(now: Crossing, move: Move) -> Bool {
  every door in 0..now.room.doors.size { now.is_open_after(move, door) }
}

// Whether taking back that many of the moves rejoins the room's own walk, and one fewer doesn't.
spec fn just_rejoins(given: Puzzle, moves: [Move], count: Size) -> Bool {
  count <= moves.size
    and moves[..moves.size - count].is_prefix_of(given.walk)
    and (count == 0 or not moves[..moves.size - count + 1].is_prefix_of(given.walk))
}
