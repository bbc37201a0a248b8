// Chooses the hint: a step that finishes what the player has nearly done, or else the way along the
// room's own walk.
import ./crossing { Crossing }
import ./puzzle { Hint, Puzzle }
import ./room { Move, directions }

// Returns none if she's at the exit.
pub fn choose(given: Puzzle, now: Crossing) -> Hint? {
  if now.is_won() { return none }
  usual = given.hint(now.walk)
  steps = if now.are_all_doors_open() { steps_to_exit(now) } else { [] }
  if usual is some(:play(move)) and steps.has(move) { return usual }
  if steps.first() is some(step) { :play(step) } else { usual }
}

// The steps that begin a shortest way to the exit, once every door is open.
fn steps_to_exit(now: Crossing) -> List<Move> {
  (distances, from) = (now.room.distances_to_exit(), now.spot(:lead))
  distance = distances.get(from) else panic("she's cut off from the exit")
  directions.filter(step => distances.get(from.after(step)) == distance - 1)
}
