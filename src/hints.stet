// Chooses the hint: a step that finishes what the player has nearly done, or else the way along the
// room's own walk.
import ./crossing { Crossing }
import ./puzzle { Hint, Puzzle }
import ./room { Move, directions }

// Returns none if she's at the exit.
pub fn choose(given: Puzzle, now: Crossing) -> Hint? {
  if now.is_won() { return none }
  usual = given.hint(now.walk)
  steps = if now.are_all_doors_open() {
    steps_to_exit(now)
  } else if usual is some(:play(own)) {
    // If a step took her off the room's own walk and the hints then left a door shut, they would
    // rewind to this turn and give that step again, without end.
    door_steps(now).filter(step => step == own or door_steps_finish(now.after(step)))
  } else {
    door_steps(now)
  }

  if usual is some(:play(move)) and steps.has(move) { return usual }
  if steps.first() is some(step) { :play(step) } else { usual }
}

// The steps that begin a shortest way to the exit, once every door is open.
fn steps_to_exit(now: Crossing) -> List<Move> {
  (distances, from) = (now.room.distances_to_exit(), now.spot(:lead))
  distance = distances.get(from) else panic("she's cut off from the exit")
  directions.filter(step => distances.get(from.after(step)) == distance - 1)
}

// The steps that would open a door on the next turn, if resting wouldn't open that door.
fn door_steps(now: Crossing) -> List<Move> {
  rested = now.after(:rest)
  directions.filter(step => {
    stepped = now.after(step)
    any door in 0..now.room.doors.size { stepped.is_open(door) and not rested.is_open(door) }
  })
}

// Whether taking the first of those steps on each turn, as the hints do off the room's own walk,
// opens every door that's still shut.
fn door_steps_finish(now: Crossing) -> Bool {
  now.are_all_doors_open()
    or (door_steps(now).first() is some(step) and door_steps_finish(now.after(step)))
}
