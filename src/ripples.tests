import extra/tui { Run }
import ./sitting { Sitting, play }

test "a chord ripples out and dies away, and then no timer is left running" {
  var sitting = play(1, "dddd"), frames = List<List<List<Run>>>()
  for _ in 0..9 {
    frames.push(sitting.frame.runs())
    sitting.wait(frame_time)
  }

  expect frames[0] != frames[1] and frames[8] == sitting.frame.runs()
  expect sitting.session.next_timeout() is none and sitting.game.visit.crossing.turn() == 4
}

test "the ripples stop when another turn is shown" {
  expect play(1, "dddd").game.ripple_radius is not none
  expect play(1, "dddd[").game.ripple_radius is none
}

// Whether the screen changes by itself, in the time that a ripple takes to cross one tile.
fn is_rippling(edit sitting: Sitting) -> Bool {
  before = sitting.frame.runs()
  sitting.wait(frame_time)
  sitting.frame.runs() != before
}

test "a replaced move sets off ripples, and inserting or deleting a move stops them" {
  (key, turn, goes_on) =
    each(("", "turn 4 of 6", true), ("i", "turn 4 of 7", false), ("x", "turn 4 of 5", false))
  var sitting = play(1, "dddwdd[[[d{key}")
  expect sitting.turn() == turn
  expect (sitting.game.ripple_radius is not none) == goes_on
  expect is_rippling(edit sitting) == goes_on
}
