import extra/tui { Run }
import ./sitting { play }

test "a chord ripples out and dies away, and then no timer is left running" {
  var sitting = play(1, "dddd"), frames = List<List<List<Run>>>()
  for _ in 0..9 {
    frames.push(sitting.frame.runs())
    sitting.wait(frame_time)
  }

  expect frames[0] != frames[1] and frames[8] == sitting.frame.runs()
  expect sitting.session.next_timeout() is none and sitting.game.visit.crossing.turn() == 4
}

test "the ripples stop when another turn is shown" {
  expect play(1, "dddd").game.ripple_radius is not none
  expect play(1, "dddd[").game.ripple_radius is none
}
