import ./notation { read_room, read_walk }
import ./room { Move }

fn forecast_after(map: [Str], chords: [Str], arrows: Str) -> Forecast {
  Forecast.new(Crossing.after_walk(read_room(map, chords), read_walk(arrows)))
}

test "the pending steps are the moves that each echo still owes" {
  ahead = forecast_after(["@...", "h#..", "q..."], [], "→↓→·↑")
  expect ahead.pending(:lead).is_empty()
  expect ahead.pending(:half).map(step => step.move) == read_walk("→·↑")
  expect ahead.pending(:quarter).map(step => step.move) == read_walk("↓→·↑")
  expect ahead.pending(:quarter).map(step => step.was_absorbed()) == [true, false, false, false]
  expect ahead.step_on(20, :quarter)?.move == :up and ahead.step_on(12, :half) is none
}

test "it foresees a door that the echoes open by themselves, and their steps through it" {
  ahead = forecast_after(["@####", "h.E1.", "qC###"], ["CE"], "→→→")
  expect ahead.later.opened_on == [4] and not ahead.now.is_open(0)
  expect ahead.later.spot(:half).x == 3
  expect ahead.cues(12).is_empty()
}

test "a cue names the note that's missing, while there's still time to reach it" {
  map = ["@..C.1", "h..E.#", "q....#"]
  expect forecast_after(map, ["CE"], "→→→").cues(30) == [Cue { turn: 6, note: :c }]
  expect forecast_after(map, ["CE"], "→→→→·").cues(30) == [Cue { turn: 6, note: :c }]
  expect forecast_after(map, ["CE"], "→→→··").cues(30).is_empty()  // She's standing on it.
  expect forecast_after(map, ["CE"], "→→→←←").cues(30).is_empty()
}

test "a note behind the door itself isn't cued" {
  expect forecast_after(["@1C", "h##", "E#q"], ["CE"], "↓↑↓").cues(30).is_empty()
}

test "whatever the player does next, the forecast holds until she opens a door" (
  so_far: List<Move>,
  next: List<Move>,
) {
  hall = read_room(["@CE1G", "G#h2E", "EGq3C"], ["CE", "EG", "CEG"])
  var actual = Crossing.after_walk(hall, so_far)
  ahead = Forecast.new(actual)
  for move in next {
    actual.advance(move)
    turn = actual.turn()
    for figure in Figure.all {
      is_owed = turn % figure.period == 0 and turn / figure.period <= so_far.size
      expect ahead.step_on(turn, figure)
        == if is_owed { actual.step_on(turn, figure) } else { none }
    }

    // Only a door that the forecast didn't expect can spoil it.
    for door, opened in actual.opened_on {
      if opened == turn and ahead.later.opened_on[door] != turn { return }
    }
  }
}
