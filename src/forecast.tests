import ./notation { read_room, read_walk }
import ./model { Scene }
import ./room { Move, Room }
import ./samples { Sample }

fn forecast_after(map: [Str], chords: [Str], arrows: Str) -> Forecast {
  Forecast.new(Crossing.after_walk(read_room(map, chords), read_walk(arrows)))
}

test "the pending steps are the moves that each echo still owes" {
  ahead = forecast_after(["@...", "h#..", "q..."], [], "→↓→·↑")
  expect ahead.pending(:lead).is_empty()
  expect ahead.pending(:half).map(step => step.move) == read_walk("→·↑")
  expect ahead.pending(:quarter).map(step => step.move) == read_walk("↓→·↑")
  expect ahead.pending(:quarter).map(step => step.was_absorbed()) == [true, false, false, false]
  expect ahead.step_on(20, :quarter)?.move == :up and ahead.step_on(12, :half) is none
}

test "the forecast has a door that the echoes open by themselves, and their steps through it" {
  ahead = forecast_after(["@####", "h.E1.", "qC###"], ["CE"], "→→→")
  expect ahead.later.opened_on == [4] and not ahead.now.is_open(0)
  expect ahead.later.spot(:half).x == 3
  expect ahead.cues(12).is_empty()
}

test "a cue names the note that's missing, while there's still time to reach it" {
  map = ["@..C.1", "h..E.#", "q....#"]
  expect forecast_after(map, ["CE"], "→→→").cues(30) == [Cue { turn: 6, note: :c }]
  expect forecast_after(map, ["CE"], "→→→→·").cues(30) == [Cue { turn: 6, note: :c }]
  expect forecast_after(map, ["CE"], "→→→··").cues(30).is_empty()  // She's standing on it.
  expect forecast_after(map, ["CE"], "→→→←←").cues(30).is_empty()
}

test "a note behind the door itself isn't cued" {
  expect forecast_after(["@1C", "h##", "E#q"], ["CE"], "↓↑↓").cues(30).is_empty()
}

test "she can't step into a door until the turn after it opens" {
  // The echoes open the first door on turn 4, and ½ sounds G on turns 6 and 10.
  chords = ["CE", "AG"]
  beside = forecast_after(["@1A2", "####", "h.EG", "qC##"], chords, "→→→")
  expect beside.later.opened_on == [4, none] and beside.cues(30) == [Cue { turn: 6, note: :a }]
  further = ["@1.A2", "#####", "h.EG#", "qC###"]
  expect forecast_after(further, chords, "→→→").cues(30).is_empty()
  expect forecast_after(further, chords, "→→→←→").cues(30) == [Cue { turn: 10, note: :a }]
}

test "a door that opened on an earlier turn isn't cued again" {
  map = ["@C.#.", "hE.1.", "q..#."]
  ahead = forecast_after(map, ["CE"], "·→←→←")
  expect ahead.now.opened_on == [4] and ahead.step_on(8, :half)?.note == :e
  expect ahead.cues(30).is_empty()
}

test "a door isn't cued if the echoes are going to open it first" {
  ahead = forecast_after(["@.C#.", "h.E1.", "qC.#."], ["CE"], "→→←")
  expect ahead.now.opened_on == [none] and ahead.later.opened_on == [4]
  expect ahead.step_on(12, :quarter)?.note == :c
  expect ahead.cues(30).is_empty()
}

// Finds a walk from the end of turn `now` whose move on turn `due` steps onto the note. It tries
// every move on every turn, with the doors as the scenes have them when that turn begins.
fn way_to(hall: Room, scenes: [Scene], note: Note, now: Size, due: Size) -> List<Move>? {
  var ways = Map.of_pairs([(scenes[now].spots[0], List<Move>())])
  for turn in now + 1..=due {
    var longer = copy ways
    for _, edit way in longer { way.push(:rest) }
    for spot, way in ways {
      for move in Move.all {
        to = model.neighbor(spot, move)
        if move is :rest or scenes[turn - 1].is_shut(hall, to) or model.is_wall(hall, to) {
          continue
        }

        if turn == due and model.note_at(hall, to) == note { return way + [move] }
        if not longer.has(to) { longer[to] = way + [move] }
      }
    }

    ways = longer
  }

  none
}

// Checks that the cues are just those that NOTES.md asks for, and plays each of them out.
// Returns how many opened a door.
fn check_cues(sample: Sample) -> Int {
  (hall, now, turns_ahead) = (sample.hall, sample.walk.size, 12)
  scenes = model.play_out_and_rest(hall, sample.walk, turns_ahead)
  var expected = List<Cue>(), opened = 0
  for turn in now + 1..=now + turns_ahead {
    for index, door in hall.doors {
      if scenes[turn].is_open[index] { continue }
      [note] = door.chord.filter(each => not scenes[turn].sounds(each)) else continue
      way = way_to(hall, scenes, note, now, turn) else continue
      if expected.last()?.turn != turn { expected.push(Cue { turn, note }) }

      // She may open a door on the way. Nothing else can spoil it.
      played = model.play_out(hall, sample.walk + way)
      if any earlier in now..turn { played[earlier].is_open != scenes[earlier].is_open } {
        continue
      }

      expect played[turn].steps[0]?.note == note
      expect Crossing.after_walk(hall, sample.walk + way).opened_on[index] == turn
      opened += 1
    }
  }

  expect Forecast.new(Crossing.after_walk(hall, sample.walk)).cues(now + turns_ahead) == expected
  opened
}

test "the cues along the lessons' walks are the right ones, and open doors when they're played" {
  expect samples.lesson_walks().sum(sample => check_cues(sample)) >= 20
}

test "the cues in a crowded room are the right ones, and open doors when they're played" (
  seed: Int,
) {
  for sample in samples.crowded_walks(seed) { _ = check_cues(sample) }
}

test "whatever the player does next, the forecast holds until she opens a door" (
  so_far: List<Move>,
  next: List<Move>,
) {
  hall = read_room(["@CE1G", "G#h2E", "EGq3C"], ["CE", "EG", "CEG"])
  var actual = Crossing.after_walk(hall, so_far)
  ahead = Forecast.new(actual)
  for move in next {
    actual.advance(move)
    turn = actual.turn()
    for figure in Figure.all {
      is_owed = turn % figure.period == 0 and turn / figure.period <= so_far.size
      expect ahead.step_on(turn, figure)
        == if is_owed { actual.step_on(turn, figure) } else { none }
    }

    // Only a door that the forecast didn't expect can spoil it.
    for door, opened in actual.opened_on {
      if opened == turn and ahead.later.opened_on[door] != turn { return }
    }
  }
}
