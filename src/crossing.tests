import ./model { Performed }
import ./notation { read_room, read_walk }

fn walked(map: [Str], chords: [Str], arrows: Str) -> Crossing {
  Crossing.after_walk(read_room(map, chords), read_walk(arrows))
}

fn columns(crossing: Crossing) -> List<Int> { Figure.all.map(figure => crossing.spot(figure).x) }

test "the echoes follow at half and quarter speed" {
  map = ["@........", "h........", "q........"]
  expect columns(walked(map, [], "→")) == [1, 0, 0]
  expect columns(walked(map, [], "→→→")) == [3, 1, 0]
  expect columns(walked(map, [], "→→→→")) == [4, 2, 1]
  expect columns(walked(map, [], "→→←←····")) == [0, 0, 2]
}

test "a wall absorbs a move for one figure, and the others carry on" {
  crossing = walked(["@#...", "h....", "q...."], [], "→→→→")
  expect columns(crossing) == [0, 2, 1]
  expect crossing.part(:lead).all(step => step.was_absorbed())
}

test "a move that a wall absorbs is spent, and isn't tried again" {
  expect columns(walked(["...@", "#h..", "q..."], [], "←→··")) == [3, 2, 0]
}

test "a door needs its notes on the same turn" {
  map = ["@C1>", "hE##", "q.##"]
  expect not walked(map, ["CE"], "→·").is_open(0)  // Standing on the C is silent.
  expect not walked(map, ["CE"], "→→").is_open(0)  // So is bumping into the door from it.
  expect walked(map, ["CE"], "·→←→").opened_on == [4]
}

test "two figures on one note don't make a chord" {
  expect not walked(["@.C1", "hC##", "qE##"], ["CE"], "→→").is_open(0)
}

test "a door still absorbs a move on the turn that it opens" {
  map = ["@1>", "hC#", "q.#"]
  expect walked(map, ["C"], "→→").is_open(0) and columns(walked(map, ["C"], "→→"))[0] == 0
  expect not walked(map, ["C"], "→→→").is_won() and walked(map, ["C"], "→→→→").is_won()
}

test "an echo at the exit doesn't cross the room" {
  expect not walked(["@#", "h>", "q."], [], "→→").is_won()
}

// This room is crowded, so that random walks often open its doors and go through them.
const crowded_map = ["@CE1G", "GhC2E", "EGq3C"]
const crowded_chords = ["CE", "G", "CEG"]

test "a crossing agrees with a plain model" (walk: List<Move>) {
  hall = read_room(crowded_map, crowded_chords)
  scenes = model.play_out(hall, walk)
  var crossing = Crossing.new(hall)
  for move in walk {
    crossing.advance(move)
    scene = scenes[crossing.turn()]
    expect Figure.all.map(figure => crossing.spot(figure)) == scene.spots
    for door in 0..3 { expect crossing.is_open(door) == scene.is_open[door] }
  }

  for turn, scene in scenes {
    for figure in Figure.all {
      on_record = crossing.step_on(turn, figure).map(step => {
        Performed { move: step.move, note: step.note, was_absorbed: step.was_absorbed() }
      })

      expect on_record == scene.steps[Int(figure)]
    }
  }
}

test "undo goes back through every earlier state, and stops at the start" (walk: List<Move>) {
  hall = read_room(crowded_map, crowded_chords)
  var crossing = Crossing.after_walk(hall, walk)
  for turn in reverse 0..walk.size {
    crossing.undo()
    expect crossing == Crossing.after_walk(hall, walk[..turn])
  }

  crossing.undo()
  expect crossing == Crossing.new(hall)
}
