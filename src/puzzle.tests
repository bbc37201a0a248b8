import ./notation { read_room, read_walk }

fn is_accepted(map: [Str], arrows: Str) -> Bool {
  Puzzle.checked("", "", read_room(map, ["C"]), read_walk(arrows)) is not none
}

test "a puzzle needs a walk that opens the doors and ends at the exit" {
  map = ["@C1>", "hq##"]
  expect is_accepted(map, "→→→")
  expect not is_accepted(map, "") and not is_accepted(map, "→→")
  expect not is_accepted(map, "→→→·")
  expect not is_accepted(["@.>1", "hqC#"], "→→")
}

test "a puzzle can't have a way around a door, even one that its walk doesn't take" {
  expect is_accepted(["@C1>", "hq#."], "→→→")
  expect not is_accepted(["@C1>", "hq.."], "→→→")
  expect not is_accepted(["@C1>", "h>#q"], "→→→")  // There's a second exit, before the door.
}

test "each of several doors has to be in the way" {
  (lower_row, is_sound) = each(("hq#.#.", true), ("hq..#.", false), ("hq#...", false))
  hall = read_room(["@C1E2>", lower_row], ["C", "E"])
  expect (Puzzle.checked("", "", hall, read_walk("→→→→→")) is not none) == is_sound
}

test "a walk can't reach the exit early, and then come back to it" {
  expect not is_accepted(["@C1>", "hq##"], "→→→←→")
}
