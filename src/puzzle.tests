import ./notation { read_room, read_walk }

fn is_accepted(map: [Str], arrows: Str) -> Bool {
  Puzzle.checked("", "", read_room(map, ["C"]), read_walk(arrows)) is not none
}

test "a puzzle needs a walk that opens the doors and ends at the exit" {
  map = ["@C1>", "hq##"]
  expect is_accepted(map, "→→→")
  expect not is_accepted(map, "") and not is_accepted(map, "→→")
  expect not is_accepted(map, "→→→·")
  expect not is_accepted(["@.>1", "hqC#"], "→→")
}
