import ./notation { read_room, read_walk }

fn is_accepted(map: [Str], arrows: Str) -> Bool {
  Puzzle.checked("", "", read_room(map, ["C"]), read_walk(arrows)) is not none
}

test "a puzzle needs a walk that opens the doors and ends at the exit" {
  map = ["@C1>", "hq##"]
  expect is_accepted(map, "→→→")
  expect not is_accepted(map, "") and not is_accepted(map, "→→")
  expect not is_accepted(map, "→→→·")
  expect not is_accepted(["@.>1", "hqC#"], "→→")
}

test "a hint gives the next move, or the number to take back" {
  sample = Puzzle.checked("", "", read_room(["@C1>", "hq##"], ["C"]), read_walk("→·→→"))
    else panic("it's crossed")
  expect sample.hint([]) == :play(:right) and sample.hint([:right]) == :play(:rest)
  expect sample.hint(read_walk("→↓→")) == :undo(2) and sample.hint(read_walk("↓·→→↑")) == :undo(5)
  expect sample.hint(sample.walk) is none
}
