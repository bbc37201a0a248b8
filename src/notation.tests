fn sample() -> Room { read_room(["@C#.", "hq1>"], ["CG"]) }

test "a map gives the tiles, the doors and the doorways" {
  hall = sample()
  expect hall.width() == 4 and hall.height() == 2
  expect hall.spots().map(spot => hall.tile(spot))
    == [:floor, :chime(:c), :wall, :floor, :floor, :floor, :floor, :exit]
  expect hall.doors == [Door { spot: Spot { x: 2, y: 1 }, chord: [:c, :g] }]
  expect hall.doorway(:lead) == Spot { x: 0, y: 0 }
  expect hall.doorway(:half) == Spot { x: 0, y: 1 }
  expect hall.doorway(:quarter) == Spot { x: 1, y: 1 }
}

test "everything outside a room is wall" (x: Int, y: Int) {
  if not (0 <= x < 4 and 0 <= y < 2) { expect sample().tile(Spot { x, y }) == :wall }
}

test "each arrow leads the way that it points" {
  expect read_walk("↑↓←→·").map(move => Spot { x: 5, y: 5 }.after(move)).map(to => (to.x, to.y))
    == [(5, 4), (5, 6), (4, 5), (6, 5), (5, 5)]
}
