import ./notation { read_room }

test "distances go around walls, and stop at a shut door" {
  hall = read_room(["@#.1>", "hq.##"], ["C"])
  (start, exit) = (hall.doorway(:lead), Spot { x: 4, y: 0 })
  expect hall.distances(start).get(exit) == 6
  expect hall.distances(start, [hall.doors[0].spot]).values() == [0, 1, 2, 3, 4]
}
