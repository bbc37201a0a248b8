fn sample(edit rng: Rng) -> Room? {
  lay_out(edit rng, [Chamber { width: 5, chord: [:c] }, Chamber { width: 4, chord: [:d] }], 5)
}

test "the exit can be reached, and every door is in the way" (seed: Int) {
  var rng = random.new(seed)
  hall = sample(edit rng) else return
  expect hall.width() == 12 and hall.height() == 5 and hall.doors.size == 2

  [exit] = hall.spots().filter(spot => hall.tile(spot) is :exit) else panic("it needs one exit")
  start = hall.doorway(:lead)
  expect hall.distances(start).has(exit)
  for door in hall.doors { expect not hall.distances(start, [door.spot]).has(exit) }
}

test "each figure has a doorway of its own, on the floor" (seed: Int) {
  var rng = random.new(seed)
  hall = sample(edit rng) else return
  expect Set.of(hall.doorways).size == 3 and hall.doorways.all(spot => hall.tile(spot) is :floor)
}

test "plenty of layouts are usable" {
  var rng = random.new(1), usable = 0
  for _ in 0..100 {
    if sample(edit rng) is not none { usable += 1 }
  }

  expect usable >= 20
}
