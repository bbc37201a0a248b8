fn check_room(seed: Int, index: Int) {
  composed = compose(seed, index)
  hall = composed.room
  expect hall.width() <= 15 and hall.height() <= 6

  crossed = Crossing.after_walk(hall, composed.walk)
  expect crossed.is_won()
  expect crossed.opened_on == form_at(index).passages.map(passage => some(passage.turn))

  // There's no way around any door.
  for door in hall.doors {
    expect not hall.distances(hall.doorway(:lead), [door.spot]).has(crossed.spot(:lead))
  }
}

test "every form gives rooms whose doors open on the turns that the advice names" {
  set_time_limit(120s)
  for index in 0..20 { check_room(2027, index) }
}

test "any seed gives rooms whose doors open on the turns that the advice names" (
  seed: Int,
  index: u8,
) {
  set_time_limit(120s)
  check_room(seed, index % 20)
}

test "the furthest room can be made and crossed, with the largest and smallest seeds" {
  check_room(each(Int.min_value(), -1, 0, Int.max_value()), Int.max_value())
}

test "a seed always gives the same rooms, and another seed gives others" {
  expect compose(7, 0) == compose(7, 0)
  expect compose(7, 0).room != compose(8, 0).room and compose(7, 0).room != compose(7, 1).room
}

test "holding one key down doesn't cross a room" {
  for index in 0..8 {
    hall = compose(1, index).room
    for move in Move.all {
      expect not Crossing.after_walk(hall, List.filled(200, move)).is_won()
    }
  }
}

test "the advice names the turns" {
  expect advice(form_at(0)) == "To make par, try to open the door on turn 12."
  expect advice(form_at(13)) == "To make par, try to open the doors on turns 8, 20 and 28."
}
