import ./crossing { Crossing }

test "each lesson's doors open on the turns that it's built around" {
  turns = all().map(each => Crossing.after_walk(each.room, each.walk).opened_on)
  expect turns == [[4], [6], [8], [8], [6, 16]]
}
