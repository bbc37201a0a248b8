// Shows where the hints lead a player who follows them. The game never runs these functions. Each
// acts out her keys, so that its claim can say how they end.
part of app

// She reads the hint and presses the one key that it names, so a rewind goes back just one turn.
fn do_as_hinted(edit game: App) {
  match game.visit.hint() {
    some(:play(move)) => game.play(move)
    some(:rewind(_)) => game.show_turn(game.visit.shown_turn - 1)
    none => {}
  }
}

// From any walk and any turn, the hints cross the room, though she reads one before every key. It
// takes no more keys than the shown turn, par, and the distance to the exit from the farthest spot.
fn led_by_hints(take game: App, farthest: Size) -> App {
  proved require hints.is_within(game.visit.puzzle, farthest)
  claim result.visit.is_crossed() and result.is_in_same_room(old game)

  most = game.visit.shown_turn + game.visit.puzzle.par() + farthest
  var now = game.visit.shown_crossing()
  proof hints.has_few_left(game.visit.puzzle, now, farthest)  // The count starts within `most`.
  for followed in 0..most {
    invariant now.room == game.visit.puzzle.room and now.walk == game.visit.shown_moves()
    invariant followed + hints.most_left(game.visit.puzzle, now, farthest) <= most

    if now.is_won() { break }
    proof is_decided_by_its_walk(now, game.visit.shown_crossing())
    proof ends_on_the_shown_turn(game.visit, now)
    now = hints.followed(game.visit.puzzle, now)
    do_as_hinted(edit game)
  }

  proof hints.has_few_left(game.visit.puzzle, now, farthest)
  proof ends_on_the_shown_turn(game.visit, now)
  game
}

// If she moves or rests as a hint says, the next hint isn't to rewind, and so no later one is.
fn led_onward(take game: App) -> App {
  require game.visit.hint() is some(:play(_))
  claim result.visit.hint() is not some(:rewind(_))

  now = game.visit.shown_crossing()
  proof ends_on_the_shown_turn(game.visit, now)
  next = hints.followed(game.visit.puzzle, now)
  do_as_hinted(edit game)
  proof is_decided_by_its_walk(next, game.visit.shown_crossing())
  game
}

// From turn 0, whatever walk she has, the hints cross the room on par or better.
fn led_from_the_start(take game: App) -> App {
  require game.visit.shown_turn == 0
  claim result.visit.is_crossed() and result.is_in_same_room(old game)
  claim result.visit.crossing.turn() <= result.visit.puzzle.par()

  var now = game.visit.shown_crossing()
  for turn in 0..game.visit.puzzle.par() {
    // As in the other loops, `now` is how things stand on the shown turn.
    invariant now.room == game.visit.puzzle.room and now.walk == game.visit.shown_moves()
    invariant game.is_in_same_room(old game) and game.visit.shown_turn == turn
    invariant hints.will_make_par(game.visit.puzzle, now)

    if now.is_won() { break }
    proof is_decided_by_its_walk(now, game.visit.shown_crossing())
    proof ends_on_the_shown_turn(game.visit, now)
    now = hints.followed(game.visit.puzzle, now)
    do_as_hinted(edit game)
  }

  proof puzzle.has_a_way_out(game.visit.puzzle, now)
  proof its_own_walk_crosses(game.visit.puzzle, now)
  proof ends_on_the_shown_turn(game.visit, now)
  game
}

// Once every door is open, the hints reach the exit as soon as any other way on from the shown
// turn.
fn led_to_the_exit(take game: App, rival: Crossing) -> App {
  require game.visit.shown_crossing().are_all_doors_open()
  require rival.room == game.visit.puzzle.room and rival.is_won()
  proved require game.visit.shown_moves().is_prefix_of(rival.walk)
  claim result.visit.is_crossed() and result.visit.crossing.turn() <= rival.turn()

  var now = game.visit.shown_crossing()
  proof puzzle.no_way_is_shorter(game.visit.puzzle, now, rival)
  for turn in game.visit.shown_turn..rival.turn() {
    invariant now.room == game.visit.puzzle.room and now.walk == game.visit.shown_moves()
    invariant game.visit.shown_turn == turn and now.are_all_doors_open()
    invariant turn + game.visit.puzzle.distance_left(now) <= rival.turn()

    if now.is_won() { break }
    proof is_decided_by_its_walk(now, game.visit.shown_crossing())
    proof ends_on_the_shown_turn(game.visit, now)
    now = hints.followed(game.visit.puzzle, now)
    do_as_hinted(edit game)
  }

  proof puzzle.has_a_way_out(game.visit.puzzle, now)
  proof ends_on_the_shown_turn(game.visit, now)
  game
}

// If she's at the exit on the shown turn, no moves follow it.
proof fn ends_on_the_shown_turn(visit: Visit, shown: Crossing) {
  require shown.room == visit.puzzle.room and shown.walk == visit.shown_moves()
  claim shown.is_won() == visit.is_crossed()

  is_not_won_early(shown, visit.crossing)
  if shown.walk == visit.crossing.walk { is_decided_by_its_walk(shown, visit.crossing) }
}
