// Shows that undo and changing rooms lose nothing, and that a revised walk is like any other. The
// game never runs these functions. Each acts out some keys, so that its claim can say how they end.
part of app

// Undoing a move puts back the whole sitting, except that the ripples stop. That goes for a new
// move and a replaced one, whichever turn she has gone to since.
fn played_and_undone(take game: App, move: Move, turn: Int) -> App {
  require not game.visit.is_crossed()
    and game.visit.crossing.walk.get(game.visit.shown_turn) != move
  claim result == App { ..old game, ripple_radius: none }

  spec before = game.visit.crossing
  game.play(move)
  game.show_turn(turn)
  game.undo()
  proof comes_back_whole(game.visit.crossing, before)
  game
}

// So does undoing an inserted rest, a deleted move or a restart.
fn inserted_and_undone(take game: App, turn: Int) -> App {
  require game.visit.is_rewound()
  claim result == App { ..old game, ripple_radius: none }

  spec before = game.visit.crossing
  game.insert_rest()
  game.show_turn(turn)
  game.undo()
  proof comes_back_whole(game.visit.crossing, before)
  game
}

fn deleted_and_undone(take game: App, turn: Int) -> App {
  require game.visit.is_rewound()
  claim result == App { ..old game, ripple_radius: none }

  spec before = game.visit.crossing
  game.delete_move()
  game.show_turn(turn)
  game.undo()
  proof comes_back_whole(game.visit.crossing, before)
  game
}

fn restarted_and_undone(take game: App) -> App {
  require game.visit.crossing.turn() > 0
  claim result == App { ..old game, ripple_radius: none }

  spec before = game.visit.crossing
  game.restart()
  game.undo()
  proof comes_back_whole(game.visit.crossing, before)
  game
}

// Playing a walk again as far as the exit drops none of it, and gives the same crossing.
proof fn comes_back_whole(restored: Crossing, before: Crossing) {
  require restored.room == before.room and before.stops_at_exit()
  require restored.walk.is_prefix_of(before.walk)
    and (restored.walk == before.walk or restored.is_won())
  claim restored == before

  is_not_won_early(restored, before)
  is_decided_by_its_walk(restored, before)
}

// A room is as it was left.
fn left_and_returned(take game: App) -> App {
  require game.number < Int.max_value()
  claim result.number == (old game).number and result.visit == (old game).visit

  game.next_room()
  game.previous_room()
  game
}

// However she came by a walk, typing its moves afresh gives just the same crossing.
fn typed_afresh(original: Visit, take game: App) -> App {
  require game.visit.puzzle == original.puzzle and game.visit.crossing.walk.is_empty()
  claim result.visit.crossing == original.crossing and not result.visit.is_rewound()

  for move in original.crossing.walk {
    invariant game.visit.puzzle == original.puzzle and not game.visit.is_rewound()

    proof is_not_won_early(game.visit.crossing, original.crossing)
    game.play(move)
  }

  proof is_decided_by_its_walk(game.visit.crossing, original.crossing)
  game
}
