// Shows that a crossing depends on nothing but its room and its moves, and that undo is exact.
part of crossing

// Undoing a move restores everything. The game never runs this, which is only here for its claim.
fn made_and_undone(take crossing: Crossing, move: Move) -> Crossing {
  claim result == old crossing

  crossing.advance(move)
  crossing.undo()
  crossing
}

// Two crossings that begin with the same moves are the same up to that turn.
proof fn agree_through(one: Crossing, other: Crossing, turn: Size) {
  require one.room == other.room and turn <= one.turn() and turn <= other.turn()
  require every at in 0..turn { one.walk[at] == other.walk[at] }

  claim every figure: Figure { share_steps(one, other, figure, turn / pace(figure)) }
  claim share_doors(one, other, turn)

  if turn > 0 {
    agree_through(one, other, turn - 1)

    // With the same doors open, each figure takes the same step in both.
    next_steps_agree(one, other, :lead, turn)
    next_steps_agree(one, other, :half, turn)
    next_steps_agree(one, other, :quarter, turn)  // The prover could do without this one.
  }

  // So the same notes sound, and the same doors open.
  prove every door in 0..one.opened_on.size {
    (one.opened_on[door] == turn) == (other.opened_on[door] == turn)
  } by {
    opens_in_both(one, other, door, turn)
    opens_in_both(other, one, door, turn)
  }
}

spec fn share_steps(one: Crossing, other: Crossing, figure: Figure, count: Int) -> Bool {
  every at in 0..count { one.part(figure).get(at) == other.part(figure).get(at) }
}

// Whether the same doors opened on the same turns, up to that one.
spec fn share_doors(one: Crossing, other: Crossing, turn: Int) -> Bool {
  every door in 0..one.opened_on.size {
    if opened_before(one.opened_on, door, turn + 1)
        or opened_before(other.opened_on, door, turn + 1) {
      one.opened_on.get(door) == other.opened_on.get(door)
    }
  }
}

proof fn next_steps_agree(one: Crossing, other: Crossing, figure: Figure, turn: Size) {
  require one.room == other.room and 1 <= turn <= one.turn() and turn <= other.turn()
  require every at in 0..turn { one.walk[at] == other.walk[at] }
  require share_doors(one, other, turn - 1)
  require share_steps(one, other, figure, (turn - 1) / pace(figure))
  claim share_steps(one, other, figure, turn / pace(figure)) by { cases figure }

  prove every door in 0..one.opened_on.size {
    opened_before(one.opened_on, door, turn) == opened_before(other.opened_on, door, turn)
  }
}

proof fn opens_in_both(one: Crossing, other: Crossing, door: Size, turn: Size) {
  require one.room == other.room and turn <= one.turn() and turn <= other.turn()
  require door < one.opened_on.size
  require every figure: Figure { share_steps(one, other, figure, turn / pace(figure)) }
  claim if one.opened_on[door] == turn { opened_before(other.opened_on, door, turn + 1) }

  // No door opens on turn 0, since it has a note.
  prove if turn == 0 { not rings(one.parts, turn, one.room.doors[door].chord) }
}
