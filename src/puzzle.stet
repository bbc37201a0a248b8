// A room that is known to have a way across.
import ./crossing { Crossing }
import ./room { Move, Room }

pub type Puzzle {
  pub readonly title: Text,
  pub readonly advice: Text,
  pub readonly room: Room,
  pub readonly walk: List<Move>,
}
  claim crosses(@room, @walk)

// Returns none unless the walk crosses the room.
pub fn Puzzle.checked(title: Str, advice: Str, take hall: Room, take walk: List<Move>) -> Puzzle? {
  if not crosses(hall, walk) { return none }
  Puzzle { title, advice, room: hall, walk }
}

// The number of turns to match. A shorter walk may exist.
pub fn Puzzle.par(self) -> Size { @walk.size }

pub type Hint = play(Move) | undo(Size)

// Leads the player along the puzzle's own walk, or back to where she left it.
// Returns none if she has finished that walk.
pub fn Puzzle.hint(self, so_far: [Move]) -> Hint? {
  var shared_moves: Size = 0
  while shared_moves < so_far.size and @walk.get(shared_moves) == so_far[shared_moves] {
    shared_moves += 1
  }

  if shared_moves < so_far.size { return :undo(so_far.size - shared_moves) }
  :play(try @walk.get(shared_moves))
}

// Whether the walk opens every door, and reaches the exit with its last move and no sooner.
fn crosses(hall: Room, walk: [Move]) -> Bool {
  var attempt = Crossing.new(hall)
  for move in walk {
    if attempt.is_won() { return false }
    attempt.advance(move)
  }

  attempt.is_won() and attempt.opened_on.all(turn => turn is not none)
}
