// The state of a sitting, and what the player can do to it. It knows nothing about the screen.
import ./crossing { Crossing }
import ./lessons { lessons }
import ./puzzle { Puzzle }
import ./room { Move }

pub type RoomNumber = Int where 1 <= it <= lessons.size

pub type App {
  pub readonly number: RoomNumber,
  pub readonly puzzle: Puzzle,
  pub readonly crossing: Crossing,
}

pub fn App.new(number: RoomNumber) -> App {
  chosen = lessons[number - 1]
  App { number, puzzle: chosen, crossing: Crossing.new(chosen.room) }
}

// Once the room is crossed, the walk is over.
pub fn App.play(edit self, move: Move) {
  if not @crossing.is_won() { @crossing.advance(move) }
}

pub fn App.undo(edit self) { @crossing.undo() }

pub fn App.restart(edit self) { @crossing = Crossing.new(@puzzle.room) }

pub fn App.next_room(edit self) {
  if RoomNumber.of(@number + 1) is some(next) { self = App.new(next) }
}

pub fn App.previous_room(edit self) {
  if @number > 1 { self = App.new(@number - 1) }
}
