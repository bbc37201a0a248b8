// The state of a sitting, and what the player can do to it. It knows nothing about the screen.
import ./composer
import ./crossing { Crossing }
import ./lessons
import ./puzzle { Puzzle }
import ./ripples { Radius }
import ./room { Move }

pub type RoomNumber = Int where it >= 1

pub type App {
  // This chooses the generated rooms, which follow the lessons.
  pub readonly seed: Int,
  pub readonly number: RoomNumber,
  pub readonly puzzle: Puzzle,
  pub readonly crossing: Crossing,
  // How far the latest turn's ripples have spread. It's none once they've died away.
  pub readonly ripple_radius: Radius? = none,
  pub shows_hint: Bool = false,
  pub shows_help: Bool = false,
}

pub fn App.new(seed: Int, number: RoomNumber) -> App {
  chosen = if number <= lessons.count {
    lessons.all()[number - 1]
  } else {
    composer.compose(seed, number - 1 - lessons.count)
  }

  App { seed, number, puzzle: chosen, crossing: Crossing.new(chosen.room) }
}

// Once the room is crossed, the walk is over.
pub fn App.play(edit self, move: Move) {
  if @crossing.is_won() { return }
  @crossing.advance(move)
  @ripple_radius = 1
}

pub fn App.spread_ripples(edit self) {
  if @ripple_radius is some(radius) { @ripple_radius = Radius.of(radius + 1) }
}

pub fn App.undo(edit self) {
  @crossing.undo()
  @ripple_radius = none
}

pub fn App.restart(edit self) { @crossing = Crossing.new(@puzzle.room) }

pub fn App.next_room(edit self) {
  if @number < Int.max_value() { self = App.new(@seed, @number + 1) }
}

pub fn App.previous_room(edit self) {
  if @number > 1 { self = App.new(@seed, @number - 1) }
}
