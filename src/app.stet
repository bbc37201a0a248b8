// The state of a sitting, and what the player can do to it. It knows nothing about the screen.
import ./composer
import ./crossing { Crossing }
import ./lessons
import ./puzzle { Puzzle }
import ./ripples { Radius }
import ./room { Move }

pub type RoomNumber = Int where it >= 1

pub type App {
  // This chooses the generated rooms, which follow the lessons.
  pub readonly seed: Int,
  pub readonly number: RoomNumber,
  pub readonly puzzle: Puzzle,
  pub readonly crossing: Crossing,
  // How far the latest turn's ripples have spread. It's none once they've died away.
  pub readonly ripple_radius: Radius? = none,
  pub shows_hint: Bool = false,
  pub shows_help: Bool = false,
}
  // The room that's being played is the one that was checked.
  claim @crossing.room == @puzzle.room

pub fn App.new(seed: Int, number: RoomNumber) -> App {
  claim result.seed == seed and result.number == number and result.crossing.walk.is_empty()

  chosen = if number <= lessons.count {
    lessons.all()[number - 1]
  } else {
    composer.compose(seed, number - 1 - lessons.count)
  }

  App { seed, number, puzzle: chosen, crossing: Crossing.new(chosen.room) }
}

// Once the room is crossed, the walk is over.
pub fn App.play(edit self, move: Move) {
  claim @is_in_same_room(old self)
  claim @crossing.walk == old @crossing.walk + if (old @crossing).is_won() { [] } else { [move] }

  if @crossing.is_won() { return }
  @crossing.advance(move)
  @ripple_radius = 1
}

pub fn App.spread_ripples(edit self) {
  claim self == App { ..old self, ripple_radius: @ripple_radius }

  if @ripple_radius is some(radius) { @ripple_radius = Radius.of(radius + 1) }
}

pub fn App.undo(edit self) {
  claim @is_in_same_room(old self)
  claim @crossing.walk == (old @crossing.walk)[..max((old @crossing).turn() - 1, 0)]

  @crossing.undo()
  @ripple_radius = none
}

pub fn App.restart(edit self) {
  claim @is_in_same_room(old self) and @crossing.walk.is_empty()

  @crossing = Crossing.new(@puzzle.room)
}

pub fn App.next_room(edit self) {
  if @number < Int.max_value() { self = App.new(@seed, @number + 1) }
}

pub fn App.previous_room(edit self) {
  if @number > 1 { self = App.new(@seed, @number - 1) }
}

spec fn App.is_in_same_room(self, before: App) -> Bool {
  @seed == before.seed and @number == before.number and @puzzle == before.puzzle
}

// Undoing a move puts back the whole sitting, except that the ripples stop.
fn played_and_undone(take game: App, move: Move) -> App {
  require not game.crossing.is_won()
  claim result == App { ..old game, ripple_radius: none }

  game.play(move)
  game.undo()
  game
}

// So does undoing a restart.
fn restarted_and_undone(take game: App) -> App {
  require game.crossing.turn() > 0
  claim result == App { ..old game, ripple_radius: none }

  game.restart()
  game.undo()
  game
}

// A room is as it was left.
fn left_and_returned(take game: App) -> App {
  require game.number < Int.max_value()
  claim result.number == (old game).number and result.crossing == (old game).crossing

  game.next_room()
  game.previous_room()
  game
}
