// The state of a sitting, and what the player can do to it. It knows nothing about the screen.
import ./composer
import ./crossing { Crossing, is_decided_by_its_walk, is_not_won_early }
import ./hints
import ./lessons
import ./puzzle { Hint, Puzzle, its_own_walk_crosses }
import ./ripples { Radius }
import ./room { Move }

pub type RoomNumber = Int where it >= 1

// A walk that has been set aside. Only its moves are kept, since a whole Crossing is far larger.
data Draft { walk: List<Move>, shown_turn: Size }

// What undo needs to know of a change. A draft is frozen since every key copies the App.
type Change = added_move | replaced(Frozen<Draft>)

// A room, and what the player has done in it.
pub type Visit {
  pub readonly puzzle: Puzzle,
  // The whole walk, whichever turn is shown.
  pub readonly crossing: Crossing,
  pub readonly shown_turn: Size = 0,
  // The changes that haven't been undone, oldest first.
  changes: List<Change> = [],
}
  // The room that's being played is the one that was checked.
  claim @crossing.room == @puzzle.room
  claim @shown_turn <= @crossing.turn() and @crossing.stops_at_exit()

pub fn Visit.is_rewound(self) -> Bool { @shown_turn < @crossing.turn() }

// A walk that reaches the exit only counts on its last turn.
pub fn Visit.is_crossed(self) -> Bool { @crossing.is_won() and not @is_rewound() }

pub fn Visit.shown_moves(self) -> [Move] { @crossing.walk[..@shown_turn] }

// How things stood on the shown turn.
pub fn Visit.shown_crossing(self) -> Crossing {
  claim result.room == @puzzle.room and result.walk == @crossing.walk[..@shown_turn]

  Crossing.after_walk(@puzzle.room, @shown_moves())
}

pub fn Visit.hint(self) -> Hint? { hints.choose(@puzzle, @shown_crossing()) }

// Makes a change: the walk becomes these moves, as far as the exit, and the old one is set aside.
fn Visit.replace_walk(edit self, moves: [Move], shown_turn: Size) {
  // The moves before the one that leads to the shown turn stay, so that turn is never dropped.
  proved require shown_turn <= moves.size and shown_turn <= @crossing.turn()
  proved require every at in 0..shown_turn - 1 { moves[at] == @crossing.walk[at] }
  claim identical(@puzzle, old @puzzle) and @is_revised(old self, moves, shown_turn)

  revised = Crossing.until_exit(@puzzle.room, moves)
  proof is_not_won_early(revised, @crossing)
  @changes.push(:replaced(Frozen.of(Draft { walk: @crossing.walk, shown_turn: @shown_turn })))
  (@crossing, @shown_turn) = (revised, shown_turn)
}

pub type App {
  // This chooses the generated rooms, which follow the lessons.
  pub readonly seed: Int,
  pub readonly number: RoomNumber,
  pub readonly visit: Visit,
  // The other rooms that she has been in, as she left them.
  elsewhere: Map<RoomNumber, Frozen<Visit>> = Map(),
  // How far the latest turn's ripples have spread. It's none once they've died away.
  pub readonly ripple_radius: Radius? = none,
  pub readonly shows_hint: Bool = false,
  pub shows_help: Bool = false,
}

pub fn App.new(seed: Int, number: RoomNumber) -> App {
  claim result.seed == seed and result.number == number and result.visit.crossing.walk.is_empty()

  App { seed, number, visit: first_visit(seed, number) }
}

fn first_visit(seed: Int, number: RoomNumber) -> Visit {
  claim result.crossing.walk.is_empty()

  chosen = if number <= lessons.count {
    lessons.all()[number - 1]
  } else {
    composer.compose(seed, number - 1 - lessons.count)
  }

  Visit { puzzle: chosen, crossing: Crossing.new(chosen.room) }
}

// Adds a move to the walk, or if she's rewound puts it in place of the marked one. Once the room is
// crossed, the walk is over.
pub fn App.play(edit self, move: Move) {
  claim @is_in_same_room(old self)
  spec before = old @visit
  spec at = before.shown_turn
  claim match before.crossing.walk.get(at) {
    none if before.crossing.is_won() => @visit == before
    none => @visit.crossing.walk == before.crossing.walk + [move]
      and @visit.shown_turn == at + 1
      and @visit.changes == before.changes + [:added_move]
    some(marked) if marked == move => @visit.crossing == before.crossing
      and @visit.shown_turn == at + 1
      and @visit.changes == before.changes
    some(_) => @visit.is_revised(before, before.spliced(1, [move]), at + 1)
  }

  if @visit.is_crossed() { return }
  (walk, turn) = (@visit.crossing.walk[..], @visit.shown_turn)
  match walk.get(turn) {
    none => {
      @visit.crossing.advance(move)
      @visit.shown_turn += 1
      @visit.changes.push(:added_move)
    }
    some(marked) if marked == move => return @show_turn(turn + 1)
    some(_) => @visit.replace_walk(walk[..turn] + [move] + walk[turn + 1..], turn + 1)
  }

  @ripple_radius = 1
}

// Puts a rest before the marked move, if there is one.
pub fn App.insert_rest(edit self) {
  claim @is_in_same_room(old self)
  claim if (old @visit).is_rewound() {
    @visit.is_revised(old @visit, (old @visit).spliced(0, [:rest]), old @visit.shown_turn)
  } else {
    @visit == old @visit
  }

  if not @visit.is_rewound() { return }
  (walk, turn) = (@visit.crossing.walk[..], @visit.shown_turn)
  @visit.replace_walk(walk[..turn] + [Move.rest] + walk[turn..], turn)
  @ripple_radius = none
}

// Deletes the marked move, if there is one.
pub fn App.delete_move(edit self) {
  claim @is_in_same_room(old self)
  claim if (old @visit).is_rewound() {
    @visit.is_revised(old @visit, (old @visit).spliced(1, []), old @visit.shown_turn)
  } else {
    @visit == old @visit
  }

  if not @visit.is_rewound() { return }
  (walk, turn) = (@visit.crossing.walk[..], @visit.shown_turn)
  @visit.replace_walk(walk[..turn] + walk[turn + 1..], turn)
  @ripple_radius = none
}

// Does nothing if the walk has no such turn.
pub fn App.show_turn(edit self, turn: Int) {
  // Looking changes neither the walk nor what can be undone.
  claim @is_in_same_room(old self)
  claim @visit.crossing == old @visit.crossing and @visit.changes == old @visit.changes
  claim @visit.shown_turn
    == if 0 <= turn <= @visit.crossing.turn() { turn } else { old @visit.shown_turn }

  if 0 <= turn <= @visit.crossing.turn() and turn != @visit.shown_turn {
    (@visit.shown_turn, @ripple_radius) = (turn, none)
  }
}

pub fn App.spread_ripples(edit self) {
  claim self == App { ..old self, ripple_radius: @ripple_radius }

  if @ripple_radius is some(radius) { @ripple_radius = Radius.of(radius + 1) }
}

pub fn App.toggle_hints(edit self) {
  // Nothing else changes: not a walk, nor a shown turn, nor what can be undone.
  claim identical(self, App { ..old self, shows_hint: not old @shows_hint })

  @shows_hint = not @shows_hint
}

// Takes back the room's latest change, if there is one, whichever turn is shown.
pub fn App.undo(edit self) {
  claim @is_in_same_room(old self)
  claim @visit.changes == (old @visit.changes)[..max((old @visit.changes).size - 1, 0)]
  claim match (old @visit.changes).last() {
    none => @visit == old @visit
    some(:added_move) => not @visit.is_rewound()
      and @visit.crossing.walk
        == (old @visit.crossing.walk)[..max((old @visit.crossing).turn() - 1, 0)]
    some(:replaced(draft)) => @visit.shows(draft.walk, draft.shown_turn)
  }

  match @visit.changes.pop() {
    none => {}
    some(:added_move) => {
      @visit.crossing.undo()
      @visit.shown_turn = @visit.crossing.turn()
    }
    some(:replaced(draft)) => {
      restored = Crossing.until_exit(@visit.puzzle.room, draft.walk)
      if draft.shown_turn > restored.turn() { panic("a draft went on from the exit") }
      (@visit.crossing, @visit.shown_turn) = (restored, draft.shown_turn)
    }
  }

  @ripple_radius = none
}

pub fn App.restart(edit self) {
  claim @is_in_same_room(old self) and @visit.crossing.walk.is_empty()
  claim if (old @visit.crossing).turn() == 0 {
    identical(self, old self)
  } else {
    @visit.is_revised(old @visit, [], 0)
  }

  if @visit.crossing.turn() > 0 { @visit.replace_walk([], 0) }
}

pub fn App.next_room(edit self) {
  claim @number == min(old @number + 1, Int.max_value()) and @keeps_every_room(old self)

  if @number < Int.max_value() { @go_to(@number + 1) }
}

pub fn App.previous_room(edit self) {
  claim @number == max(old @number - 1, 1) and @keeps_every_room(old self)

  if @number > 1 { @go_to(@number - 1) }
}

fn App.go_to(edit self, number: RoomNumber) {
  require number != @number
  claim @number == number and @keeps_every_room(old self)

  next = @elsewhere.swap_remove(number)?.into_owned() else first_visit(@seed, number)
  @elsewhere[@number] = Frozen.of(replace(edit @visit, next))
  (@number, @ripple_radius, @shows_hint) = (number, none, false)
}

// The walk, with these moves in place of the `count` that follow the shown turn.
spec fn Visit.spliced(self, count: Int, moves: [Move]) -> [Move] {
  walk = @crossing.walk
  walk[..@shown_turn] + moves + walk[min(@shown_turn + count, walk.size)..]
}

// Whether the walk is these moves, less any after the exit, and that turn is shown.
spec fn Visit.shows(self, moves: [Move], shown_turn: Int) -> Bool {
  @crossing.walk.is_prefix_of(moves)
    and (@crossing.walk == moves or @crossing.is_won())
    and @shown_turn == shown_turn
}

// The same, and it came from `before` by one change, which holds the walk and the turn as they
// were.
spec fn Visit.is_revised(self, before: Visit, moves: [Move], shown_turn: Int) -> Bool {
  @shows(moves, shown_turn)
    and @changes.last() is some(:replaced(draft))
    and draft.walk == before.crossing.walk
    and draft.shown_turn == before.shown_turn
    and @changes[..@changes.size - 1] == before.changes
}

// Whether she's in the same room, and all the others are untouched.
spec fn App.is_in_same_room(self, before: App) -> Bool {
  @seed == before.seed
    and @number == before.number
    and identical(@visit.puzzle, before.visit.puzzle)
    and identical(@elsewhere, before.elsewhere)
}

// Whether each room that she had been in still has its walk, and all that can be undone in it.
spec fn App.keeps_every_room(self, before: App) -> Bool {
  @seed == before.seed and every number: RoomNumber {
    if before.visit_to(number) is some(kept) { @visit_to(number) == kept }
  }
}

spec fn App.visit_to(self, number: RoomNumber) -> Visit? {
  if number == @number { @visit } else { @elsewhere.get(number)?.value }
}

// Undoing a move puts back the whole sitting, except that the ripples stop. That goes for a new
// move and a replaced one, whichever turn she has gone to since.
fn played_and_undone(take game: App, move: Move, turn: Int) -> App {
  require not game.visit.is_crossed()
    and game.visit.crossing.walk.get(game.visit.shown_turn) != move
  claim result == App { ..old game, ripple_radius: none }

  spec before = game.visit.crossing
  game.play(move)
  game.show_turn(turn)
  game.undo()
  proof comes_back_whole(game.visit.crossing, before)
  game
}

// So does undoing an inserted rest, a deleted move or a restart.
fn inserted_and_undone(take game: App, turn: Int) -> App {
  require game.visit.is_rewound()
  claim result == App { ..old game, ripple_radius: none }

  spec before = game.visit.crossing
  game.insert_rest()
  game.show_turn(turn)
  game.undo()
  proof comes_back_whole(game.visit.crossing, before)
  game
}

fn deleted_and_undone(take game: App, turn: Int) -> App {
  require game.visit.is_rewound()
  claim result == App { ..old game, ripple_radius: none }

  spec before = game.visit.crossing
  game.delete_move()
  game.show_turn(turn)
  game.undo()
  proof comes_back_whole(game.visit.crossing, before)
  game
}

fn restarted_and_undone(take game: App) -> App {
  require game.visit.crossing.turn() > 0
  claim result == App { ..old game, ripple_radius: none }

  spec before = game.visit.crossing
  game.restart()
  game.undo()
  proof comes_back_whole(game.visit.crossing, before)
  game
}

// Playing a walk again as far as the exit drops none of it, and gives the same crossing.
proof fn comes_back_whole(restored: Crossing, before: Crossing) {
  require restored.room == before.room and before.stops_at_exit()
  require restored.walk.is_prefix_of(before.walk)
    and (restored.walk == before.walk or restored.is_won())
  claim restored == before

  is_not_won_early(restored, before)
  is_decided_by_its_walk(restored, before)
}

// A room is as it was left.
fn left_and_returned(take game: App) -> App {
  require game.number < Int.max_value()
  claim result.number == (old game).number and result.visit == (old game).visit

  game.next_room()
  game.previous_room()
  game
}

// However she came by a walk, typing its moves afresh gives just the same crossing.
fn typed_afresh(original: Visit, take game: App) -> App {
  require game.visit.puzzle == original.puzzle and game.visit.crossing.walk.is_empty()
  claim result.visit.crossing == original.crossing and not result.visit.is_rewound()

  for move in original.crossing.walk {
    invariant game.visit.puzzle == original.puzzle and not game.visit.is_rewound()

    proof is_not_won_early(game.visit.crossing, original.crossing)
    game.play(move)
  }

  proof is_decided_by_its_walk(game.visit.crossing, original.crossing)
  game
}

// Presses the one key that the hint names, so a rewind goes back just one turn.
fn App.follow_hint(edit self) {
  match @visit.hint() {
    some(:play(move)) => @play(move)
    some(:rewind(_)) => @show_turn(@visit.shown_turn - 1)
    none => {}
  }
}

// From any walk and any turn, the hints cross the room, though she reads one before every key. It
// takes no more keys than the shown turn, par, and the distance to the exit from the farthest spot.
fn led_by_hints(take game: App, farthest: Size) -> App {
  proved require hints.is_within(game.visit.puzzle, farthest)
  claim result.visit.is_crossed() and result.is_in_same_room(old game)

  most = game.visit.shown_turn + game.visit.puzzle.par() + farthest
  var now = game.visit.shown_crossing()
  proof hints.has_few_left(game.visit.puzzle, now, farthest)  // The count starts within `most`.
  for followed in 0..most {
    invariant now.room == game.visit.puzzle.room and now.walk == game.visit.shown_moves()
    invariant followed + hints.most_left(game.visit.puzzle, now, farthest) <= most

    if now.is_won() { break }
    proof is_decided_by_its_walk(now, game.visit.shown_crossing())
    proof ends_on_the_shown_turn(game.visit, now)
    now = hints.followed(game.visit.puzzle, now)
    game.follow_hint()
  }

  proof hints.has_few_left(game.visit.puzzle, now, farthest)
  proof ends_on_the_shown_turn(game.visit, now)
  game
}

// If she moves or rests as a hint says, the next hint isn't to rewind, and so no later one is.
fn led_onward(take game: App) -> App {
  require game.visit.hint() is some(:play(_))
  claim result.visit.hint() is not some(:rewind(_))

  now = game.visit.shown_crossing()
  proof ends_on_the_shown_turn(game.visit, now)
  next = hints.followed(game.visit.puzzle, now)
  game.follow_hint()
  proof is_decided_by_its_walk(next, game.visit.shown_crossing())
  game
}

// From turn 0, whatever walk she has, the hints cross the room on par or better.
fn led_from_the_start(take game: App) -> App {
  require game.visit.shown_turn == 0
  claim result.visit.is_crossed() and result.is_in_same_room(old game)
  claim result.visit.crossing.turn() <= result.visit.puzzle.par()

  var now = game.visit.shown_crossing()
  for turn in 0..game.visit.puzzle.par() {
    invariant now.room == game.visit.puzzle.room and now.walk == game.visit.shown_moves()
    invariant game.is_in_same_room(old game) and game.visit.shown_turn == turn
    invariant hints.will_make_par(game.visit.puzzle, now)

    if now.is_won() { break }
    proof is_decided_by_its_walk(now, game.visit.shown_crossing())
    proof ends_on_the_shown_turn(game.visit, now)
    now = hints.followed(game.visit.puzzle, now)
    game.follow_hint()
  }

  proof puzzle.has_a_way_out(game.visit.puzzle, now)
  proof its_own_walk_crosses(game.visit.puzzle, now)
  proof ends_on_the_shown_turn(game.visit, now)
  game
}

// Once every door is open, the hints reach the exit as soon as any other way on from the shown
// turn.
fn led_to_the_exit(take game: App, rival: Crossing) -> App {
  require game.visit.shown_crossing().are_all_doors_open()
  require rival.room == game.visit.puzzle.room and rival.is_won()
  proved require game.visit.shown_moves().is_prefix_of(rival.walk)
  claim result.visit.is_crossed() and result.visit.crossing.turn() <= rival.turn()

  var now = game.visit.shown_crossing()
  proof puzzle.no_way_is_shorter(game.visit.puzzle, now, rival)
  for turn in game.visit.shown_turn..rival.turn() {
    invariant now.room == game.visit.puzzle.room and now.walk == game.visit.shown_moves()
    invariant game.visit.shown_turn == turn and now.are_all_doors_open()
    invariant turn + game.visit.puzzle.distance_left(now) <= rival.turn()

    if now.is_won() { break }
    proof is_decided_by_its_walk(now, game.visit.shown_crossing())
    some(:play(step)) = game.visit.hint() else break
    proof ends_on_the_shown_turn(game.visit, now)
    game.play(step)
    now = now.after(step)
  }

  proof puzzle.has_a_way_out(game.visit.puzzle, now)
  proof ends_on_the_shown_turn(game.visit, now)
  game
}

// If she's at the exit on the shown turn, no moves follow it.
proof fn ends_on_the_shown_turn(visit: Visit, shown: Crossing) {
  require shown.room == visit.puzzle.room and shown.walk == visit.shown_moves()
  claim shown.is_won() == visit.is_crossed()

  is_not_won_early(shown, visit.crossing)
  if shown.walk == visit.crossing.walk { is_decided_by_its_walk(shown, visit.crossing) }
}
