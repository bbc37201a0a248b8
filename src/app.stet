// The state of a sitting, and what the player can do to it. It knows nothing about the screen.
part proofs/following_hints, proofs/undo

import ./composer
import ./crossing { Crossing, is_decided_by_its_walk, is_not_won_early }
import ./hints { Hint }
import ./lessons
import ./puzzle { Puzzle, its_own_walk_crosses }
import ./ripples { Radius }
import ./room { Move }

pub type RoomNumber = Int where it >= 1

// A walk that has been set aside. Only its moves are kept, since a whole Crossing is far larger.
data Draft { walk: List<Move>, shown_turn: Size }

// What undo needs to know of a change. A draft is frozen since every key copies the App.
type Change = added_move | replaced(Frozen<Draft>)

// A room, and what the player has done in it.
pub type Visit {
  pub readonly puzzle: Puzzle,
  // The whole walk, whichever turn is shown.
  pub readonly crossing: Crossing,
  pub readonly shown_turn: Size = 0,
  // The changes that haven't been undone, oldest first.
  changes: List<Change> = [],
}
  // The room that's being played is the one that was checked.
  claim @crossing.room == @puzzle.room
  claim @shown_turn <= @crossing.turn() and @crossing.stops_at_exit()

pub fn Visit.is_rewound(self) -> Bool { @shown_turn < @crossing.turn() }

// A walk that reaches the exit only counts on its last turn.
pub fn Visit.is_crossed(self) -> Bool { @crossing.is_won() and not @is_rewound() }

pub fn Visit.shown_moves(self) -> [Move] { @crossing.walk[..@shown_turn] }

// How things stood on the shown turn.
pub fn Visit.shown_crossing(self) -> Crossing {
  claim result.room == @puzzle.room and result.walk == @crossing.walk[..@shown_turn]

  Crossing.after_walk(@puzzle.room, @shown_moves())
}

pub fn Visit.hint(self) -> Hint? { hints.choose(@puzzle, @shown_crossing()) }

// Makes a change: the walk becomes these moves, as far as the exit, and the old one is set aside.
fn Visit.replace_walk(edit self, moves: [Move], shown_turn: Size) {
  // The moves before the one that leads to the shown turn stay, so that turn is never dropped.
  proved require shown_turn <= moves.size and shown_turn <= @crossing.turn()
  proved require every at in 0..shown_turn - 1 { moves[at] == @crossing.walk[at] }
  claim identical(@puzzle, old @puzzle) and @is_revised(old self, moves, shown_turn)

  revised = Crossing.until_exit(@puzzle.room, moves)
  proof is_not_won_early(revised, @crossing)
  @changes.push(:replaced(Frozen.of(Draft { walk: @crossing.walk, shown_turn: @shown_turn })))
  (@crossing, @shown_turn) = (revised, shown_turn)
}

pub type App {
  // This chooses the generated rooms, which follow the lessons.
  pub readonly seed: Int,
  pub readonly number: RoomNumber,
  pub readonly visit: Visit,
  // The other rooms that she has been in, as she left them.
  elsewhere: Map<RoomNumber, Frozen<Visit>> = Map(),
  // How far the latest turn's ripples have spread. It's none once they've died away.
  pub readonly ripple_radius: Radius? = none,
  pub readonly shows_hint: Bool = false,
  pub shows_help: Bool = false,
}

pub fn App.new(seed: Int, number: RoomNumber) -> App {
  claim result.seed == seed and result.number == number and result.visit.crossing.walk.is_empty()

  App { seed, number, visit: first_visit(seed, number) }
}

fn first_visit(seed: Int, number: RoomNumber) -> Visit {
  claim result.crossing.walk.is_empty()

  chosen = if number <= lessons.count {
    lessons.all()[number - 1]
  } else {
    composer.compose(seed, number - 1 - lessons.count)
  }

  Visit { puzzle: chosen, crossing: Crossing.new(chosen.room) }
}

// Adds a move to the walk, or if she's rewound puts it in place of the marked one. Once the room is
// crossed, the walk is over.
pub fn App.play(edit self, move: Move) {
  claim @is_in_same_room(old self)
  spec before = old @visit
  spec at = before.shown_turn
  claim match before.crossing.walk.get(at) {
    none if before.crossing.is_won() => @visit == before
    none => @visit.crossing.walk == before.crossing.walk + [move]
      and @visit.shown_turn == at + 1
      and @visit.changes == before.changes + [:added_move]
    some(marked) if marked == move => @visit.crossing == before.crossing
      and @visit.shown_turn == at + 1
      and @visit.changes == before.changes
    some(_) => @visit.is_revised(before, before.spliced(1, [move]), at + 1)
  }

  if @visit.is_crossed() { return }
  (walk, turn) = (@visit.crossing.walk[..], @visit.shown_turn)
  match walk.get(turn) {
    none => {
      @visit.crossing.advance(move)
      @visit.shown_turn += 1
      @visit.changes.push(:added_move)
    }
    some(marked) if marked == move => return @show_turn(turn + 1)
    some(_) => @visit.replace_walk(walk[..turn] + [move] + walk[turn + 1..], turn + 1)
  }

  @ripple_radius = 1
}

// Puts a rest before the marked move, if there is one.
pub fn App.insert_rest(edit self) {
  claim @is_in_same_room(old self)
  claim if (old @visit).is_rewound() {
    @visit.is_revised(old @visit, (old @visit).spliced(0, [:rest]), old @visit.shown_turn)
  } else {
    @visit == old @visit
  }

  if not @visit.is_rewound() { return }
  (walk, turn) = (@visit.crossing.walk[..], @visit.shown_turn)
  @visit.replace_walk(walk[..turn] + [Move.rest] + walk[turn..], turn)
  @ripple_radius = none
}

// Deletes the marked move, if there is one.
pub fn App.delete_move(edit self) {
  claim @is_in_same_room(old self)
  claim if (old @visit).is_rewound() {
    @visit.is_revised(old @visit, (old @visit).spliced(1, []), old @visit.shown_turn)
  } else {
    @visit == old @visit
  }

  if not @visit.is_rewound() { return }
  (walk, turn) = (@visit.crossing.walk[..], @visit.shown_turn)
  @visit.replace_walk(walk[..turn] + walk[turn + 1..], turn)
  @ripple_radius = none
}

// Does nothing if the walk has no such turn.
pub fn App.show_turn(edit self, turn: Int) {
  // Looking changes neither the walk nor what can be undone.
  claim @is_in_same_room(old self)
  claim @visit.crossing == old @visit.crossing and @visit.changes == old @visit.changes
  claim @visit.shown_turn
    == if 0 <= turn <= @visit.crossing.turn() { turn } else { old @visit.shown_turn }

  if 0 <= turn <= @visit.crossing.turn() and turn != @visit.shown_turn {
    (@visit.shown_turn, @ripple_radius) = (turn, none)
  }
}

pub fn App.spread_ripples(edit self) {
  claim self == App { ..old self, ripple_radius: @ripple_radius }

  if @ripple_radius is some(radius) { @ripple_radius = Radius.of(radius + 1) }
}

pub fn App.toggle_hints(edit self) {
  // Nothing else changes: not a walk, nor a shown turn, nor what can be undone.
  claim identical(self, App { ..old self, shows_hint: not old @shows_hint })

  @shows_hint = not @shows_hint
}

// Takes back the room's latest change, if there is one, whichever turn is shown.
pub fn App.undo(edit self) {
  claim @is_in_same_room(old self)
  claim @visit.changes == (old @visit.changes)[..max((old @visit.changes).size - 1, 0)]
  claim match (old @visit.changes).last() {
    none => @visit == old @visit
    some(:added_move) => not @visit.is_rewound()
      and @visit.crossing.walk
        == (old @visit.crossing.walk)[..max((old @visit.crossing).turn() - 1, 0)]
    some(:replaced(draft)) => @visit.shows(draft.walk, draft.shown_turn)
  }

  match @visit.changes.pop() {
    none => {}
    some(:added_move) => {
      @visit.crossing.undo()
      @visit.shown_turn = @visit.crossing.turn()
    }
    some(:replaced(draft)) => {
      restored = Crossing.until_exit(@visit.puzzle.room, draft.walk)
      if draft.shown_turn > restored.turn() { panic("a draft went on from the exit") }
      (@visit.crossing, @visit.shown_turn) = (restored, draft.shown_turn)
    }
  }

  @ripple_radius = none
}

pub fn App.restart(edit self) {
  claim @is_in_same_room(old self) and @visit.crossing.walk.is_empty()
  claim if (old @visit.crossing).turn() == 0 {
    identical(self, old self)
  } else {
    @visit.is_revised(old @visit, [], 0)
  }

  if @visit.crossing.turn() > 0 { @visit.replace_walk([], 0) }
}

pub fn App.next_room(edit self) {
  claim @number == min(old @number + 1, Int.max_value()) and @keeps_every_room(old self)

  if @number < Int.max_value() { @go_to(@number + 1) }
}

pub fn App.previous_room(edit self) {
  claim @number == max(old @number - 1, 1) and @keeps_every_room(old self)

  if @number > 1 { @go_to(@number - 1) }
}

fn App.go_to(edit self, number: RoomNumber) {
  require number != @number
  claim @number == number and @keeps_every_room(old self)

  next = @elsewhere.swap_remove(number)?.into_owned() else first_visit(@seed, number)
  @elsewhere[@number] = Frozen.of(replace(edit @visit, next))
  (@number, @ripple_radius, @shows_hint) = (number, none, false)
}

// The walk, with these moves in place of the `count` that follow the shown turn.
spec fn Visit.spliced(self, count: Int, moves: [Move]) -> [Move] {
  walk = @crossing.walk
  walk[..@shown_turn] + moves + walk[min(@shown_turn + count, walk.size)..]
}

// Whether the walk is these moves, less any after the exit, and that turn is shown.
spec fn Visit.shows(self, moves: [Move], shown_turn: Int) -> Bool {
  @crossing.walk.is_prefix_of(moves)
    and (@crossing.walk == moves or @crossing.is_won())
    and @shown_turn == shown_turn
}

// The same, and it came from `before` by one change, which holds the walk and the turn as they
// were.
spec fn Visit.is_revised(self, before: Visit, moves: [Move], shown_turn: Int) -> Bool {
  @shows(moves, shown_turn)
    and @changes.last() is some(:replaced(draft))
    and draft.walk == before.crossing.walk
    and draft.shown_turn == before.shown_turn
    and @changes[..@changes.size - 1] == before.changes
}

// Whether she's in the same room, and all the others are untouched.
spec fn App.is_in_same_room(self, before: App) -> Bool {
  @seed == before.seed
    and @number == before.number
    and identical(@visit.puzzle, before.visit.puzzle)
    and identical(@elsewhere, before.elsewhere)
}

// Whether each room that she had been in still has its walk, and all that can be undone in it.
spec fn App.keeps_every_room(self, before: App) -> Bool {
  @seed == before.seed and every number: RoomNumber {
    if before.visit_to(number) is some(kept) { @visit_to(number) == kept }
  }
}

spec fn App.visit_to(self, number: RoomNumber) -> Visit? {
  if number == @number { @visit } else { @elsewhere.get(number)?.value }
}
