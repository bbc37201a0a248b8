// The rules of the game: what one move does to the three figures and the doors.
part proofs/crossing

import ./room { Figure, Move, Note, Room, Spot }

// A move as one figure performed it. If a wall absorbed it, `to` is the same as `from`.
pub data Step { move: Move, from: Spot, to: Spot, note: Note? }

pub fn Step.was_absorbed(self) -> Bool { @move is not :rest and @to == @from }

// A room, and all that has happened in it. Turns are counted from 1.
pub type Crossing {
  pub readonly room: Room,
  // The player's moves, one for each turn.
  pub readonly walk: List<Move>,
  // The steps that each figure has taken, in the order of `Figure`.
  parts: [List<Step>; 3],
  // For each of the room's doors, the turn on which it opened.
  pub readonly opened_on: List<Size?>,
}
  // Each figure has performed the start of the walk, in order and at its own speed.
  claim performs(@parts[Int(Figure.lead)], @walk, @walk.size)
  claim performs(@parts[Int(Figure.half)], @walk, @walk.size / 2)
  claim performs(@parts[Int(Figure.quarter)], @walk, @walk.size / 4)
  claim @opened_on.size == @room.doors.size
  claim every opened in @opened_on { (opened else 0) <= @walk.size }

  // Every step on record obeyed the walls, and the doors as they were on its turn.
  claim obeys_room(@room, @opened_on, :lead, @parts[Int(Figure.lead)])
  claim obeys_room(@room, @opened_on, :half, @parts[Int(Figure.half)])
  claim obeys_room(@room, @opened_on, :quarter, @parts[Int(Figure.quarter)])

  // Each door opened on the first turn on which all its notes sounded, if there has been one.
  claim every door, opened in @opened_on {
    if opened is some(turn) { rings(@parts, turn, @room.doors[door].chord) }
  }

  claim every door, opened in @opened_on {
    every turn in 1..=@walk.size {
      if rings(@parts, turn, @room.doors[door].chord) { opened is some(first) and first <= turn }
    }
  }

spec fn performs(part: [Step], walk: [Move], count: Int) -> Bool {
  part.size == count and count <= walk.size and every i in 0..count { part[i].move == walk[i] }
}

// Whether the steps lead on from the figure's doorway, each as the room allowed on its turn.
spec fn obeys_room(hall: Room, opened_on: [Size?], figure: Figure, steps: [Step]) -> Bool {
  every at, step in steps {
    step.from == (if at == 0 { hall.doorway(figure) } else { steps[at - 1].to })
      and is_lawful(hall, opened_on, (at + 1) * pace(figure), step)
  }
}

spec fn is_lawful(hall: Room, opened_on: [Size?], turn: Int, step: Step) -> Bool {
  target = step.from.after(step.move)
  is_absorbed = hall.tile(target) is :wall or any door in 0..hall.doors.size {
    hall.doors[door].spot == target and not opened_before(opened_on, door, turn)
  }

  step.to == (if is_absorbed { step.from } else { target })
    and step.note == chime_between(hall, step.from, step.to)
}

// Whether the door was already open as that turn began.
pub spec fn opened_before(opened_on: [Size?], door: Int, turn: Int) -> Bool {
  0 <= door < opened_on.size and opened_on[door] is some(opened) and opened < turn
}

// Whether all of the chord's notes sounded on that turn.
spec fn rings(parts: [List<Step>; 3], turn: Int, chord: [Note]) -> Bool {
  every note in chord {
    note_of(parts[0], turn) == note
      or (turn % 2 == 0 and note_of(parts[1], turn / 2) == note)
      or (turn % 4 == 0 and note_of(parts[2], turn / 4) == note)
  }
}

// The note that a step sounded, counting the steps from 1.
spec fn note_of(steps: [Step], number: Int) -> Note? {
  if 1 <= number <= steps.size { steps[number - 1].note } else { none }
}

pub fn Crossing.new(take hall: Room) -> Crossing {
  claim result.room == old hall
  claim result.walk.is_empty() and result.opened_on.all(turn => turn is none)

  opened_on = List<Size?>.filled(hall.doors.size, none)
  Crossing { room: hall, walk: [], parts: [[], [], []], opened_on }
}

pub fn Crossing.after_walk(take hall: Room, walk: [Move]) -> Crossing {
  claim result.room == old hall and result.walk == walk

  var crossing = Crossing.new(hall)
  for move in walk { crossing.advance(move) }
  crossing
}

// The same, but any moves that are left once she reaches the exit are dropped.
pub fn Crossing.until_exit(take hall: Room, moves: [Move]) -> Crossing {
  claim result.room == old hall and result.walk.is_prefix_of(moves)
  claim result.stops_at_exit() and (result.walk == moves or result.is_won())

  var crossing = Crossing.new(hall)
  for move in moves {
    if crossing.is_won() { break }
    crossing.advance(move)
  }

  crossing
}

// The latest turn that was played, or 0 before the first.
pub fn Crossing.turn(self) -> Size { @walk.size }

pub fn Crossing.part(self, figure: Figure) -> [Step] { @parts[Int(figure)] }

pub fn Crossing.spot(self, figure: Figure) -> Spot {
  @part(figure).last()?.to else @room.doorway(figure)
}

// Where the player stood at the end of that turn, which has been played.
pub spec fn Crossing.lead_spot_after(self, turn: Int) -> Spot {
  @part(:lead).get(turn - 1)?.to else @room.doorway(:lead)
}

// Returns none if the figure sat that turn out, or the turn hasn't been played.
pub fn Crossing.step_on(self, turn: Size, figure: Figure) -> Step? {
  if turn % figure.period != 0 { return none }
  @part(figure).get(turn / figure.period - 1)
}

pub fn Crossing.is_open(self, door: Size) -> Bool { @opened_on[door] is not none }

pub fn Crossing.are_all_doors_open(self) -> Bool { @opened_on.all(turn => turn is not none) }

pub fn Crossing.is_blocked(self, spot: Spot) -> Bool {
  @room.tile(spot) is :wall
    or any door in 0..@room.doors.size { @room.doors[door].spot == spot and not @is_open(door) }
}

// The same, with the doors as they were when that turn began.
pub fn Crossing.is_blocked_on(self, turn: Size, spot: Spot) -> Bool {
  @room.tile(spot) is :wall or any door in 0..@room.doors.size {
    @room.doors[door].spot == spot and not (@opened_on[door] is some(opened) and opened < turn)
  }
}

pub fn Crossing.is_won(self) -> Bool { @room.tile(@spot(:lead)) is :exit }

// Whether she has made no move from the exit.
pub spec fn Crossing.stops_at_exit(self) -> Bool {
  every step in @part(:lead) { @room.tile(step.from) is not :exit }
}

// Plays one turn, in which the player makes `move`.
pub fn Crossing.advance(edit self, move: Move) {
  claim @walk == old @walk + [move] and @room == old @room
  claim every figure: Figure { @spot(figure) == landing(old self, move, figure) }

  // A door opens exactly when figures step onto all of its notes in this one turn.
  claim every door in 0..@room.doors.size {
    @is_open(door)
      == ((old self).is_open(door) or every note in @room.doors[door].chord {
        any figure: Figure {
          @spot(figure) != (old self).spot(figure) and @room.tile(@spot(figure)) == :chime(note)
        }
      })
  }

  // Nobody jumps, or gets into a wall or a door that was shut.
  claim every figure: Figure {
    is_fair_step(old self, (old self).spot(figure), @spot(figure))
  }

  // The step on record for this turn is what happened, and no other turn's has changed.
  claim every figure: Figure {
    is_true_report(old self, move, figure, @step_on(@walk.size, figure))
  }

  claim every turn: Size {
    every figure: Figure {
      turn == @walk.size or @step_on(turn, figure) == (old self).step_on(turn, figure)
    }
  }

  claim if (old self).stops_at_exit() and not (old self).is_won() { @stops_at_exit() }

  // What has already happened stays on record, which is what lets it be undone.
  claim every figure in 0..3 {
    @parts[figure][..(old @parts)[figure].size] == (old @parts)[figure]
  }

  claim every door, opened in old @opened_on {
    @opened_on[door] == opened or (opened is none and @opened_on[door] == @walk.size)
  }

  steps = [@next_step(:lead, move), @next_step(:half, move), @next_step(:quarter, move)]
  @walk.push(move)
  if steps[0] is some(step) { @parts[0].push(step) }
  if steps[1] is some(step) { @parts[1].push(step) }
  if steps[2] is some(step) { @parts[2].push(step) }

  for index, door in @room.doors {
    is_sounded = door.chord.all(note => steps.any(step => step?.note == note))
    if is_sounded and @opened_on[index] is none { @opened_on[index] = @walk.size }
  }
}

// How things would stand if the player made that move.
pub fn Crossing.after(self, move: Move) -> Crossing {
  claim result.room == @room and result.walk == @walk + [move]
  claim if not @is_blocked(@spot(:lead).after(move)) {
    result.spot(:lead) == @spot(:lead).after(move)
  }

  claim every door in 0..@room.doors.size { result.is_open(door) == @is_open_after(move, door) }

  var next = copy self
  next.advance(move)
  next
}

// Whether the door is open already, or figures would step onto all its notes if she made that move.
pub spec fn Crossing.is_open_after(self, move: Move, door: Int) -> Bool {
  opaque
  0 <= door < @room.doors.size
    and (@is_open(door) or every note in @room.doors[door].chord {
      any figure: Figure { steps_onto(self, move, figure, note) }
    })
}

// Takes back the latest turn, if there is one.
pub fn Crossing.undo(edit self) {
  claim @room == old @room and @walk == (old @walk)[..max((old @walk).size - 1, 0)]
  claim if (old self).stops_at_exit() { @stops_at_exit() }

  turn = @turn()
  if turn == 0 { return }

  @opened_on = @opened_on.map(opened => if opened == turn { none } else { opened })
  @walk.truncate(turn - 1)
  @parts[0].truncate(turn - 1)
  @parts[1].truncate((turn - 1) / 2)
  @parts[2].truncate((turn - 1) / 4)
}

// However a crossing came about, the same moves in the same room give just the same one.
pub proof fn is_decided_by_its_walk(one: Crossing, other: Crossing) {
  require one.room == other.room and one.walk == other.walk
  claim one == other

  agree_through(one, other, one.turn())
}

// A walk that stops at the exit hasn't reached it on any earlier turn.
pub proof fn is_not_won_early(start: Crossing, whole: Crossing) {
  require start.room == whole.room and whole.stops_at_exit()
  claim if start.walk.is_prefix_of(whole.walk) and start.is_won() { start.walk == whole.walk }

  if start.walk.is_prefix_of(whole.walk) and start.turn() < whole.turn() {
    agree_through(start, whole, start.turn())
    prove whole.part(:lead)[start.turn()].from == start.spot(:lead)
  }
}

// Later moves don't change the steps that she has already taken.
pub proof fn takes_the_same_steps(start: Crossing, whole: Crossing) {
  require start.room == whole.room and start.walk.is_prefix_of(whole.walk)
  claim start.part(:lead).is_prefix_of(whole.part(:lead))

  agree_through(start, whole, start.turn())
}

// What the figure will do on the coming turn, if the player makes `move`.
fn Crossing.next_step(self, figure: Figure, move: Move) -> Step? {
  claim (result?.to else @spot(figure)) == landing(self, move, figure)
  claim is_true_report(self, move, figure, result)

  if (@turn() + 1) % figure.period != 0 { return none }

  // Only the lead has performed the whole walk so far, and so takes the new move.
  due = @walk.get(@part(figure).size) else move
  from = @spot(figure)
  to = from.after(due)
  if due is :rest or @is_blocked(to) { return Step { move: due, from, to: from, note: none } }
  Step { move: due, from, to, note: if @room.tile(to) is :chime(note) { note } else { none } }
}

// The spec's speeds, which are stated apart from the `period` that the code uses.
pub spec fn pace(figure: Figure) -> Int {
  match figure {
    :lead => 1
    :half => 2
    :quarter => 4
  }
}

// The move that the spec gives a figure once the player has made `move`, if it's that figure's
// turn.
spec fn due_move(before: Crossing, move: Move, figure: Figure) -> Move? {
  walk = before.walk + [move]
  if walk.size % pace(figure) != 0 { none } else { walk[walk.size / pace(figure) - 1] }
}

// Where the spec puts a figure once the player has made `move`.
spec fn landing(before: Crossing, move: Move, figure: Figure) -> Spot {
  from = before.spot(figure)
  due = due_move(before, move, figure) else return from
  to = from.after(due)
  if is_solid(before, to) { from } else { to }
}

// Whether `report` says just what the figure does once the player has made `move`.
spec fn is_true_report(before: Crossing, move: Move, figure: Figure, report: Step?) -> Bool {
  due = due_move(before, move, figure) else return report is none
  (from, to) = (before.spot(figure), landing(before, move, figure))
  report is some(step)
    and step.move == due
    and step.from == from
    and step.to == to
    and step.note == chime_between(before.room, from, to)
    and step.was_absorbed() == (due is not :rest and is_solid(before, from.after(due)))
}

// Whether the figure steps onto that note once the player has made `move`.
spec fn steps_onto(before: Crossing, move: Move, figure: Figure, note: Note) -> Bool {
  due = due_move(before, move, figure) else return false
  (rows, from) = (before.room.rows, before.spot(figure))
  (x, y) = (from.x + due.dx, from.y + due.dy)
  due is not :rest
    and 0 <= y < rows.size
    and 0 <= x < rows[y].size
    and rows[y][x] == :chime(note)
    and not is_solid(before, Spot { x, y })
}

// A tile only chimes as a figure steps onto it.
spec fn chime_between(hall: Room, from: Spot, to: Spot) -> Note? {
  if to != from and hall.tile(to) is :chime(note) { note } else { none }
}

spec fn is_fair_step(before: Crossing, from: Spot, to: Spot) -> Bool {
  to == from or ((to.x - from.x).abs() + (to.y - from.y).abs() == 1 and not is_solid(before, to))
}

spec fn is_solid(crossing: Crossing, spot: Spot) -> Bool {
  crossing.room.tile(spot) is :wall or any door in 0..crossing.room.doors.size {
    crossing.room.doors[door].spot == spot and crossing.opened_on.get(door) == some(none)
  }
}
