// Looks ahead at what the echoes are going to do with the moves that they still owe.
part proofs/forecast, proofs/reach

import ./crossing { Crossing, Step, opened_before, pace }
import ./room { Figure, Move, Note, Spot }

// The forecast comes from playing the real rules with the player at rest. The only thing that she
// can do to change it is to open a door that would have absorbed one of those moves.
pub type Forecast {
  pub readonly now: Crossing,
  // The same crossing, once the slowest echo has performed every move that's been made so far.
  pub readonly later: Crossing,
}
  claim @later.room == @now.room and @later.walk.size == 4 * @now.walk.size
  claim every at, move in @later.walk { move == (@now.walk.get(at) else :rest) }
  claim @now.part(:lead).is_prefix_of(@later.part(:lead))

// A chord that the player can complete, by stepping onto `note` on that turn.
pub data Cue { turn: Size, note: Note }

pub fn Forecast.new(now: Crossing) -> Forecast {
  claim result.now == now

  var later = copy now
  for _ in now.turn()..now.turn() * Figure.quarter.period { later.advance(:rest) }
  Forecast { now, later }
}

// The steps that the figure has yet to take, soonest first.
pub fn Forecast.pending(self, figure: Figure) -> [Step] {
  claim result.size == @now.turn() - @now.turn() / pace(figure)
  claim every at, step in result {
    @step_on((@now.turn() / pace(figure) + at + 1) * pace(figure), figure) == step
  }

  @later.part(figure)[@now.part(figure).size..@now.turn()]
}

// The figure's step on a past or a coming turn. It's none if the player hasn't made that move yet.
pub fn Forecast.step_on(self, turn: Size, figure: Figure) -> Step? {
  // Every move that's been made is shown, on the turn on which the figure performs it.
  claim result?.move
    == if turn % pace(figure) == 0 { @now.walk.get(turn / pace(figure) - 1) } else { none }

  if turn > @now.turn() * figure.period { none } else { @later.step_on(turn, figure) }
}

// Whether the figure's step on that turn is still to come, and a shut door would absorb it.
pub fn Forecast.hangs_on_a_door(self, turn: Size, figure: Figure) -> Bool {
  turn > @now.turn()
    and @step_on(turn, figure) is some(step)
    and step.was_absorbed()
    and @now.room.tile(step.from.after(step.move)) is not :wall
}

// Lists the cues up to `last_turn`, soonest first. It leaves out a note that she can't reach in
// time.
pub fn Forecast.cues(self, last_turn: Size) -> List<Cue> {
  claim every cue in result {
    @now.turn() < cue.turn <= last_turn and @completes_a_chord(cue)
  }

  // She's never sent after a note that she can't get to.
  claim every cue in result { @is_within_reach(cue) }

  // She can only step onto one note at a time, so no turn has two cues.
  claim every at in 1..result.size { result[at - 1].turn < result[at].turn }

  var cues = List<Cue>()
  for turn in @now.turn() + 1..=last_turn {
    if @note_to_cue(turn) is some(note) { cues.push(Cue { turn, note }) }
  }

  cues
}

// If several doors each lack one note on that turn, it's the note of the first that she'll come to.
fn Forecast.note_to_cue(self, turn: Size) -> Note? {
  require turn > @now.turn()
  claim if result is some(note) {
    @completes_a_chord(Cue { turn, note }) and @is_within_reach(Cue { turn, note })
  }

  sounded = Figure.all.filter_map(figure => @step_on(turn, figure)?.note)
  for index, door in @now.room.doors {
    if @later.opened_on[index] is some(opened) and opened <= turn { continue }
    [missing] = door.chord.filter(note => not sounded.has(note)) else continue
    if door.chord.size > 1 and @can_reach(Cue { turn, note: missing }) { return missing }
  }

  none
}

// Follows every walk that she could take, a turn at a time, since a door may open on the way.
fn Forecast.can_reach(self, cue: Cue) -> Bool {
  require cue.turn > @now.turn()
  claim result == @is_within_reach(cue)

  // She can rest, so a spot that's within reach stays so.
  var spots = Set.of([@now.spot(:lead)])
  proof starts_where_she_stands(self, spots)
  for turn in @now.turn() + 1..cue.turn {
    // These are just the spots that she can be on as the turn begins.
    invariant @are_all_within_reach(spots, turn - 1)

    landings = @steps_from(spots, turn)
    spec before = spots
    spots.extend(landings)
    proof spreads_by_a_step(self, before, landings, spots, turn)
  }

  landings = @steps_from(spots, cue.turn)
  proof lands(self, spots, landings, cue.turn)
  landings.any(spot => @now.room.tile(spot) == :chime(cue.note))
}

// The spots that she can step onto on that turn, if she begins it on one of these.
fn Forecast.steps_from(self, spots: Set<Spot>, turn: Size) -> List<Spot> {
  claim @are_one_step_on(spots, result, turn)

  var landings = List<Spot>()
  for from in spots {
    invariant every to: Spot {
      landings.has(to) == any done in spots { not _rest.has(done) and @is_step(done, to, turn) }
    }

    neighbors = [from.after(:up), from.after(:down), from.after(:left), from.after(:right)]
    open = neighbors.filter(to => not @later.is_blocked_on(turn, to))
    prove every to: Spot { open.has(to) == @is_step(from, to, turn) }
    landings.extend(open)
  }

  landings
}

// Whether the cue's note is all that some door lacks on the cue's turn.
spec fn Forecast.completes_a_chord(self, cue: Cue) -> Bool {
  any door in 0..@now.room.doors.size { @lacks_only(door, cue.turn, cue.note) }
}

// Whether the door is expected to stay shut through that turn, for want of just this note.
spec fn Forecast.lacks_only(self, door: Size, turn: Size, missing: Note) -> Bool {
  door < @now.room.doors.size
    and not opened_before(@later.opened_on, door, turn + 1)
    and @now.room.doors[door].chord.has(missing)
    and every note in @now.room.doors[door].chord {
      note == missing or any figure: Figure { @step_on(turn, figure)?.note == note }
    }
}

// Some moves that the player could make from here.
spec data Way { moves: List<Move> }

spec fn Forecast.is_within_reach(self, cue: Cue) -> Bool {
  any way: Way { @leads_to(way.moves, cue) }
}

// Whether the last of these moves is made on the cue's turn, and steps onto its note.
spec fn Forecast.leads_to(self, moves: [Move], cue: Cue) -> Bool {
  moves.size > 0
    and @now.turn() + moves.size == cue.turn
    and @spot_after(moves) != @spot_after(moves[..moves.size - 1])
    and @now.room.tile(@spot_after(moves)) == :chime(cue.note)
}

// Where these moves take the player, if each door opens just when it's expected to.
spec fn Forecast.spot_after(self, moves: [Move]) -> Spot {
  last = moves.last() else return @now.spot(:lead)
  from = @spot_after(moves[..moves.size - 1])
  (x, y) = (from.x + last.dx, from.y + last.dy)
  if @is_passable(x, y, @now.turn() + moves.size) { Spot { x, y } } else { from }
}

spec fn Forecast.is_passable(self, x: Int, y: Int, turn: Int) -> Bool {
  rows = @now.room.rows
  0 <= y < rows.size
    and 0 <= x < rows[y].size
    and rows[y][x] is not :wall
    and every at, door in @now.room.doors {
      door.spot != Spot { x, y } or opened_before(@later.opened_on, at, turn)
    }
}

// Whether `actual` is the same crossing as the one that was forecast, at that turn or a later one.
spec fn Forecast.is_continued_by(self, actual: Crossing) -> Bool {
  actual.room == @now.room and @now.walk.is_prefix_of(actual.walk)
}

// Whether each door that opened before `turn` did so when the forecast said that it would.
spec fn Forecast.foresaw_doors(self, actual: Crossing, turn: Int) -> Bool {
  every door, opened in actual.opened_on {
    if opened_before(actual.opened_on, door, turn) { @later.opened_on.get(door) == some(opened) }
  }
}

// Whatever the player does, the forecast comes true until a door opens that it didn't foresee.
pub proof fn comes_true(ahead: Forecast, actual: Crossing, turn: Size) {
  require ahead.is_continued_by(actual) and turn <= actual.turn()
  require ahead.foresaw_doors(actual, turn)

  // Each step that it shows is taken.
  claim every figure: Figure {
    if ahead.step_on(turn, figure) is some(step) { actual.step_on(turn, figure) == step }
  }

  // Each door that it expects does open.
  claim every door, opened in ahead.later.opened_on {
    if opened == turn { actual.opened_on[door] == turn }
  }

  // Any other door that opens needed a note from a move that the player had yet to make.
  claim every door, opened in actual.opened_on {
    if opened == turn and ahead.later.opened_on[door] != turn {
      any figure: Figure {
        turn > ahead.now.turn() * pace(figure)
          and actual.step_on(turn, figure)?.note is some(note)
          and actual.room.doors[door].chord.has(note)
      }
    }
  }

  agrees_through(ahead, actual, turn)
}

// A way that leads to a cue in the forecast does so by the real rules, unless a door opens that the
// forecast didn't foresee.
pub proof fn a_way_reaches_its_cue(ahead: Forecast, moves: [Move], cue: Cue, actual: Crossing) {
  require ahead.leads_to(moves, cue) and ahead.now.room.tile(ahead.now.spot(:lead)) is not :wall
  require actual.room == ahead.now.room and actual.walk == ahead.now.walk + moves
  require ahead.foresaw_doors(actual, cue.turn)
  claim actual.step_on(cue.turn, :lead)?.note == cue.note

  follows_the_way(ahead, moves, actual, moves.size - 1)
  follows_the_way(ahead, moves, actual, moves.size)
}

// If the player steps onto a cued note on the cued turn, then a door opens on that turn.
pub proof fn a_cue_opens_a_door(ahead: Forecast, last_turn: Size, cue: Cue, actual: Crossing) {
  require ahead.cues(last_turn).has(cue)
  require ahead.is_continued_by(actual) and ahead.foresaw_doors(actual, cue.turn)
  require actual.step_on(cue.turn, :lead)?.note == cue.note
  claim actual.opened_on.has(cue.turn)

  comes_true(ahead, actual, cue.turn)
  prove every door in 0..actual.opened_on.size {
    if ahead.lacks_only(door, cue.turn, cue.note) { actual.opened_on[door] == cue.turn }
  }
}
