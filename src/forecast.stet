// Looks ahead at what the echoes are going to do with the moves that they still owe.
import ./crossing { Crossing, Step }
import ./room { Door, Figure, Note }

// The forecast comes from playing the real rules with the player at rest. The only thing that she
// can do to change it is to open a door that would have absorbed one of those moves.
pub type Forecast {
  pub readonly now: Crossing,
  // The same crossing, once the slowest echo has performed every move that's been made so far.
  pub readonly later: Crossing,
}

// A chord that the player can complete, by stepping onto `note` on that turn.
pub data Cue { turn: Size, note: Note }

pub fn Forecast.new(now: Crossing) -> Forecast {
  var later = copy now
  for _ in now.turn()..now.turn() * Figure.quarter.period { later.advance(:rest) }
  Forecast { now, later }
}

// The steps that the figure has yet to take, soonest first.
pub fn Forecast.pending(self, figure: Figure) -> [Step] {
  @later.part(figure)[@now.part(figure).size..@now.turn()]
}

// The figure's step on a past or a coming turn. It's none if the player hasn't made that move yet.
pub fn Forecast.step_on(self, turn: Size, figure: Figure) -> Step? {
  if turn > @now.turn() * figure.period { none } else { @later.step_on(turn, figure) }
}

// Lists the cues up to `last_turn`, soonest first. It leaves out a note that's too far away to
// reach in time.
pub fn Forecast.cues(self, last_turn: Size) -> List<Cue> {
  var cues = List<Cue>()
  for turn in @now.turn() + 1..=last_turn {
    sounded = Figure.all.filter_map(figure => @step_on(turn, figure)?.note)
    for index, door in @now.room.doors {
      if @later.opened_on[index] is some(opened) and opened <= turn { continue }
      [missing] = door.chord.filter(note => not sounded.has(note)) else continue
      if door.chord.size > 1 and @can_reach(missing, door, turn - @now.turn()) {
        cues.push(Cue { turn, note: missing })
      }
    }
  }

  cues
}

// This supposes that the player will open any other door that's in her way.
fn Forecast.can_reach(self, note: Note, door: Door, turns: Int) -> Bool {
  @now.room.distances(@now.spot(:lead), [door.spot]).any((spot, distance) => {
    // To sound the tile that she's on, she has to step off it and back.
    @now.room.tile(spot) == :chime(note) and (if distance == 0 { 2 } else { distance }) <= turns
  })
}
