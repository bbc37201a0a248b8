// Draws the strip of steps. It's a score with a lane for each figure and a column for each turn, so
// the notes that sound together are above each other.
import extra/tui { Frame, Run, Style }
import ./crossing { Step }
import ./forecast { Cue, Forecast }
import ./palette { Percent, Rgb, badge, bold, figure_color, figure_mark, ink, note_color }
import ./room { Figure }

const label_columns = 5
const turn_columns = 2
const turns_shown = 35
const past_turns_shown = 6

// The three lanes are between these.
const ruler_row = 0
const caption_row = 4

fn lane_row(figure: Figure) -> Int { ruler_row + 1 + Int(figure) }

// The turns that are in sight. The strip is of the whole walk, but scrolls with the shown turn.
data Window { first: Size, last: Size, shown_turn: Size }

fn Window.around(shown_turn: Size) -> Window {
  first = max(1, shown_turn + 1 - past_turns_shown)
  Window { first, last: first + turns_shown - 1, shown_turn }
}

fn Window.column_of(self, turn: Int) -> Int { label_columns + (turn - @first) * turn_columns }

// A lane is darkest behind the turns that are past, and lightest behind the coming one.
fn Window.shading(self, turn: Size) -> Rgb {
  shade: Percent = if turn <= @shown_turn { 12 } else if turn == @shown_turn + 1 { 80 } else { 32 }
  palette.night.mix(palette.stone, shade)
}

// The number of the move that follows the shown turn, counting from 1, if she's rewound.
fn marked_move(ahead: Forecast, window: Window) -> Size? {
  if window.shown_turn < ahead.now.turn() { window.shown_turn + 1 } else { none }
}

pub fn draw(ahead: Forecast, shown_turn: Size, columns: Size) -> Frame {
  var frame = palette.blank(columns, caption_row + 1)
  window = Window.around(shown_turn)
  draw_ruler(edit frame, ahead, window)
  for figure in Figure.all {
    frame.put(1, lane_row(figure), " {figure_mark(figure)} ", badge(figure_color(figure)))
    draw_lane(edit frame, ahead, figure, window)
    draw_count_out_of_sight(edit frame, ahead, figure, window)
  }

  cues = if ahead.now.is_won() { List<Cue>() } else { ahead.cues(window.last) }
  for cue in cues {
    column = window.column_of(cue.turn)
    frame.put(column, lane_row(:lead), "?{cue.note.letter}", badge(note_color(cue.note)))
  }

  if marked_move(ahead, window) is some(marked) {
    draw_rewound_caption(edit frame, marked, ahead.now.is_won())
  } else if not ahead.now.is_won() {
    draw_caption(edit frame, shown_turn, cues.first())
  }

  frame
}

// Numbers the turns on which all three figures move, and marks those on which a door opens.
// A number is left out if it would run into a mark.
fn draw_ruler(edit frame: Frame, ahead: Forecast, window: Window) {
  openings = ahead.later.opened_on.filter_map(opened => opened)
  var free_from = 0
  for turn in window.first..=window.last {
    (column, digits) = (window.column_of(turn), "{turn}")
    has_room = not openings.any(later => {
      turn < later <= window.last and window.column_of(later) <= column + digits.size
    })

    if openings.has(turn) {
      frame.put(column, ruler_row, if has_room { "{digits}♫" } else { "♫" }, badge(palette.gold))
      free_from = frame.write_position().0
    } else if turn % Figure.quarter.period == 0 and has_room and column >= free_from {
      frame.put(column, ruler_row, digits, ink(palette.faint))
    }
  }
}

// One of the two characters that a lane has for each turn.
data Glyph { text: Str, color: Rgb, is_bold: Bool = false }

fn draw_lane(edit frame: Frame, ahead: Forecast, figure: Figure, window: Window) {
  marked_turn = marked_move(ahead, window).map(marked => marked * figure.period)
  for turn in window.first..=window.last {
    paper = window.shading(turn)
    for at, Glyph { text, color, is_bold } in glyphs_on(ahead, figure, turn, window) {
      style = if turn == marked_turn {
        badge(color)
      } else {
        Style { ..ink(color, paper), bold: is_bold }
      }

      frame.put(window.column_of(turn) + at, lane_row(figure), text, style)
    }
  }
}

// The turn's step is shown as its arrow, and then its note or what absorbs it. One that's past is
// faded.
fn glyphs_on(ahead: Forecast, figure: Figure, turn: Size, window: Window) -> [Glyph; 2] {
  step = ahead.step_on(turn, figure) else return empty_glyphs(ahead, figure, turn, window)
  color = figure_color(figure)
  faded = if turn <= window.shown_turn { window.shading(turn).mix(color, 55) } else { color }
  outcome = if step.note is some(note) {
    Glyph { text: note.letter, color: note_color(note), is_bold: true }
  } else if step.was_absorbed() {
    Glyph { text: if ahead.hangs_on_a_door(turn, figure) { "║" } else { "×" }, color: faded }
  } else {
    Glyph { text: " ", color }
  }

  [Glyph { text: step.move.arrow, color: faded, is_bold: true }, outcome]
}

// A turn that has no step yet shows □ if a move made now would go there, and _ if a later one
// would.
fn empty_glyphs(ahead: Forecast, figure: Figure, turn: Size, window: Window) -> [Glyph; 2] {
  color = figure_color(figure)
  space = Glyph { text: " ", color }
  if turn % figure.period != 0 { return [space, space] }
  takes_a_new_move =
    marked_move(ahead, window) is none and turn == (ahead.now.turn() + 1) * figure.period
  if takes_a_new_move { return [Glyph { text: "□", color, is_bold: true }, space] }
  [Glyph { text: "_", color: palette.slate }, space]
}

// Says how many of the figure's steps are beyond the end of its lane.
fn draw_count_out_of_sight(edit frame: Frame, ahead: Forecast, figure: Figure, window: Window) {
  count = ahead.now.turn() - window.last / figure.period
  if count <= 0 { return }
  text = if count < 10_000 { "+{count}" } else { "+many" }  // Five columns are left.
  frame.put(window.column_of(window.last + 1), lane_row(figure), text, ink(figure_color(figure)))
}

fn draw_rewound_caption(edit frame: Frame, marked: Size, reaches_exit: Bool) {
  plain = ink(palette.faint)
  runs = [
    Run { text: "Move {marked} plays on turns ", style: plain },
    Run { text: "{marked}", style: ink(figure_color(:lead)) },
    Run { text: ", ", style: plain },
    Run { text: "{marked * Figure.half.period}", style: ink(figure_color(:half)) },
    Run { text: " and ", style: plain },
    Run { text: "{marked * Figure.quarter.period}", style: ink(figure_color(:quarter)) },
    Run { text: ".", style: plain },
    Run {
      text: if reaches_exit { " The walk reaches the exit." } else { "" },
      style: ink(palette.mint),
    },
  ]

  // From move 10,000 on, it may need the margin too.
  width = runs.sum(run => run.text.size)
  frame.put_row(min(label_columns, frame.columns - width), caption_row, runs)
}

fn draw_caption(edit frame: Frame, turn: Size, cue: Cue?) {
  plain = ink(palette.faint)
  frame.put(label_columns, caption_row, "", plain)
  if cue is some(Cue { turn: due, note }) {
    when = if due == turn + 1 { "with your next move" } else { "in exactly {due - turn} moves" }
    frame.append("A door opens on turn {due} if you step onto ", ink(palette.gold))
    frame.append(note.letter, bold(note_color(note)))
    frame.append(" {when}.", ink(palette.gold))
    return
  }

  frame.append("Your next move echoes on turn ", plain)
  frame.append("{(turn + 1) * Figure.half.period}", ink(figure_color(:half)))
  frame.append(", and again on turn ", plain)
  frame.append("{(turn + 1) * Figure.quarter.period}", ink(figure_color(:quarter)))
  frame.append(".", plain)
}
