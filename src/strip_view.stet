// Draws the strip of steps. It's a score with a lane for each figure and a column for each turn, so
// the notes that sound together are above each other.
import extra/tui { Frame, Run, Style }
import ./crossing { Step }
import ./forecast { Cue, Forecast }
import ./palette { Percent, Rgb, badge, bold, figure_color, figure_mark, ink, note_color }
import ./room { Figure }

const label_columns = 5
const turn_columns = 2
const turns_shown = 35
const past_turns_shown = 6

// The three lanes are between these.
const ruler_row = 0
const caption_row = 4

fn lane_row(figure: Figure) -> Int { ruler_row + 1 + Int(figure) }

// The turns that are in sight. The strip is of the whole walk, but scrolls with the shown turn.
data Window { first: Size, last: Size, shown_turn: Size }

fn Window.around(shown_turn: Size) -> Window {
  first = max(1, shown_turn + 1 - past_turns_shown)
  Window { first, last: first + turns_shown - 1, shown_turn }
}

fn Window.column_of(self, turn: Int) -> Int { label_columns + (turn - @first) * turn_columns }

// A lane is darkest behind the turns that are past, and lightest behind the coming one.
fn Window.shading(self, turn: Size) -> Rgb {
  shade: Percent = if turn <= @shown_turn { 12 } else if turn == @shown_turn + 1 { 80 } else { 32 }
  palette.night.mix(palette.stone, shade)
}

// The number of the move that follows the shown turn, counting from 1, if she's rewound.
fn marked_move(ahead: Forecast, window: Window) -> Size? {
  if window.shown_turn < ahead.now.turn() { window.shown_turn + 1 } else { none }
}

pub fn draw(ahead: Forecast, shown_turn: Size, columns: Size) -> Frame {
  var frame = palette.blank(columns, caption_row + 1)
  window = Window.around(shown_turn)
  draw_ruler(edit frame, ahead, window)
  for figure in Figure.all {
    frame.put(1, lane_row(figure), " {figure_mark(figure)} ", badge(figure_color(figure)))
    draw_lane(edit frame, ahead, figure, window)
    draw_count_out_of_sight(edit frame, ahead, figure, window)
  }

  cues = if ahead.now.is_won() { List<Cue>() } else { ahead.cues(window.last) }
  for cue in cues {
    column = window.column_of(cue.turn)
    frame.put(column, lane_row(:lead), "?{cue.note.letter}", badge(note_color(cue.note)))
  }

  draw_caption(edit frame, caption(ahead, window, cues.first()))
  frame
}

// Numbers the turns on which all three figures move, and marks those on which a door opens.
// A number is left out if it would run into a mark.
fn draw_ruler(edit frame: Frame, ahead: Forecast, window: Window) {
  openings = ahead.later.opened_on.filter_map(opened => opened)
  var free_from = 0
  for turn in window.first..=window.last {
    (column, digits) = (window.column_of(turn), "{turn}")
    has_room = not openings.any(later => {
      turn < later <= window.last and window.column_of(later) <= column + digits.size
    })

    if openings.has(turn) {
      frame.put(column, ruler_row, if has_room { "{digits}♫" } else { "♫" }, badge(palette.gold))
      free_from = frame.write_position().0
    } else if turn % Figure.quarter.period == 0 and has_room and column >= free_from {
      frame.put(column, ruler_row, digits, ink(palette.faint))
    }
  }
}

// One of the two characters that a lane has for each turn.
data Glyph { text: Str, color: Rgb, is_bold: Bool = false }

fn draw_lane(edit frame: Frame, ahead: Forecast, figure: Figure, window: Window) {
  marked_turn = marked_move(ahead, window).map(marked => marked * figure.period)
  for turn in window.first..=window.last {
    paper = window.shading(turn)
    for at, Glyph { text, color, is_bold } in glyphs_on(ahead, figure, turn, window) {
      style = if turn == marked_turn {
        badge(color)
      } else {
        Style { ..ink(color, paper), bold: is_bold }
      }

      frame.put(window.column_of(turn) + at, lane_row(figure), text, style)
    }
  }
}

// The turn's step is shown as its arrow, and then its note or what absorbs it. One that's past is
// faded.
fn glyphs_on(ahead: Forecast, figure: Figure, turn: Size, window: Window) -> [Glyph; 2] {
  step = ahead.step_on(turn, figure) else return empty_glyphs(ahead, figure, turn, window)
  color = figure_color(figure)
  faded = if turn <= window.shown_turn { window.shading(turn).mix(color, 55) } else { color }
  outcome = if step.note is some(note) {
    Glyph { text: note.letter, color: note_color(note), is_bold: true }
  } else if step.was_absorbed() {
    Glyph { text: if ahead.hangs_on_a_door(turn, figure) { "║" } else { "×" }, color: faded }
  } else {
    Glyph { text: " ", color }
  }

  [Glyph { text: step.move.arrow, color: faded, is_bold: true }, outcome]
}

// A turn that has no step yet shows □ if a move made now would go there, and _ if a later one
// would.
fn empty_glyphs(ahead: Forecast, figure: Figure, turn: Size, window: Window) -> [Glyph; 2] {
  color = figure_color(figure)
  space = Glyph { text: " ", color }
  if turn % figure.period != 0 { return [space, space] }
  takes_a_new_move =
    marked_move(ahead, window) is none and turn == (ahead.now.turn() + 1) * figure.period
  if takes_a_new_move { return [Glyph { text: "□", color, is_bold: true }, space] }
  [Glyph { text: "_", color: palette.slate }, space]
}

// Says how many of the figure's steps are beyond the end of its lane.
fn draw_count_out_of_sight(edit frame: Frame, ahead: Forecast, figure: Figure, window: Window) {
  count = ahead.now.turn() - window.last / figure.period
  if count <= 0 { return }
  text = if count < 10_000 { "+{count}" } else { "+many" }  // Five columns are left.
  frame.put(window.column_of(window.last + 1), lane_row(figure), text, ink(figure_color(figure)))
}

// It lines up with the turns, but from move 10,000 on it may need the labels' columns too.
fn draw_caption(edit frame: Frame, runs: [Run]) {
  width = runs.sum(run => run.text.size)
  frame.put_row(min(label_columns, frame.columns - width), caption_row, runs)
}

fn caption(ahead: Forecast, window: Window, first_cue: Cue?) -> List<Run> {
  if marked_move(ahead, window) is some(marked) {
    return marked_move_caption(marked, ahead.now.is_won())
  }

  if ahead.now.is_won() { return [] }
  if first_cue is some(cue) { return cue_caption(cue, ahead.now.turn()) }
  next_move_caption(ahead.now.turn() + 1)
}

fn marked_move_caption(move_number: Size, reaches_exit: Bool) -> List<Run> {
  [
    words("Move {move_number} plays on turns "),
    turn_of(move_number, :lead),
    words(", "),
    turn_of(move_number, :half),
    words(" and "),
    turn_of(move_number, :quarter),
    words("."),
    words(if reaches_exit { " The walk reaches the exit." } else { "" }, palette.mint),
  ]
}

fn cue_caption(cue: Cue, turn: Size) -> List<Run> {
  moves = cue.turn - turn
  when = if moves == 1 { "with your next move" } else { "in exactly {moves} moves" }
  [
    words("A door opens on turn {cue.turn} if you step onto ", palette.gold),
    Run { text: cue.note.letter, style: bold(note_color(cue.note)) },
    words(" {when}.", palette.gold),
  ]
}

fn next_move_caption(move_number: Size) -> List<Run> {
  [
    words("Your next move echoes on turn "),
    turn_of(move_number, :half),
    words(", and again on turn "),
    turn_of(move_number, :quarter),
    words("."),
  ]
}

fn words(take text: Text, color: Rgb = palette.faint) -> Run { Run { text, style: ink(color) } }

// The turn on which the figure performs that move, in the figure's color.
fn turn_of(move_number: Size, figure: Figure) -> Run {
  words("{move_number * figure.period}", figure_color(figure))
}
