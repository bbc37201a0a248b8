// Draws the strip of steps. It's a score with a lane for each figure and a column for each turn, so
// the notes that sound together are above each other.
import extra/tui { Frame, Run }
import ./crossing { Step }
import ./forecast { Cue, Forecast }
import ./palette { Percent, Rgb, badge, bold, figure_color, figure_mark, ink, note_color }
import ./room { Figure }

const label_columns = 5
const turn_columns = 2
const turns_shown = 35
const past_turns_shown = 6

// The strip has a ruler, the three lanes and a caption. It's of the whole walk, but scrolls with
// the shown turn.
pub fn draw(ahead: Forecast, shown_turn: Size, columns: Size) -> Frame {
  var frame = palette.blank(columns, 5)
  first = max(1, shown_turn + 1 - past_turns_shown)
  last = first + turns_shown - 1
  cues = if ahead.now.is_won() { List<Cue>() } else { ahead.cues(last) }

  draw_ruler(edit frame, ahead, first, last)
  for figure in Figure.all {
    draw_lane(edit frame, ahead, figure, shown_turn, first, last)
  }

  for cue in cues {
    column = column_of(cue.turn, first)
    frame.put(column, lane_row(:lead), "?{cue.note.letter}", badge(note_color(cue.note)))
  }

  if shown_turn < ahead.now.turn() {
    draw_rewound_caption(edit frame, shown_turn + 1, ahead.now.is_won())
  } else if not ahead.now.is_won() {
    draw_caption(edit frame, shown_turn, cues.first())
  }

  frame
}

fn column_of(turn: Int, first: Int) -> Int { label_columns + (turn - first) * turn_columns }

fn lane_row(figure: Figure) -> Int { 1 + Int(figure) }

// Numbers the turns on which all three figures move, and marks those on which a door opens.
// A number is left out if it would run into a mark.
fn draw_ruler(edit frame: Frame, ahead: Forecast, first: Size, last: Size) {
  openings = ahead.later.opened_on.filter_map(opened => opened)
  var free_from = 0
  for turn in first..=last {
    (column, digits) = (column_of(turn, first), "{turn}")
    has_room = not openings.any(later => {
      turn < later <= last and column_of(later, first) <= column + digits.size
    })

    if openings.has(turn) {
      frame.put(column, 0, if has_room { "{digits}♫" } else { "♫" }, badge(palette.gold))
      free_from = frame.write_position().0
    } else if turn % Figure.quarter.period == 0 and has_room and column >= free_from {
      frame.put(column, 0, digits, ink(palette.faint))
    }
  }
}

fn draw_lane(
  edit frame: Frame,
  ahead: Forecast,
  figure: Figure,
  shown_turn: Size,
  first: Size,
  last: Size,
) {
  (row, color) = (lane_row(figure), figure_color(figure))
  coming_turn = shown_turn + 1
  frame.put(1, row, " {figure_mark(figure)} ", badge(color))
  for turn in first..=last {
    column = column_of(turn, first)
    is_past = turn < coming_turn
    shade: Percent = if is_past { 12 } else if turn == coming_turn { 80 } else { 32 }
    paper = palette.night.mix(palette.stone, shade)
    frame.put(column, row, " ".repeat(turn_columns), ink(color, paper))

    // This is where the move after the shown turn plays.
    is_next_move = turn == coming_turn * figure.period
    if ahead.step_on(turn, figure) is some(step) {
      faded = if is_past { paper.mix(color, 55) } else { color }
      if is_next_move {
        frame.put(column, row, " ".repeat(turn_columns), badge(color))
      }

      draw_step(edit frame, column, row, step, faded, paper, is_marked: is_next_move)
      if step.was_absorbed() {
        style = if is_next_move { badge(color) } else { ink(faded, paper) }
        frame.append(if ahead.hangs_on_a_door(turn, figure) { "║" } else { "×" }, style)
      }
    } else if is_next_move {
      frame.put(column, row, "□", bold(color, paper))  // The player's next move will go here.
    } else if turn % figure.period == 0 {
      frame.put(column, row, "_", ink(palette.slate, paper))
    }
  }

  out_of_sight = ahead.now.turn() - last / figure.period
  if out_of_sight > 0 {
    // Five columns are left.
    count = if out_of_sight < 10_000 { "+{out_of_sight}" } else { "+many" }
    frame.put(column_of(last + 1, first), row, count, ink(color))
  }
}

fn draw_step(
  edit frame: Frame,
  column: Int,
  row: Int,
  step: Step,
  color: Rgb,
  paper: Rgb,
  is_marked: Bool,
) {
  frame.put(column, row, step.move.arrow, if is_marked { badge(color) } else { bold(color, paper) })
  if step.note is some(note) {
    frame.append(
      note.letter,
      if is_marked { badge(note_color(note)) } else { bold(note_color(note), paper) },
    )
  }
}

fn draw_rewound_caption(edit frame: Frame, marked: Size, reaches_exit: Bool) {
  plain = ink(palette.faint)
  runs = [
    Run { text: "Move {marked} plays on turns ", style: plain },
    Run { text: "{marked}", style: ink(figure_color(:lead)) },
    Run { text: ", ", style: plain },
    Run { text: "{marked * Figure.half.period}", style: ink(figure_color(:half)) },
    Run { text: " and ", style: plain },
    Run { text: "{marked * Figure.quarter.period}", style: ink(figure_color(:quarter)) },
    Run { text: ".", style: plain },
    Run {
      text: if reaches_exit { " The walk reaches the exit." } else { "" },
      style: ink(palette.mint),
    },
  ]

  // From move 10,000 on, it may need the margin too.
  width = runs.sum(run => run.text.size)
  frame.put_row(min(label_columns, frame.columns - width), 4, runs)
}

fn draw_caption(edit frame: Frame, turn: Size, cue: Cue?) {
  plain = ink(palette.faint)
  frame.put(label_columns, 4, "", plain)
  if cue is some(Cue { turn: due, note }) {
    when = if due == turn + 1 { "with your next move" } else { "in exactly {due - turn} moves" }
    frame.append("A door opens on turn {due} if you step onto ", ink(palette.gold))
    frame.append(note.letter, bold(note_color(note)))
    frame.append(" {when}.", ink(palette.gold))
    return
  }

  frame.append("Your next move echoes on turn ", plain)
  frame.append("{(turn + 1) * Figure.half.period}", ink(figure_color(:half)))
  frame.append(", and again on turn ", plain)
  frame.append("{(turn + 1) * Figure.quarter.period}", ink(figure_color(:quarter)))
  frame.append(".", plain)
}
