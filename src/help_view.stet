// Draws the page that explains the rules and the marks on the screen.
import extra/tui { Frame, Style }
import ./palette { badge, bold, figure_color, ink, note_color }

const margin = 3
const meaning_column = 11

const rules = [
  "Reach the exit. Two echoes repeat all your moves in order, only slower.",
  "A tile chimes as someone steps onto it, and a door opens when all its notes",
  "chime on the same turn. A wall or a shut door absorbs a move.",
]

// A mark, how it's drawn and what it means.
type Entry = (Text, Style, Text)

const in_the_hall: List<Entry> = [
  (" @ ", badge(figure_color(:lead)), "You. Move with the arrows or w a s d, and rest with Space."),
  (" ½ ", badge(figure_color(:half)), "Repeats one of your moves on every second turn."),
  (" ¼ ", badge(figure_color(:quarter)), "Repeats one of your moves on every fourth turn."),
  ("• ½", ink(figure_color(:half)), "An echo's way ahead, and where your next move will find it."),
  ("(G)", bold(note_color(:g)), "A chime that a door is listening for. Anyone may sound it."),
]

const in_the_strip: List<Entry> = [
  ("→G", bold(note_color(:g)), "A step that sounds a note. Each column is one turn."),
  ("→×", bold(palette.mist), "A step that a wall absorbs."),
  ("→║", bold(palette.mist), "A step that a shut door would absorb. That door may open first,"),
  ("", bold(palette.mist), "and the rest of the lane may then change."),
  ("□", bold(palette.mist), "Where your next move will go."),
  ("?G", badge(note_color(:g)), "Step onto this note on this turn to complete a chord."),
  ("8♫", badge(palette.gold), "A door opens on this turn."),
]

const to_revise: List<Entry> = [
  (
    "[ ]",
    bold(palette.mist),
    `Show the turn before or after. { shows turn 0, and } the last turn.`,
  ),
  (
    "→ ",
    badge(figure_color(:lead)),
    "The marked move. Move or rest to replace it, and keep the others.",
  ),
  ("i x", bold(palette.mist), "i inserts a rest before the marked move, and x deletes that move."),
]

pub fn draw(edit stage: Frame) {
  stage.put(margin, 0, "♫ Your Slower Selves", bold(palette.gold))
  for row, line in rules { stage.put(margin, 1 + row, line, ink(palette.mist)) }
  draw_legend(edit stage, 5, "In the hall", in_the_hall)
  draw_legend(edit stage, 11, "In the strip", in_the_strip)
  draw_legend(edit stage, 19, "To rewind and revise", to_revise)
  stage.put(margin, 23, "Press Enter to go back.", ink(palette.faint))
}

fn draw_legend(edit stage: Frame, top: Int, title: Str, entries: [Entry]) {
  stage.put(margin, top, title, bold(palette.mist))
  for row, (mark, style, meaning) in entries {
    stage.put(margin + 2, top + 1 + row, mark, style)
    stage.put(meaning_column, top + 1 + row, meaning, ink(palette.mist))
  }
}
