// Repairs a finished frame for a terminal that has only 16 colors.
//
// The views always draw in the palette's true colors, and the terminal library sends the nearest
// that the terminal has. With 16, some of those can't be read, so this changes them first.
//
// A frame doesn't say what its text is, so each repair goes by the text's exact color. A color that
// isn't named here escapes them all, and so does any mix of one that is. If you add or mix a color,
// see that palette.tests draws it, since that's where the result is measured.
import extra/tui { Color, Frame, Style }
import ./palette { ink, night, note_color }
import ./room { Note }

// Color 8 is "bright black". Color 7 is named white, but terminals draw it as light gray, and keep
// true white for color 15.
const gray: Color = :numbered(8)
const light_gray: Color = :white

// The nearest of the 16 to each of these is dark blue, which hardly shows on black.
const stand_ins = [
  (palette.stone, gray),        // the walls and the floor's dots
  (palette.slate, gray),        // the strip's empty places
  (palette.faint, light_gray),  // the ruler, the caption, the key line and the dim chimes
  (palette.mist, light_gray),   // the header, the advice and the help
]

pub fn repair(edit frame: Frame) {
  var rows = frame.runs()
  for row, edit runs in rows {
    for edit run in runs {
      replace_dark_blue(edit run.style)
      if not run.text.is_blank() {
        clear_tint_behind_note(edit run.style)
        unbold_dark_text(edit run.style)
      }
    }

    // The runs leave out the spaces at the end of the row.
    frame.put(0, row, " ".repeat(frame.columns), Style { ..ink(palette.mist), color: light_gray })
    frame.put_row(0, row, runs)
  }
}

fn replace_dark_blue(edit style: Style) {
  for (color, stand_in) in stand_ins {
    if style.color == color.on_terminal() { style.color = stand_in }
  }
}

// With so few colors, a tint behind a note becomes a strong color, and often the note's own.
fn clear_tint_behind_note(edit style: Style) {
  if Note.all.any(note => style.color == note_color(note).on_terminal()) {
    style.background = night.on_terminal()
  }
}

// xterm draws bold black as gray. This takes the bold off any text in the color `night`, though
// only a ringing note is drawn in it.
fn unbold_dark_text(edit style: Style) {
  if style.color == night.on_terminal() { style.bold = false }
}
