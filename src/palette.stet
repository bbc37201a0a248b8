// The colors and marks. Everything has a mark of its own, so the game is playable without color.
//
// For a terminal with 16 colors, sixteen_colors.stet repairs the frame after it's drawn. It knows
// some of these colors by their exact values, so read it before you add, reuse or mix one.
import extra/tui { Color, Frame, Style }
import ./room { Figure, Note }

pub data Rgb { red: u8, green: u8, blue: u8 }

pub const night = rgb(16, 16, 28)
pub const stone = rgb(74, 70, 104)
pub const faint = rgb(104, 102, 134)
pub const slate = stone.mix(faint, 50)
pub const mist = rgb(176, 174, 200)
pub const white = rgb(255, 255, 255)
pub const gold = rgb(255, 208, 96)
pub const mint = rgb(128, 232, 160)

fn rgb(red: u8, green: u8, blue: u8) -> Rgb { Rgb { red, green, blue } }

pub table figure_color(figure: Figure) -> Rgb {
  :lead    => rgb(255, 248, 224)
  :half    => rgb(96, 224, 240)
  :quarter => rgb(248, 144, 232)
}

pub table figure_mark(figure: Figure) -> Str {
  :lead    => "@"
  :half    => "½"
  :quarter => "¼"
}

// The scale runs through the rainbow.
pub table note_color(note: Note) -> Rgb {
  :c => rgb(255, 104, 104)
  :d => rgb(255, 164, 72)
  :e => rgb(244, 228, 88)
  :f => rgb(120, 224, 104)
  :g => rgb(72, 216, 184)
  :a => rgb(112, 160, 255)
  :b => rgb(192, 136, 255)
}

pub type Percent = Int where 0 <= it <= 100

// The result is a new color, which sixteen_colors.stet won't recognize.
pub fn Rgb.mix(self, other: Rgb, share: Percent) -> Rgb {
  rgb(
    blend(@red, other.red, share),
    blend(@green, other.green, share),
    blend(@blue, other.blue, share),
  )
}

fn blend(from: u8, to: u8, share: Percent) -> u8 {
  u8((Int(from) * (100 - share) + Int(to) * share) / 100)
}

pub fn ink(color: Rgb, paper: Rgb = night) -> Style {
  Style { color: color.on_terminal(), background: paper.on_terminal() }
}

pub fn bold(color: Rgb, paper: Rgb = night) -> Style { Style { ..ink(color, paper), bold: true } }

// Dark text on a block of color. It's drawn in reverse, so that it stands out without color too.
pub fn badge(color: Rgb) -> Style { Style { ..bold(color), reverse: true } }

pub fn blank(columns: Size, rows: Size) -> Frame {
  var frame = Frame.new((columns, rows))
  for row in 0..rows { frame.put(0, row, " ".repeat(columns), ink(mist)) }
  frame
}

pub fn Rgb.on_terminal(self) -> Color { :rgb(@red, @green, @blue) }
