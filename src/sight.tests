// What the player sees of a frame, on a terminal that may have fewer colors than it asks for.
import colors { ColorSupport }
import extra/tui { Color, Frame, Run }

// Some text that isn't blank, in the colors that the terminal gives it.
pub data Seen { row: Size, text: Text, ink: Color, paper: Color }

// The frame's rows, as a terminal has them once it has been sent that frame.
pub fn on_terminal(frame: Frame, support: ColorSupport) -> List<List<Run>> {
  var terminal = tui.Pane.new(80, 24, 0)
  _ = terminal.push(frame.runs().map(row => tui.format_runs(row, support)).join("\r\n"))
  terminal.frame(0).runs()
}

// Some terminals, xterm among them, give bold text the bright form of the first 8 colors.
pub fn look_at(frame: Frame, support: ColorSupport, brightens_bold: Bool = false) -> List<Seen> {
  var seen = List<Seen>()
  for row, runs in on_terminal(frame, support) {
    for Run { text, style, .. } in runs {
      if text.is_blank() { continue }
      color = if brightens_bold and style.bold { brightened(style.color) } else { style.color }
      (ink, paper) = if style.reverse {
        (style.background, color)
      } else {
        (color, style.background)
      }

      seen.push(Seen { row, text, ink, paper })
    }
  }

  seen
}

fn brightened(color: Color) -> Color {
  if named_colors.find(color) is some(number) { :numbered(u8(8 + number)) } else { color }
}

// The ratio by which WCAG measures contrast. It's 1 for a color on itself, and 21 for white on
// black.
pub fn Seen.contrast(self) -> F64 {
  (ink, paper) = (luminance(@ink) + 0.05, luminance(@paper) + 0.05)
  max(ink, paper) / min(ink, paper)
}

fn luminance(color: Color) -> F64 {
  light = channels(color).map(level => colors.srgb_to_linear(F64(level) / 255.0))
  0.2126 * light[0] + 0.7152 * light[1] + 0.0722 * light[2]
}

// Terminals disagree about the first 16 colors, so they're measured by xterm's defaults.
const xterm_colors = [
  [0, 0, 0],
  [205, 0, 0],
  [0, 205, 0],
  [205, 205, 0],
  [0, 0, 238],
  [205, 0, 205],
  [0, 205, 205],
  [229, 229, 229],
  [127, 127, 127],
  [255, 0, 0],
  [0, 255, 0],
  [255, 255, 0],
  [92, 92, 255],
  [255, 0, 255],
  [0, 255, 255],
  [255, 255, 255],
]

const named_colors: List<Color> = [:black, :red, :green, :yellow, :blue, :magenta, :cyan, :white]

fn channels(color: Color) -> [Int; 3] {
  cube = [0, 95, 135, 175, 215, 255]
  match color {
    :rgb(red, green, blue) => [Int(red), Int(green), Int(blue)]
    :numbered(n) if n >= 232 => [8 + 10 * (Int(n) - 232); 3]
    :numbered(n) if n >= 16 => [cube[(n - 16) / 36], cube[(n - 16) / 6 % 6], cube[(n - 16) % 6]]
    :numbered(n) => xterm_colors[n]
    else => xterm_colors[named_colors.find(color) else panic("{color} depends on the terminal")]
  }
}
