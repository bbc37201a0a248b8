// What the player sees of a frame, on a terminal that may have fewer colors than it asks for.
import colors { ColorSupport }
import extra/tui { Color, Frame, Run }

// Some text that isn't blank, in the colors that the terminal gives it.
pub data Seen { row: Size, text: Text, ink: Color, paper: Color }

pub fn look_at(frame: Frame, support: ColorSupport) -> List<Seen> {
  var terminal = tui.Pane.new(80, 24, 0), seen = List<Seen>()
  _ = terminal.push(frame.runs().map(row => tui.format_runs(row, support)).join("\r\n"))
  for row, runs in terminal.frame(0).runs() {
    for Run { text, style, .. } in runs {
      if text.is_blank() { continue }
      (ink, paper) = if style.reverse {
        (style.background, style.color)
      } else {
        (style.color, style.background)
      }

      seen.push(Seen { row, text, ink, paper })
    }
  }

  seen
}
