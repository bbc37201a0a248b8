// slower_selves
//
// Runs the game on the terminal until the player quits.
import cli
import io
import screen_io { ScreenIo }
import terminal
import extra/term_ui as ui
import ./app { App, RoomNumber }
import ./view

// Cross musical rooms with two echoes that repeat your steps at half and quarter speed.
data Options {
  room: RoomNumber = 1,  // the room to start in
  seed: Int?,            // chooses the generated rooms (random if it's left out)
}

Options is cli.Cli { room as "--room N", seed as "--seed N" }

// A random seed is kept short, so that it's easy to pass on.
const random_seeds = 1_000_000

// How long the program has to finish after a signal such as SIGTERM.
const time_to_stop = 5s

// Takes over the terminal, runs the view until it ends, and then puts the terminal back.
fn run_on_screen(edit app: App) -> ui.Ending {
  (ending, received) = terminal.full_screen(time_to_stop, screen => with ScreenIo = screen.io() {
    support = ScreenIo.palette()
    ui.run(
      edit app,
      ui.Options { uses_mouse: false },
      (edit draft, edit provider) => with ui.View = edit provider {
        view.show(edit draft, support)
      },
    )
  })

  // If a signal stopped the program, it exits by that signal once main has returned.
  if received is some(signal) { Signals.exit_with_signal(signal) }
  ending
}

fn main() -> u8 {
  options = cli.read<Options>("slower_selves") catch e { return cli.report(e) }
  var app = App.new(options.seed else Random.below(random_seeds), options.room)
  ending = run_on_screen(edit app) catch e {
    return io.report(1, "slower_selves: can't use the terminal: {e}")
  }

  Console.print("To come back to this room, add --seed {app.seed} --room {app.number}")
  match ending {
    :quit => 0
    :interrupted => 130  // as a shell reports Ctrl-C
  }
}
