// These tests run the real main on a fake terminal. Time is simulated, so waiting takes no time.
import sockets { FakeSignals }
import system { FakeEnv, FakeLog, FakeStdin, FakeStdout }
import unix { FakeTerminal }
import extra/tui { Run }

with Env = FakeEnv.new(),
  Log = FakeLog.new(),
  Signals = FakeSignals.new(),
  Stdin = FakeStdin { input: [], stays_open: true },
  Stdout, Console = FakeStdout.new(),
  Terminal = FakeTerminal.new()

test "q quits, and the terminal is put back" {
  // If the q were lost, the program would rightly keep running.
  run_as_written()
  Stdin.after(1s, "d")
  Stdin.after(2s, "q")
  expect main() == 0 and Terminal.mode is :normal
  expect Stdout.out.contains("Duet")
}

test "Ctrl-C isn't a success" {
  run_as_written()
  Stdin.after(1s, "\x03")
  expect main() == 130
}

test "after Ctrl-C too, the program says how to come back to the room" {
  run_as_written()
  Env.arguments = ["--seed", "6", "--room", "18"]
  Stdin.after(1s, "n")
  Stdin.after(2s, "\x03")
  expect main() == 130
  expect Stdout.out.ends_with("To come back to this room, add --seed 6 --room 19\n")
}

test "only q and Ctrl-C work while the terminal is too small" {
  run_as_written()
  (key, exit_code) = each(("q", 0), ("Q", 0), ("\x03", 130))
  Terminal.after(1s, 60, 20)
  Signals.after(1s, :winch)
  Stdin.after(2s, "n\x1a")  // Ctrl-Z would put the terminal back an extra time.
  Stdin.after(3s, key)
  expect main() == exit_code and Stdout.out.contains("Please")
  expect Terminal.set_input_mode.calls.count(call => call.args.mode is :normal) == 1
  expect Stdout.out.ends_with("--room 1\n")
}

test "the terminal is put back after SIGTERM" {
  run_as_written()  // If the signal were lost, the program would rightly keep running.
  Signals.after(1s, :term)
  _ = main()
  expect Terminal.mode is :normal and Signals.exit_signal == :term
}

test "without a terminal, the program says so and exits with 1" {
  Terminal.attached = false
  expect main() == 1 and Log.lines.any(line => line.contains("can't use the terminal"))
}

test "the game starts where the options say, and says how to come back" {
  run_as_written()
  Env.arguments = ["--seed", "42", "--room", "6"]
  Stdin.after(1s, "n")
  Stdin.after(2s, "q")
  expect main() == 0
  expect Stdout.out.contains("Canon in") and Stdout.out.ends_with("--seed 42 --room 7\n")
}

test "there's no room 0" {
  Env.arguments = ["--room", "0"]
  expect main() == 2 and Terminal.mode is :normal
}

// Types the keys in room 1, and returns the text that's then on the screen, with its colors.
fn runs_after(keys: Str) -> List<Run> {
  Stdin.after(1s, keys)
  Stdin.after(3s, "q")
  expect main() == 0

  // The game's screen is gone once the terminal has been put back.
  (drawn, _) = Stdout.out.cut_bytes("\x1b[?1049l")
  var screen = tui.Pane.new(80, 24, 0)
  _ = screen.push(drawn)
  screen.frame(0).runs().flat_map(row => row.filter(run => not run.text.is_blank()))
}

test "with TERM=xterm or linux, nothing is dark blue on black, and the sentences are light gray" {
  run_as_written()
  Env.vars["TERM"] = each("xterm", "linux")
  (keys, words) = each(("", "Try walking right."), ("?", "Reach the exit."))
  runs = runs_after(keys)
  expect not runs.any(run => run.style.color is :blue and run.style.background is :black)
  expect not Stdout.out.contains("34;40m")  // Not even a space is.
  expect runs.first_where(run => run.text.contains(words))?.style.color == :white
}
