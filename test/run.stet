// Types into the built program, PROGRAM, on a terminal of its own, and checks what it draws.
//
// Whole screens are tested with a ui.Session. This covers speed, and the real terminal.
import exec
import net
import settings
import tasks
import extra/tui

// Plays the program's output on `screen`, which is a terminal emulator, until that shows `text`.
fn wait_for(terminal: net.Conn, edit screen: tui.Pane, text: Str) {
  while not screen.frame(0).text().contains(text) {
    output = tasks.limit_waits(10s, () => terminal.next()) catch _ { none }
    _ = screen.push(output else panic("it didn't show {text}, but {screen.frame(0).text()}"))
  }
}

fn main() {
  program = settings.program("PROGRAM") else panic("PROGRAM isn't set")
  options = exec.Start {
    input: :terminal,
    output: :terminal,
    rows: 24,
    columns: 80,
    input_permit: exec.any_input(),
  }

  :started(child) = exec.start(program, options) else panic("it didn't start")
  terminal = Exec.stream(child, :input) else panic("it has no terminal")
  var screen = tui.Pane.new(80, 24, 0)
  wait_for(terminal, edit screen, "turn 0")
  terminal.add("ddddsdddd".bytes)
  wait_for(terminal, edit screen, "Crossed in 9 turns")

  // Visit the hardest kind of room, and take a walk there that's far longer than anyone needs.
  terminal.add("n".repeat(17).bytes)
  wait_for(terminal, edit screen, "Room 18  Fugue")
  for batch in 1..=10 {
    terminal.add("ws".repeat(100).bytes)
    wait_for(terminal, edit screen, "turn {batch * 200} · par")
  }

  terminal.add("u".bytes)
  wait_for(terminal, edit screen, "turn 1999 · par")

  // Bury that walk under a thousand restarts, leave the room, and then come back and dig it out.
  for batch in 1..=10 {
    terminal.add("{"rw".repeat(100)}{"w".repeat(batch)}".bytes)
    wait_for(terminal, edit screen, "turn {batch + 1} · par")
  }

  terminal.add("p".repeat(17).bytes)
  wait_for(terminal, edit screen, "Crossed in 9 turns")
  terminal.add("n".repeat(17).bytes)
  wait_for(terminal, edit screen, "Room 18  Fugue")
  for batch in reverse 1..=10 {
    terminal.add("u".repeat(200 + batch).bytes)
    wait_for(terminal, edit screen, "turn {if batch == 1 { 1999 } else { batch }} · par")
  }

  // Take the walk to 3,000 moves, replace the first 600 of them, and then undo those revisions.
  terminal.add("s".bytes)
  for batch in 11..=15 {
    terminal.add("ws".repeat(100).bytes)
    wait_for(terminal, edit screen, "turn {batch * 200} · par")
  }

  terminal.add(`{iix`.bytes)
  wait_for(terminal, edit screen, "turn 0 of 3001 · par")
  for batch in 1..=3 {
    terminal.add("ad".repeat(100).bytes)
    wait_for(terminal, edit screen, "turn {batch * 200} of 3001 · par")
  }

  for batch in reverse 0..3 {
    terminal.add("u".repeat(200).bytes)
    wait_for(terminal, edit screen, "turn {batch * 200} of 3001 · par")
  }

  terminal.add(`uuu}[`.bytes)
  wait_for(terminal, edit screen, "turn 2999 of 3000 · par")

  // Rewind that walk with hints shown, and then one as long in the first room, whose door is open.
  terminal.add("h{"[".repeat(200)}".bytes)
  wait_for(terminal, edit screen, "turn 2799 of 3000 · par")
  wait_for(terminal, edit screen, "Hint: your walk may work")
  terminal.add("{"p".repeat(17)}rddddh".bytes)
  for batch in 1..=15 {
    terminal.add("sw".repeat(100).bytes)
    wait_for(terminal, edit screen, "turn {4 + batch * 200} · par")
  }

  terminal.add("[".repeat(200).bytes)
  wait_for(terminal, edit screen, "turn 2804 of 3004 · par")
  wait_for(terminal, edit screen, "Hint: go down ↓.")
  terminal.add("q".bytes)

  // Read to the end, since it can't end while the terminal's buffer is full.
  while tasks.limit_waits(10s, () => terminal.next()) is not none {}
  if not exec.wait_for_end(child) is :exited(0) { panic("it didn't end cleanly") }
}
