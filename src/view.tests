import ./lessons
import ./notation { read_walk }
import ./sitting { across_room_1, key_line, play, resume, usual_size }

// The keys

test "arrows and letters move, and Space rests" {
  expect play(1, "\x1b[A\x1b[B\x1b[D\x1b[C ").walk() == read_walk("↑↓←→·")
  expect play(1, "wsad.").walk() == read_walk("↑↓←→·")
}

test "Backspace undoes where it sends Ctrl-H too, and shows no hint" {
  expect play(1, "dd\x08").turn() == "turn 1" and not play(1, "dd\x08").shows("Hint")
  expect play(1, "dd\x08\x7f").turn() == "turn 0"
}

test "the game can be played with Caps Lock on" {
  expect play(1, "DD[I").turn() == "turn 1 of 3"
  expect play(1, "DD[IU").turn() == "turn 1 of 2"
  keys = "DD[IURDDDDSDDDD"
  expect play(1, keys).shows("Crossed in 9 turns")
  expect play(1, "{keys}N").shows("Room 2  Rest")
  expect play(1, "{keys}NH").shows("Hint: go right →.")
  expect play(1, "{keys}NHQ").session.has_quit()
}

// The game after one more key, and whether she has quit, for each kind of screen that can be up.
fn outcomes_of(key: Str) -> List<(App, Bool)> {
  var outcomes = List<(App, Bool)>()
  for keys in ["", "dsd[[", "ddh", "dd?", "nd", across_room_1] {
    for size in [usual_size, (60, 20)] {
      sitting = resume(play(1, keys).game, key, size)
      outcomes.push((sitting.game, sitting.session.has_quit()))
    }
  }

  outcomes
}

test "every capital does just what its small letter does, on every screen" {
  letter = each("abcdefghijklmnopqrstuvwxyz".char_list())
  expect outcomes_of("{letter.upper_ascii()}") == outcomes_of("{letter}")
}

test "a key does the same on every screen, whichever bytes the terminal sends for it" {
  (usual, other) = each(
    ("\x7f", "\x08"),
    ("\x1b[A", "\x1bOA"),
    ("\x1b[B", "\x1bOB"),
    ("\x1b[C", "\x1bOC"),
    ("\x1b[D", "\x1bOD"),
  )

  expect outcomes_of(other) == outcomes_of(usual)
}

// While the help is up

test "the help covers the game, and nobody moves behind it" {
  expect play(1, "?").shows("Your Slower Selves")
  expect play(1, "d?ddr").walk() == [:right]
  expect play(1, "?{each("?", "\r", " ")}s").walk() == [:down]
}

test "Escape closes the help, and the keys then work again" {
  var sitting = play(1, "d?\x1b")
  expect not sitting.shows("Your Slower Selves") and sitting.turn() == "turn 1"
  sitting.press("s")
  expect sitting.turn() == "turn 2"
}

test "the keys that rewind and revise are ignored in the help" {
  key = each(`[]{}ix`.char_list())
  expect play(1, "dsdd[[?{key}?").screen() == play(1, "dsdd[[").screen()
}

// The layout

test "the largest hall fits on the screen with the strip" {
  sitting = play(19, "")
  expect sitting.shows("Fugue") and sitting.shows("EXIT")
  expect sitting.lines()[strip_top - 1].contains("▀▀▀▀▀")
}

test "the key line names [, and the keys that revise are named just while she's rewound" {
  (keys, revising_keys) =
    each(("dd", ""), ("dd[", `[ back  ] forward  { start  } end  i insert a rest  x delete move`))
  sitting = play(1, keys)
  expect sitting.lines()[key_line].trim()
    == "←↑↓→ move space rest [ rewind u undo r restart n/p room h hint ? help q quit"
  expect sitting.lines()[20].trim() == revising_keys
  expect sitting.message() == lessons.all()[0].advice
}

test "on a larger terminal the game is in the middle, and the rest is blank" {
  (columns, rows) = each((100, 30), (101, 31))
  var expected = List<Text>.filled(rows, "")
  for row, line in play(1, "dd").lines() {
    expected[3 + row] = "{(" ".repeat(10) + line).trim_end()}"
  }

  expect play(1, "dd", size: (columns, rows)).lines() == expected
}

test "the game draws on a terminal of any size" (columns: u8, rows: u8) {
  _ = play(1, "d", size: (columns, rows))
}

// While the terminal is too small

test "a small terminal asks for more room" {
  expect play(1, "", size: each((79, 24), (80, 23))).shows("at least 80 by 24")
}

test "keys that are pressed while the terminal is too small are never played" {
  var sitting = play(1, "dd")
  sitting.session.resize((60, 20))
  sitting.press("dnurh?")
  sitting.session.resize(usual_size)
  sitting.redraw()
  sitting.redraw()  // A key that had been kept would be played by now.
  expect sitting.screen() == play(1, "dd").screen()
}

test "whenever the notice is up, no key changes anything, then or later" {
  size = each((79, 24), (80, 23), (200, 5), (20, 60), (1, 1), (0, 0))
  var sitting = play(1, each("", "dsrdd", "dd?", "dsd[[", across_room_1))
  (before, events) = (copy sitting.game, sitting.session.active_events())
  expect not events.is_empty()

  // These are all the keys that the game was listening for.
  sitting.session.resize(size)
  for event in events.filter(event => event is not :key(:char('q' | 'Q'), :plain)) {
    sitting.send(event)
    expect sitting.game == before and not sitting.session.has_quit()
  }

  sitting.session.resize(usual_size)
  sitting.redraw()
  expect sitting.game == before
}

test "keys work just when the game is shown, and q works at any size" (columns: u8, rows: u8) {
  var sitting = play(1, "d", size: (columns, rows))
  is_shown = sitting.shows("Duet")
  expect is_shown == (columns >= 80 and rows >= 24) and is_shown == (sitting.walk().size == 1)
  sitting.press("q")
  expect sitting.session.has_quit()
}
