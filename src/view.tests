// A Session runs the view with no terminal.
import extra/tui { Style }
import ./app { RoomNumber }
import ./lessons
import ./notation { read_room, read_walk }
import ./room { Figure, Note }

fn paint(edit session: ui.Session, edit game: App, support: ColorSupport = :true_color) -> Frame {
  session.render((edit provider) => with ui.View = edit provider { show(edit game, support) })
}

fn render(edit session: ui.Session, edit game: App) -> Text {
  paint(edit session, edit game).text()
}

// Returns the state and the screen after these keys are typed in a room.
fn type_in(
  number: RoomNumber,
  keys: Str,
  size: (Int, Int) = (80, 24),
  seed: Int = 2027,
) -> (App, Text) {
  var game = App.new(seed, number), session = ui.Session.new(size)
  session.send_keys(keys)
  screen = render(edit session, edit game)
  (game, screen)
}

fn walk_after(keys: Str) -> List<Move> { type_in(1, keys).0.visit.crossing.walk }

fn screen_after(number: RoomNumber, keys: Str) -> Text { type_in(number, keys).1 }

const first_room_keys = "ddddsdddd"

test "arrows and letters move, and Space rests" {
  expect walk_after("\x1b[A\x1b[B\x1b[D\x1b[C ") == read_walk("↑↓←→·")
  expect walk_after("wsad.") == read_walk("↑↓←→·")
}

test "Backspace undoes where it sends Ctrl-H too, and shows no hint" {
  expect turn_after(1, "dd\x08") == "turn 1" and not screen_after(1, "dd\x08").contains("Hint")
  expect turn_after(1, "dd\x08\x7f") == "turn 0"
}

test "the largest hall fits on the screen with the strip" {
  screen = screen_after(19, "")
  expect screen.contains("Fugue") and screen.contains("EXIT")
  expect screen.lines()[strip_top - 1].contains("▀▀▀▀▀")
}

test "a small terminal asks for more room" {
  expect type_in(1, "", (79, 24)).1.contains("at least 80 by 24")
  expect type_in(1, "", (80, 23)).1.contains("at least 80 by 24")
}

test "keys that are pressed while the terminal is too small are never played" {
  var game = App.new(2027, 1), session = ui.Session.new((80, 24))
  for (size, keys) in [((80, 24), "dd"), ((60, 20), "dnurh?"), ((80, 24), "")] {
    session.resize(size)
    session.send_keys(keys)
    _ = render(edit session, edit game)
  }

  expect render(edit session, edit game) == screen_after(1, "dd")
}

test "whenever the notice is up, no key changes anything, then or later" {
  size = each((79, 24), (80, 23), (200, 5), (20, 60), (1, 1), (0, 0))
  var game = App.new(2027, 1), session = ui.Session.new((80, 24))
  session.send_keys(each("", "dsrdd", "dd?", "dsd[[", first_room_keys))
  _ = render(edit session, edit game)
  (before, events) = (copy game, session.active_events())
  expect not events.is_empty()

  // These are all the keys that the game was listening for.
  session.resize(size)
  for event in events.filter(event => event is not :key(:char('q' | 'Q'), :plain)) {
    session.send_event(event)
    _ = render(edit session, edit game)
    expect game == before and not session.has_quit()
  }

  session.resize((80, 24))
  _ = render(edit session, edit game)
  expect game == before
}

test "keys work just when the game is shown, and q works at any size" (columns: u8, rows: u8) {
  var game = App.new(2027, 1), session = ui.Session.new((columns, rows))
  session.send_keys("d")
  is_shown = render(edit session, edit game).contains("Duet")
  expect is_shown == (columns >= 80 and rows >= 24)
    and is_shown == (game.visit.crossing.turn() == 1)
  session.send_keys("q")
  _ = render(edit session, edit game)
  expect session.has_quit()
}

test "it draws on a terminal of any size" (columns: u8, rows: u8) {
  _ = type_in(1, "d", (columns, rows))
}

test "the help covers the game, and nobody moves behind it" {
  expect screen_after(1, "?").contains("Your Slower Selves")
  expect walk_after("d?ddr") == [:right]
  expect walk_after("?{each("?", "\r", " ")}s") == [:down]
}

// What the header says of the turn, such as "turn 2 of 4".
fn turn_after(number: RoomNumber, keys: Str, seed: Int = 2027) -> Text {
  (_, screen) = type_in(number, keys, seed: seed)
  score = screen.cut_text(" turn ").1 else panic("the header has no turn")
  "turn {score.cut_text(" · par").0}"
}

test "the key line names [, and the other new keys are named just while she's rewound" {
  (keys, revising_keys) =
    each(("dd", ""), ("dd[", `[ back  ] forward  { start  } end  i insert a rest  x delete move`))
  lines = screen_after(1, keys).lines()
  expect lines[23].trim()
    == "←↑↓→ move space rest [ rewind u undo r restart n/p room h hint ? help q quit"
  expect lines[20].trim() == revising_keys
  expect lines[21..23].map(line => "{line.trim()}").join(" ") == lessons.all()[0].advice
}

test "the new keys are ignored in the help" {
  key = each(`[]{}ix`.char_list())
  expect screen_after(1, "dsdd[[?{key}?") == screen_after(1, "dsdd[[")
}

test "the game can be played with Caps Lock on" {
  expect turn_after(1, "DD[I") == "turn 1 of 3"
  expect turn_after(1, "DD[IU") == "turn 1 of 2"
  keys = "DD[IURDDDDSDDDD"
  expect screen_after(1, keys).contains("Crossed in 9 turns")
  expect screen_after(1, "{keys}N").contains("Room 2  Rest")
  expect screen_after(1, "{keys}NH").contains("Hint: go right →.")

  var game = App.new(2027, 1), session = ui.Session.new((80, 24))
  session.send_keys("{keys}NHQ")
  _ = render(edit session, edit game)
  expect session.has_quit()
}

// The game after one more key, and whether she has quit, for each kind of screen that can be up.
fn outcomes_of(key: Str) -> List<(App, Bool)> {
  var outcomes = List<(App, Bool)>()
  for keys in ["", "dsd[[", "ddh", "dd?", "nd", first_room_keys] {
    for size in [(80, 24), (60, 20)] {
      var game = type_in(1, keys).0, session = ui.Session.new(size)
      session.send_keys(key)
      _ = render(edit session, edit game)
      outcomes.push((game, session.has_quit()))
    }
  }

  outcomes
}

test "every capital does just what its small letter does, on every screen" {
  letter = each("abcdefghijklmnopqrstuvwxyz".char_list())
  expect outcomes_of("{letter.upper_ascii()}") == outcomes_of("{letter}")
}

test "a key does the same on every screen, whichever bytes the terminal sends for it" {
  (usual, other) = each(
    ("\x7f", "\x08"),
    ("\x1b[A", "\x1bOA"),
    ("\x1b[B", "\x1bOB"),
    ("\x1b[C", "\x1bOC"),
    ("\x1b[D", "\x1bOD"),
  )

  expect outcomes_of(other) == outcomes_of(usual)
}
