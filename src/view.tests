// A Session runs the view with no terminal.
import extra/tui { Style }
import ./app { RoomNumber }
import ./crossing { Crossing }
import ./lessons
import ./model { Desk, as_keys }
import ./samples
import ./notation { read_room, read_walk }
import ./room { Figure, Note }

fn paint(edit session: ui.Session, edit game: App, support: ColorSupport = :true_color) -> Frame {
  session.render((edit provider) => with ui.View = edit provider { show(edit game, support) })
}

fn render(edit session: ui.Session, edit game: App) -> Text {
  paint(edit session, edit game).text()
}

// Returns the state and the screen after these keys are typed in a room.
fn type_in(
  number: RoomNumber,
  keys: Str,
  size: (Int, Int) = (80, 24),
  seed: Int = 2027,
) -> (App, Text) {
  var game = App.new(seed, number), session = ui.Session.new(size)
  session.send_keys(keys)
  screen = render(edit session, edit game)
  (game, screen)
}

fn walk_after(keys: Str) -> List<Move> { type_in(1, keys).0.visit.crossing.walk }

fn screen_after(number: RoomNumber, keys: Str) -> Text { type_in(number, keys).1 }

const first_room_keys = "ddddsdddd"

test "arrows and letters move, and Space rests" {
  expect walk_after("\x1b[A\x1b[B\x1b[D\x1b[C ") == read_walk("↑↓←→·")
  expect walk_after("wsad.") == read_walk("↑↓←→·")
}

test "u and Backspace take back a move, and r takes back all of them" {
  expect walk_after("dsdu\x7f") == [:right]
  expect walk_after("dsdr").is_empty() and walk_after("uu").is_empty()
}

test "Backspace undoes where it sends Ctrl-H too, and shows no hint" {
  expect turn_after(1, "dd\x08") == "turn 1" and not screen_after(1, "dd\x08").contains("Hint")
  expect turn_after(1, "dd\x08\x7f") == "turn 0"
}

test "undo puts the screen back, past both doors and from the exit" {
  keys = "dsssddwwsddddsddwdd"
  expect screen_after(5, keys).contains("Crossed in 19 turns")
  count = each(1..=keys.size)
  expect screen_after(5, keys + "u".repeat(count)) == screen_after(5, keys[..keys.size - count])
}

test "on turn 0, undo brings back the walk that a restart discarded, and then earlier ones" {
  for presses, walk in ["d", "", "s", "", "ddd", "dd", "d", "", ""] {
    expect screen_after(1, "dddrrsrd" + "u".repeat(presses)) == screen_after(1, walk)
  }
}

test "a room that was crossed and restarted is crossed again after undo" {
  expect screen_after(1, "{first_room_keys}ru").contains("Crossed in 9 turns")
}

test "each room keeps its walk and all that can be undone in it, and undo never changes rooms" {
  keys = "dddddsddd\rddrp"
  expect screen_after(1, keys) == screen_after(1, "dddddsddd")
  expect screen_after(1, keys).contains("Crossed in 9 turns")
  for presses, walk in ["", "dd", "d", "", ""] {
    expect screen_after(1, "{keys}n" + "u".repeat(presses)) == screen_after(2, walk)
  }
}

test "crossing a room ends the walk, and Enter leads to the next" {
  expect screen_after(1, first_room_keys).contains("Crossed in 9 turns, in perfect time!")
  expect screen_after(1, "dddd sdddd").contains("Crossed in 10 turns, 1 over par.")
  expect walk_after("{first_room_keys}aa").size == 9
  expect type_in(1, "{first_room_keys}\r").0.number == 2
  expect type_in(1, "d\r").0.number == 1
}

test "n and p change rooms" {
  expect screen_after(1, "nnp").contains("Room 2  Rest")
  expect type_in(1, "p").0.number == 1
  expect type_in(Int.max_value(), "n").0.number == Int.max_value()
}

test "generated rooms follow the lessons, and are the same on a second visit" {
  expect screen_after(5, "n").contains("Room 6  Canon in")
  expect screen_after(5, "nddnpr") == screen_after(6, "")
  expect screen_after(6, "ddnp") == screen_after(6, "dd")
}

test "the largest hall fits on the screen with the strip" {
  screen = screen_after(19, "")
  expect screen.contains("Fugue") and screen.contains("EXIT")
  expect screen.lines()[strip_top - 1].contains("▀▀▀▀▀")
}

test "a small terminal asks for more room" {
  expect type_in(1, "", (79, 24)).1.contains("at least 80 by 24")
  expect type_in(1, "", (80, 23)).1.contains("at least 80 by 24")
}

test "keys that are pressed while the terminal is too small are never played" {
  var game = App.new(2027, 1), session = ui.Session.new((80, 24))
  for (size, keys) in [((80, 24), "dd"), ((60, 20), "dnurh?"), ((80, 24), "")] {
    session.resize(size)
    session.send_keys(keys)
    _ = render(edit session, edit game)
  }

  expect render(edit session, edit game) == screen_after(1, "dd")
}

test "whenever the notice is up, no key changes anything, then or later" {
  size = each((79, 24), (80, 23), (200, 5), (20, 60), (1, 1), (0, 0))
  var game = App.new(2027, 1), session = ui.Session.new((80, 24))
  session.send_keys(each("", "dsrdd", "dd?", "dsd[[", first_room_keys))
  _ = render(edit session, edit game)
  (before, events) = (copy game, session.active_events())
  expect not events.is_empty()

  // These are all the keys that the game was listening for.
  session.resize(size)
  for event in events.filter(event => event is not :key(:char('q' | 'Q'), :plain)) {
    session.send_event(event)
    _ = render(edit session, edit game)
    expect game == before and not session.has_quit()
  }

  session.resize((80, 24))
  _ = render(edit session, edit game)
  expect game == before
}

test "keys work just when the game is shown, and q works at any size" (columns: u8, rows: u8) {
  var game = App.new(2027, 1), session = ui.Session.new((columns, rows))
  session.send_keys("d")
  is_shown = render(edit session, edit game).contains("Duet")
  expect is_shown == (columns >= 80 and rows >= 24)
    and is_shown == (game.visit.crossing.turn() == 1)
  session.send_keys("q")
  _ = render(edit session, edit game)
  expect session.has_quit()
}

test "it draws on a terminal of any size" (columns: u8, rows: u8) {
  _ = type_in(1, "d", (columns, rows))
}

fn strip_after(number: RoomNumber, keys: Str, seed: Int = 2027) -> List<Text> {
  (_, screen) = type_in(number, keys, seed: seed)
  screen.lines()[strip_top..strip_top + 5].map(line => "{line.trim_end()}")
}

test "the help covers the game, and nobody moves behind it" {
  expect screen_after(1, "?").contains("Your Slower Selves")
  expect walk_after("d?ddr") == [:right]
  expect walk_after("?{each("?", "\r", " ")}s") == [:down]
}

test "any keys leave a game that its walk accounts for" (choices: List<u8>) {
  var game = App.new(2027, 1), session = ui.Session.new((80, 24))
  _ = render(edit session, edit game)
  for choice in choices.first_items(40) {
    events = session.active_events()
    session.send_event(events[choice % events.size])
    _ = render(edit session, edit game)
    expect game.visit.crossing
      == Crossing.after_walk(game.visit.puzzle.room, game.visit.crossing.walk)
  }
}

table Press     | keys: Str   | arrows: Str {
  down          | "s"         | "↓"
  right         | "d"         | "→"
  across_room_1 | "ddddsdddd" | "→→→→↓→→→→"
  undo          | "u"         | ""
  restart       | "r"         | ""
  next          | "n"         | ""
  previous      | "p"         | ""
  enter         | "\r"        | ""
}

// The model keeps, for each room, every walk that has been on the screen and hasn't been undone.
test "no key but undo loses a walk, in any room" (presses: List<Press>) {
  set_time_limit(120s)  // Some sittings reach the generated rooms, which are slow to make.

  var game = App.new(2027, 1), session = ui.Session.new((80, 24))
  var histories = Map<Int, List<List<Move>>>(), number = 1
  for press in presses.first_items(40) + List<Press>.filled(10, :undo) {
    edit history = histories.get_or_insert(number, [[]])
    for move in read_walk(press.arrows) {
      walk = copy history[history.size - 1]
      if not Crossing.after_walk(game.visit.puzzle.room, walk).is_won() {
        history.push(walk + [move])
      }
    }

    shown = Crossing.after_walk(game.visit.puzzle.room, history[history.size - 1])
    match press {
      :down | :right | :across_room_1 => {}
      :undo => history.truncate(max(history.size - 1, 1))
      :restart => if shown.turn() > 0 { history.push([]) }
      :next => number += 1
      :previous => number = max(number - 1, 1)
      :enter => if shown.is_won() { number += 1 }
    }

    session.send_keys(press.keys)
    _ = render(edit session, edit game)
    expect game.number == number
    expect game.visit.crossing
      == Crossing.after_walk(game.visit.puzzle.room, histories.get(number)?.last() else [])
  }
}

// What the header says of the turn, such as "turn 2 of 4".
fn turn_after(number: RoomNumber, keys: Str, seed: Int = 2027) -> Text {
  (_, screen) = type_in(number, keys, seed: seed)
  score = screen.cut_text(" turn ").1 else panic("the header has no turn")
  "turn {score.cut_text(" · par").0}"
}

fn hall_after(number: RoomNumber, keys: Str) -> Text {
  screen_after(number, keys).lines()[hall_top..strip_top].join("\n")
}

test "the brackets and braces go to other turns, and never past either end" {
  expect screen_after(1, "dddd[[").lines()[0].trim_end().ends_with(" turn 2 of 4 · par 9")
  expect turn_after(1, "dddd[[]") == "turn 3 of 4"
  expect turn_after(1, `dddd[[]]{[`) == "turn 0 of 4"
  expect type_in(1, "dddd]").0 == type_in(1, "dddd").0
  expect screen_after(1, each("dddd[[]]", "dddd[[]]]", `dddd{}`)) == screen_after(1, "dddd")
  expect screen_after(1, `[]{}`) == screen_after(1, "")
}

test "the hall is as it was on the shown turn" {
  keys = "dsssddwwsddddsddwdd"
  turn = each(0..=keys.size)
  expect hall_after(5, keys + "[".repeat(keys.size - turn)) == hall_after(5, keys[..turn])
}

test "a crossed room has its advice while it's rewound, and Enter does nothing" {
  screen = screen_after(1, "{first_room_keys}[")
  expect not screen.contains("Crossed in") and screen.contains("Try walking right.")
  expect screen_after(1, "{first_room_keys}[\r") == screen
  expect type_in(1, "{first_room_keys}[]\r").0.number == 2
}

test "undo takes back the latest move, whichever turn is shown" {
  expect screen_after(1, each("ddd[u", `ddd{u`, "ddd[]u")) == screen_after(1, "dd")
}

test "r discards the whole walk from any turn, and undo brings back that turn too" {
  keys = each("ddd[", `ddd{`)
  expect screen_after(1, "{keys}r") == screen_after(1, "")
  expect screen_after(1, "{keys}rru") == screen_after(1, keys)
}

test "each room keeps its shown turn" {
  expect turn_after(1, "ddd[nssss[[[p") == "turn 2 of 3"
  expect turn_after(1, "ddd[nssss[[[pn") == "turn 1 of 4"
}

fn keys_after(number: RoomNumber, keys: Str) -> Text {
  as_keys(type_in(number, keys).0.visit.crossing.walk)
}

fn standing_after(number: RoomNumber, keys: Str) -> Text {
  "{keys_after(number, keys)}, {turn_after(number, keys)}"
}

test "a move replaces the marked one, and the later moves play out afresh" {
  expect not strip_after(4, "ddwdsddwdddd")[0].contains("♫")
  keys = `ddwdsddwdddd{s`
  expect standing_after(4, keys) == "sdwdsddwdddd, turn 1 of 12"
  expect strip_after(4, keys)[0].contains(" 8♫")
  expect strip_after(4, keys)[4].trim()
    == "Move 2 plays on turns 2, 4 and 8. The walk reaches the exit."
  expect screen_after(4, keys + "\r") == screen_after(4, keys)
  expect screen_after(4, keys + `}`).contains("Crossed in 12 turns, in perfect time!")
}

test "the arrows and Space replace it too" {
  expect standing_after(1, "ddd[[\x1b[B ") == "ds., turn 3"
}

test "the marked move's own key acts as ]" { expect type_in(1, `dsd{d`).0 == type_in(1, `dsd{]`).0 }

test "i inserts a rest" {
  expect not strip_after(2, "ddd.addddd")[0].contains("♫")
  keys = `ddd.addddd{]]]i`
  expect standing_after(2, keys) == "ddd..addddd, turn 3 of 11"
  expect strip_after(2, keys)[0].contains(" 6♫")
  expect screen_after(2, keys + `}`).contains("Crossed in 11 turns")
}

test "x deletes a move, and undo brings back the moves that were dropped after the exit" {
  expect not strip_after(1, ".ddddsddddww")[0].contains("♫")
  expect standing_after(1, `.ddddsddddww{x`) == "ddddsdddd, turn 0 of 9"
  expect standing_after(1, `.ddddsddddww{xu`) == ".ddddsddddww, turn 0 of 12"
}

test "a replaced move that reaches the exit crosses the room at once" {
  expect screen_after(1, "ddddsdddwaa[[[d") == screen_after(1, first_room_keys)
}

test "i and x do nothing unless she's rewound" {
  keys = each("", "dddd", "dddd[[]]", first_room_keys)
  expect type_in(1, "{keys}]ix").0 == type_in(1, keys).0
}

test "undo goes back through restarts, revisions and moves, each with its shown turn" {
  expect standing_after(1, `ddd{ds`) == "dsd, turn 2 of 3"
  for presses, standing in [", turn 0", "dsd, turn 2 of 3", "ddd, turn 1 of 3", "dd, turn 2"] {
    expect standing_after(1, `ddd{dsr` + "u".repeat(presses)) == standing
  }

  expect screen_after(1, "d[x") == screen_after(1, "")
  expect standing_after(1, each("d[xu", "d[xru")) == "d, turn 0 of 1"
}

test "a crossed room can be revised, and keeps that change while she's away" {
  keys = "ddddsdddd[[[w"
  expect standing_after(1, "{keys}np") == "ddddsdwdd, turn 7 of 9"
  expect strip_after(1, keys)[4].trim() == "Move 8 plays on turns 8, 16 and 32."
  expect standing_after(1, "{keys}npu") == "ddddsdddd, turn 6 of 9"
  expect strip_after(1, "{keys}npu")[4].trim()
    == "Move 7 plays on turns 7, 14 and 28. The walk reaches the exit."
}

test "the key line names [, and the other new keys are named just while she's rewound" {
  (keys, revising_keys) =
    each(("dd", ""), ("dd[", `[ back  ] forward  { start  } end  i insert a rest  x delete move`))
  lines = screen_after(1, keys).lines()
  expect lines[23].trim()
    == "←↑↓→ move space rest [ rewind u undo r restart n/p room h hint ? help q quit"
  expect lines[20].trim() == revising_keys
  expect lines[21..23].map(line => "{line.trim()}").join(" ") == lessons.all()[0].advice
}

test "the new keys are ignored in the help" {
  key = each(`[]{}ix`.char_list())
  expect screen_after(1, "dsdd[[?{key}?") == screen_after(1, "dsdd[[")
}

test "the game can be played with Caps Lock on" {
  expect turn_after(1, "DD[I") == "turn 1 of 3"
  expect turn_after(1, "DD[IU") == "turn 1 of 2"
  keys = "DD[IURDDDDSDDDD"
  expect screen_after(1, keys).contains("Crossed in 9 turns")
  expect screen_after(1, "{keys}N").contains("Room 2  Rest")
  expect screen_after(1, "{keys}NH").contains("Hint: go right →.")

  var game = App.new(2027, 1), session = ui.Session.new((80, 24))
  session.send_keys("{keys}NHQ")
  _ = render(edit session, edit game)
  expect session.has_quit()
}

// The game after one more key, and whether she has quit, for each kind of screen that can be up.
fn outcomes_of(key: Str) -> List<(App, Bool)> {
  var outcomes = List<(App, Bool)>()
  for keys in ["", "dsd[[", "ddh", "dd?", "nd", first_room_keys] {
    for size in [(80, 24), (60, 20)] {
      var game = type_in(1, keys).0, session = ui.Session.new(size)
      session.send_keys(key)
      _ = render(edit session, edit game)
      outcomes.push((game, session.has_quit()))
    }
  }

  outcomes
}

test "every capital does just what its small letter does, on every screen" {
  letter = each("abcdefghijklmnopqrstuvwxyz".char_list())
  expect outcomes_of("{letter.upper_ascii()}") == outcomes_of("{letter}")
}

test "a key does the same on every screen, whichever bytes the terminal sends for it" {
  (usual, other) = each(
    ("\x7f", "\x08"),
    ("\x1b[A", "\x1bOA"),
    ("\x1b[B", "\x1bOB"),
    ("\x1b[C", "\x1bOC"),
    ("\x1b[D", "\x1bOD"),
  )

  expect outcomes_of(other) == outcomes_of(usual)
}

// Types the keys in the first two rooms, and compares the game with the model after each.
fn check_sitting(keys: Str) {
  var game = App.new(2027, 1), session = ui.Session.new((80, 24))
  var desks = lessons.all()[..2].map(lesson => Desk { hall: lesson.room }), at = 0
  for key in keys.chars {
    if key == 'n' and at == 1 { continue }
    match key {
      'n' => at = 1
      'p' => at = 0
      else => desks[at].press(key)
    }

    session.send_keys("{key}")
    screen = render(edit session, edit game)
    model.Place { walk, turn } = desks[at].place
    expect game.visit.crossing.walk == walk and game.visit.shown_turn == turn
    expect screen.contains("Crossed in") == desks[at].is_crossed()

    // The hall is always as if she'd typed the moves so far, and on the last turn all the rest is.
    afresh = screen_after(at + 1, as_keys(walk[..turn]))
    expect screen.lines()[hall_top..strip_top] == afresh.lines()[hall_top..strip_top]
    if turn == walk.size { expect screen == afresh }
  }
}

test "any keys rewind, revise and undo as they do in the model" (choices: List<u8>) {
  set_time_limit(120s)  // Each key is checked by typing its whole walk again.

  keys = choices.first_items(12).map(choice => samples.phrase(choice)).join("")
  check_sitting(keys + "uuuuuu")
}

test "so does each revision of each move of a walk that nearly crosses" {
  (start, turns) = each((".ddddsddddww", 12), ("nddd.addddddw", 12))
  check_sitting(start + "[".repeat(each(1..=turns)) + each("i", "x", "s", "d") + `}uu`)
}
