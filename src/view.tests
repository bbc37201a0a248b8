// A Session runs the view with no terminal.
import extra/tui { Style }
import ./app { RoomNumber }
import ./crossing { Crossing }
import ./lessons
import ./model { Desk }
import ./notation { read_room, read_walk }
import ./room { Figure, Note }

fn paint(edit session: ui.Session, edit game: App, support: ColorSupport = :true_color) -> Frame {
  session.render((edit provider) => with ui.View = edit provider { show(edit game, support) })
}

fn render(edit session: ui.Session, edit game: App) -> Text {
  paint(edit session, edit game).text()
}

// Returns the state and the screen after these keys are typed in a room.
fn type_in(
  number: RoomNumber,
  keys: Str,
  size: (Int, Int) = (80, 24),
  seed: Int = 2027,
) -> (App, Text) {
  var game = App.new(seed, number), session = ui.Session.new(size)
  session.send_keys(keys)
  screen = render(edit session, edit game)
  (game, screen)
}

fn walk_after(keys: Str) -> List<Move> { type_in(1, keys).0.visit.crossing.walk }

fn screen_after(number: RoomNumber, keys: Str) -> Text { type_in(number, keys).1 }

const first_room_keys = "ddddsdddd"

test "arrows and letters move, and Space rests" {
  expect walk_after("\x1b[A\x1b[B\x1b[D\x1b[C ") == read_walk("↑↓←→·")
  expect walk_after("wsad.") == read_walk("↑↓←→·")
}

test "u and Backspace take back a move, and r takes back all of them" {
  expect walk_after("dsdu\x7f") == [:right]
  expect walk_after("dsdr").is_empty() and walk_after("uu").is_empty()
}

test "Backspace undoes where it sends Ctrl-H too, and shows no hint" {
  expect turn_after(1, "dd\x08") == "turn 1" and not screen_after(1, "dd\x08").contains("Hint")
  expect turn_after(1, "dd\x08\x7f") == "turn 0"
}

test "undo puts the screen back, past both doors and from the exit" {
  keys = "dsssddwwsddddsddwdd"
  expect screen_after(5, keys).contains("Crossed in 19 turns")
  count = each(1..=keys.size)
  expect screen_after(5, keys + "u".repeat(count)) == screen_after(5, keys[..keys.size - count])
}

test "on turn 0, undo brings back the walk that a restart discarded, and then earlier ones" {
  for presses, walk in ["d", "", "s", "", "ddd", "dd", "d", "", ""] {
    expect screen_after(1, "dddrrsrd" + "u".repeat(presses)) == screen_after(1, walk)
  }
}

test "a room that was crossed and restarted is crossed again after undo" {
  expect screen_after(1, "{first_room_keys}ru").contains("Crossed in 9 turns")
}

test "each room keeps its walk and all that can be undone in it, and undo never changes rooms" {
  keys = "dddddsddd\rddrp"
  expect screen_after(1, keys) == screen_after(1, "dddddsddd")
  expect screen_after(1, keys).contains("Crossed in 9 turns")
  for presses, walk in ["", "dd", "d", "", ""] {
    expect screen_after(1, "{keys}n" + "u".repeat(presses)) == screen_after(2, walk)
  }
}

test "crossing a room ends the walk, and Enter leads to the next" {
  expect screen_after(1, first_room_keys).contains("Crossed in 9 turns, in perfect time!")
  expect screen_after(1, "dddd sdddd").contains("Crossed in 10 turns, 1 over par.")
  expect walk_after("{first_room_keys}aa").size == 9
  expect type_in(1, "{first_room_keys}\r").0.number == 2
  expect type_in(1, "d\r").0.number == 1
}

test "n and p change rooms" {
  expect screen_after(1, "nnp").contains("Room 2  Rest")
  expect type_in(1, "p").0.number == 1
  expect type_in(Int.max_value(), "n").0.number == Int.max_value()
}

test "generated rooms follow the lessons, and are the same on a second visit" {
  expect screen_after(5, "n").contains("Room 6  Canon in")
  expect screen_after(5, "nddnpr") == screen_after(6, "")
  expect screen_after(6, "ddnp") == screen_after(6, "dd")
}

test "the largest hall fits on the screen with the strip" {
  screen = screen_after(19, "")
  expect screen.contains("Fugue") and screen.contains("EXIT")
  expect screen.lines()[strip_top - 1].contains("▀▀▀▀▀")
}

test "a small terminal asks for more room" {
  expect type_in(1, "", (79, 24)).1.contains("at least 80 by 24")
  expect type_in(1, "", (80, 23)).1.contains("at least 80 by 24")
}

test "keys that are pressed while the terminal is too small are never played" {
  var game = App.new(2027, 1), session = ui.Session.new((80, 24))
  for (size, keys) in [((80, 24), "dd"), ((60, 20), "dnurh?"), ((80, 24), "")] {
    session.resize(size)
    session.send_keys(keys)
    _ = render(edit session, edit game)
  }

  expect render(edit session, edit game) == screen_after(1, "dd")
}

test "whenever the notice is up, no key changes anything, then or later" {
  size = each((79, 24), (80, 23), (200, 5), (20, 60), (1, 1), (0, 0))
  var game = App.new(2027, 1), session = ui.Session.new((80, 24))
  session.send_keys(each("", "dsrdd", "dd?", "dsd[[", first_room_keys))
  _ = render(edit session, edit game)
  (before, events) = (copy game, session.active_events())
  expect not events.is_empty()

  // These are all the keys that the game was listening for.
  session.resize(size)
  for event in events.filter(event => event is not :key(:char('q' | 'Q'), :plain)) {
    session.send_event(event)
    _ = render(edit session, edit game)
    expect game == before and not session.has_quit()
  }

  session.resize((80, 24))
  _ = render(edit session, edit game)
  expect game == before
}

test "keys work just when the game is shown, and q works at any size" (columns: u8, rows: u8) {
  var game = App.new(2027, 1), session = ui.Session.new((columns, rows))
  session.send_keys("d")
  is_shown = render(edit session, edit game).contains("Duet")
  expect is_shown == (columns >= 80 and rows >= 24)
    and is_shown == (game.visit.crossing.turn() == 1)
  session.send_keys("q")
  _ = render(edit session, edit game)
  expect session.has_quit()
}

test "it draws on a terminal of any size" (columns: u8, rows: u8) {
  _ = type_in(1, "d", (columns, rows))
}

fn strip_after(number: RoomNumber, keys: Str, seed: Int = 2027) -> List<Text> {
  (_, screen) = type_in(number, keys, seed: seed)
  screen.lines()[strip_top..strip_top + 5].map(line => "{line.trim_end()}")
}

test "h shows and hides hints" {
  expect screen_after(2, "h").contains("Hint: go right →.")
  expect screen_after(2, "hddd").contains("Hint: rest for a turn.")
  expect screen_after(2, "hdww").contains("rewind 2 turns with [.")
  expect screen_after(2, "hdww[").contains("rewind 1 turn with [.")
  expect not screen_after(2, "hh").contains("Hint") and not screen_after(2, "hn").contains("Hint")
}

test "showing and hiding hints between any keys changes nothing in the room" (
  presses: List<(u8, Bool)>,
) {
  var plain = "", with_hints = ""
  for (choice, toggles) in presses.first_items(12) {
    plain += phrases[choice % phrases.size]
    with_hints += phrases[choice % phrases.size] + if toggles { "h" } else { "" }
  }

  expect type_in(1, with_hints).0.visit == type_in(1, plain).0.visit
}

test "following the hints crosses a room from wherever the player has wandered" {
  var game = App.new(2027, each(1..=8))
  for move in read_walk(each("", "→→↓←·↑↑→→→→→")) { game.play(move) }
  game.show_turn(each(0, 5, 12))
  while game.visit.hint() is some(hint) {
    match hint {
      :play(move) => game.play(move)
      :rewind(_) => game.show_turn(game.visit.shown_turn - 1)
    }
  }

  expect game.visit.is_crossed()
}

test "the help covers the game, and nobody moves behind it" {
  expect screen_after(1, "?").contains("Your Slower Selves")
  expect walk_after("d?ddr") == [:right]
  expect walk_after("?{each("?", "\r", " ")}s") == [:down]
}

test "any keys leave a game that its walk accounts for" (choices: List<u8>) {
  var game = App.new(2027, 1), session = ui.Session.new((80, 24))
  _ = render(edit session, edit game)
  for choice in choices.first_items(40) {
    events = session.active_events()
    session.send_event(events[choice % events.size])
    _ = render(edit session, edit game)
    expect game.visit.crossing
      == Crossing.after_walk(game.visit.puzzle.room, game.visit.crossing.walk)
  }
}

table Press     | keys: Str   | arrows: Str {
  down          | "s"         | "↓"
  right         | "d"         | "→"
  across_room_1 | "ddddsdddd" | "→→→→↓→→→→"
  undo          | "u"         | ""
  restart       | "r"         | ""
  next          | "n"         | ""
  previous      | "p"         | ""
  enter         | "\r"        | ""
}

// The model keeps, for each room, every walk that has been on the screen and hasn't been undone.
test "no key but undo loses a walk, in any room" (presses: List<Press>) {
  set_time_limit(120s)  // Some sittings reach the generated rooms, which are slow to make.

  var game = App.new(2027, 1), session = ui.Session.new((80, 24))
  var histories = Map<Int, List<List<Move>>>(), number = 1
  for press in presses.first_items(40) + List<Press>.filled(10, :undo) {
    edit history = histories.get_or_insert(number, [[]])
    for move in read_walk(press.arrows) {
      walk = copy history[history.size - 1]
      if not Crossing.after_walk(game.visit.puzzle.room, walk).is_won() {
        history.push(walk + [move])
      }
    }

    shown = Crossing.after_walk(game.visit.puzzle.room, history[history.size - 1])
    match press {
      :down | :right | :across_room_1 => {}
      :undo => history.truncate(max(history.size - 1, 1))
      :restart => if shown.turn() > 0 { history.push([]) }
      :next => number += 1
      :previous => number = max(number - 1, 1)
      :enter => if shown.is_won() { number += 1 }
    }

    session.send_keys(press.keys)
    _ = render(edit session, edit game)
    expect game.number == number
    expect game.visit.crossing
      == Crossing.after_walk(game.visit.puzzle.room, histories.get(number)?.last() else [])
  }
}

// What the header says of the turn, such as "turn 2 of 4".
fn turn_after(number: RoomNumber, keys: Str, seed: Int = 2027) -> Text {
  (_, screen) = type_in(number, keys, seed: seed)
  score = screen.cut_text(" turn ").1 else panic("the header has no turn")
  "turn {score.cut_text(" · par").0}"
}

fn hall_after(number: RoomNumber, keys: Str) -> Text {
  screen_after(number, keys).lines()[hall_top..strip_top].join("\n")
}

test "the brackets and braces go to other turns, and never past either end" {
  expect screen_after(1, "dddd[[").lines()[0].trim_end().ends_with(" turn 2 of 4 · par 9")
  expect turn_after(1, "dddd[[]") == "turn 3 of 4"
  expect turn_after(1, `dddd[[]]{[`) == "turn 0 of 4"
  expect type_in(1, "dddd]").0 == type_in(1, "dddd").0
  expect screen_after(1, each("dddd[[]]", "dddd[[]]]", `dddd{}`)) == screen_after(1, "dddd")
  expect screen_after(1, `[]{}`) == screen_after(1, "")
}

test "the hall is as it was on the shown turn" {
  keys = "dsssddwwsddddsddwdd"
  turn = each(0..=keys.size)
  expect hall_after(5, keys + "[".repeat(keys.size - turn)) == hall_after(5, keys[..turn])
}

test "a crossed room has its advice while it's rewound, and Enter does nothing" {
  screen = screen_after(1, "{first_room_keys}[")
  expect not screen.contains("Crossed in") and screen.contains("Try walking right.")
  expect screen_after(1, "{first_room_keys}[\r") == screen
  expect type_in(1, "{first_room_keys}[]\r").0.number == 2
}

test "undo takes back the latest move, whichever turn is shown" {
  expect screen_after(1, each("ddd[u", `ddd{u`, "ddd[]u")) == screen_after(1, "dd")
}

test "r discards the whole walk from any turn, and undo brings back that turn too" {
  keys = each("ddd[", `ddd{`)
  expect screen_after(1, "{keys}r") == screen_after(1, "")
  expect screen_after(1, "{keys}rru") == screen_after(1, keys)
}

test "each room keeps its shown turn" {
  expect turn_after(1, "ddd[nssss[[[p") == "turn 2 of 3"
  expect turn_after(1, "ddd[nssss[[[pn") == "turn 1 of 4"
}

// A walk, written as the keys that would type it.
fn as_keys(walk: [Move]) -> Text { walk.map(move => "{model.key_of(move)}").join("") }

fn keys_after(number: RoomNumber, keys: Str) -> Text {
  as_keys(type_in(number, keys).0.visit.crossing.walk)
}

fn standing_after(number: RoomNumber, keys: Str) -> Text {
  "{keys_after(number, keys)}, {turn_after(number, keys)}"
}

test "a move replaces the marked one, and the later moves play out afresh" {
  expect not strip_after(4, "ddwdsddwdddd")[0].contains("♫")
  keys = `ddwdsddwdddd{s`
  expect standing_after(4, keys) == "sdwdsddwdddd, turn 1 of 12"
  expect strip_after(4, keys)[0].contains(" 8♫")
  expect strip_after(4, keys)[4].trim()
    == "Move 2 plays on turns 2, 4 and 8. The walk reaches the exit."
  expect screen_after(4, keys + "\r") == screen_after(4, keys)
  expect screen_after(4, keys + `}`).contains("Crossed in 12 turns, in perfect time!")
}

test "the arrows and Space replace it too" {
  expect standing_after(1, "ddd[[\x1b[B ") == "ds., turn 3"
}

test "the marked move's own key acts as ]" { expect type_in(1, `dsd{d`).0 == type_in(1, `dsd{]`).0 }

test "i inserts a rest" {
  expect not strip_after(2, "ddd.addddd")[0].contains("♫")
  keys = `ddd.addddd{]]]i`
  expect standing_after(2, keys) == "ddd..addddd, turn 3 of 11"
  expect strip_after(2, keys)[0].contains(" 6♫")
  expect screen_after(2, keys + `}`).contains("Crossed in 11 turns")
}

test "x deletes a move, and undo brings back the moves that were dropped after the exit" {
  expect not strip_after(1, ".ddddsddddww")[0].contains("♫")
  expect standing_after(1, `.ddddsddddww{x`) == "ddddsdddd, turn 0 of 9"
  expect standing_after(1, `.ddddsddddww{xu`) == ".ddddsddddww, turn 0 of 12"
}

test "a replaced move that reaches the exit crosses the room at once" {
  expect screen_after(1, "ddddsdddwaa[[[d") == screen_after(1, first_room_keys)
}

test "i and x do nothing unless she's rewound" {
  keys = each("", "dddd", "dddd[[]]", first_room_keys)
  expect type_in(1, "{keys}]ix").0 == type_in(1, keys).0
}

test "undo goes back through restarts, revisions and moves, each with its shown turn" {
  expect standing_after(1, `ddd{ds`) == "dsd, turn 2 of 3"
  for presses, standing in [", turn 0", "dsd, turn 2 of 3", "ddd, turn 1 of 3", "dd, turn 2"] {
    expect standing_after(1, `ddd{dsr` + "u".repeat(presses)) == standing
  }

  expect screen_after(1, "d[x") == screen_after(1, "")
  expect standing_after(1, each("d[xu", "d[xru")) == "d, turn 0 of 1"
}

test "a crossed room can be revised, and keeps that change while she's away" {
  keys = "ddddsdddd[[[w"
  expect standing_after(1, "{keys}np") == "ddddsdwdd, turn 7 of 9"
  expect strip_after(1, keys)[4].trim() == "Move 8 plays on turns 8, 16 and 32."
  expect standing_after(1, "{keys}npu") == "ddddsdddd, turn 6 of 9"
  expect strip_after(1, "{keys}npu")[4].trim()
    == "Move 7 plays on turns 7, 14 and 28. The walk reaches the exit."
}

test "hints go by the moves up to the shown turn" {
  expect screen_after(1, "dddddsddh").contains("Hint: go right →.")
  expect screen_after(1, "dddddsddh[[[[").contains("Hint: go down ↓.")
  keys = "dddddsddh[[[[s"
  expect standing_after(1, keys) == "ddddssdd, turn 5 of 8"
  expect screen_after(1, keys).contains("Hint: go right →.")
  expect screen_after(1, "{keys}dddd").contains("Crossed in 9 turns")
}

// The keys that the hint on this screen asks for.
fn hinted_keys(screen: Str) -> Text {
  hint = screen.lines()[message_top..message_top + 2].join(" ")
  for (words, key) in [
    ("go up", "w"),
    ("go down", "s"),
    ("go left", "a"),
    ("go right", "d"),
    ("rest for", " "),
  ] {
    if hint.contains("Hint: {words}") { return key }
  }

  count = hint.cut_text("rewind ").1?.cut(' ').0.to_int() else panic("there's no hint")
  "[".repeat(count)
}

// Follows the hints that are on the screen after these keys, and reads a new one before every key.
// Returns the keys that they named, and what's said at the exit, as in "wd: Crossed in 9 turns".
fn hinted_way(number: RoomNumber, keys: Str, seed: Int = 2027) -> Text {
  var game = type_in(number, keys, seed: seed).0, session = ui.Session.new((80, 24)), way = ""
  for _ in 0..100 {
    screen = render(edit session, edit game)
    if screen.contains("Crossed in") {
      return "{way}: {screen.lines()[message_top].trim().cut(',').0}"
    }

    key = hinted_keys(screen).first_bytes(1)
    way += key
    session.send_keys(key)
  }

  panic("the hints go on and on: {way}")
}

test "one step from the exit, the hint is that step" {
  expect screen_after(1, "dddddsddh").lines()[message_top].trim()
    == "Hint: go right →. Press h to hide hints."
  expect hinted_way(1, "dddddsddh") == "d: Crossed in 9 turns"
}

test "of two shortest ways, the hints take the room's own, or else the first" {
  expect hinted_way(1, "ddddsssh") == "wwdddd: Crossed in 13 turns"
  expect type_in(9, "waawasawdddwdddwsh", seed: 0).1.contains("Hint: go right →.")
}

test "if one step opens a door, the hint is that step" {
  expect screen_after(2, "dddsah").lines()[message_top].trim()
    == "Hint: go up ↑. Press h to hide hints."
  expect type_in(2, "dddsahw").0.visit.crossing.opened_on == [some(6)]
  expect hinted_way(2, "dddsah") == "wddddd: Crossed in 11 turns"
}

test "no step opens the door if she's already standing on its note" {
  expect screen_after(1, "d.dddh").contains("rewind 4 turns with [.")
}

test "a door that opens after the shown turn isn't open yet" {
  expect screen_after(1, "adddwdh").contains("Hint: go down ↓.")
  expect screen_after(1, "adddwdh[").contains("Hint: go right →.")
  expect screen_after(1, "adddwdh[[").contains("rewind 4 turns with [.")
}

test "a step that would open only the first of two doors isn't hinted, and the rewind counts down" {
  expect type_in(5, "ssddds").0.visit.crossing.opened_on == [some(6), none]
  expect hinted_way(5, "ssdddh") == "[[[[[dsssddwwsddddsddwdd: Crossed in 19 turns"
  for presses, turns in ["5 turns", "4 turns", "3 turns", "2 turns", "1 turn"] {
    expect screen_after(5, "ssdddh" + "[".repeat(presses)).contains("rewind {turns} with [.")
  }

  expect screen_after(5, "ssdddh[[[[[").contains("Hint: go right →.")
}

test "nor is it one move from the room's own walk" {
  expect hinted_way(17, "dh", seed: 3).ends_with(": Crossed in 30 turns")
  expect type_in(17, "dh", seed: 3).1.contains("rewind 1 turn with [.")
  expect type_in(17, "dh[", seed: 3).1.contains("Hint: go up ↑.")
}

test "a rewind stops early if a step would open the only door" {
  expect screen_after(2, "dddsaah").contains("rewind 3 turns with [.")
  expect screen_after(2, "dddsaah[").contains("Hint: go up ↑.")
  expect hinted_way(2, "dddsaah") == "[wddddd: Crossed in 11 turns"
}

test "the step may open the last of three doors" {
  keys = "ssdwdwasdwdddwddsssawddwdddh"
  expect type_in(18, "{keys}s", seed: 6).0.visit.crossing.opened_on[2] == 28
  expect hinted_way(18, keys, seed: 6) == "swwddd: Crossed in 33 turns"
}

test "on the room's own walk, the hint is its next move, though another would open the last door" {
  keys = "awwddwwasdssaddwdddd.adh"
  expect type_in(19, "{keys}w", seed: 305).0.visit.crossing.are_all_doors_open()
  expect hinted_way(19, keys, seed: 305) == "dsdddsddd: Crossed in 32 turns"
}

test "so the hints make par from turn 0, in rooms where that step leads the long way round" {
  (seed, number) = each((305, 19), (1928, 18), (2295, 20))
  par = App.new(seed, number).visit.puzzle.par()
  expect hinted_way(number, "h", seed: seed).ends_with(": Crossed in {par} turns")
}

test "the caption may name a door's step that the hint passes over" {
  expect type_in(11, "dd", seed: 20).0.visit.crossing.opened_on == [some(2), none]
  expect type_in(11, "ddh", seed: 20).1.contains("rewind 1 turn with [.")
  screen = type_in(11, "dh", seed: 20).1
  expect screen.contains("step onto C with your next move.") and screen.contains("Hint: go down ↓.")
  own = App.new(20, 11).visit.puzzle.walk
  expect hinted_way(11, "h", seed: 20)
    == "{as_keys(own).replace(".", " ")}: Crossed in {own.size} turns"
}

test "pressing each key that the screen's hints name crosses the room, after any keys" (
  choices: List<u8>,
  lesson: u8,
) {
  var game = App.new(2027, 1 + lesson % lessons.count), session = ui.Session.new((80, 24))
  pool = `wasddd.[[]{}ixur`.char_list()
  for move in copy game.visit.puzzle.walk[..lesson % game.visit.puzzle.par()] { game.play(move) }
  session.send_keys(
    choices.first_items(20).map(choice => "{pool[choice % pool.size]}").join("") + "h"
  )
  given = copy game.visit.puzzle
  _ = render(edit session, edit game)
  for _ in 0..game.visit.shown_turn + given.par() {
    screen = render(edit session, edit game)
    if screen.contains("Crossed in") { break }
    expect hinted_keys(screen)
      == match model.hint(given.room, given.walk, game.visit.shown_moves()) {
        :play(move) => as_keys([move]).replace(".", " ")
        :rewind(count) => "[".repeat(count)
      }

    session.send_keys(hinted_keys(screen).first_bytes(1))
  }

  expect render(edit session, edit game).contains("Crossed in")
}

test "the key line names [, and the other new keys are named just while she's rewound" {
  (keys, revising_keys) =
    each(("dd", ""), ("dd[", `[ back  ] forward  { start  } end  i insert a rest  x delete move`))
  lines = screen_after(1, keys).lines()
  expect lines[23].trim()
    == "←↑↓→ move space rest [ rewind u undo r restart n/p room h hint ? help q quit"
  expect lines[20].trim() == revising_keys
  expect lines[21..23].map(line => "{line.trim()}").join(" ") == lessons.all()[0].advice
}

test "the new keys are ignored in the help" {
  key = each(`[]{}ix`.char_list())
  expect screen_after(1, "dsdd[[?{key}?") == screen_after(1, "dsdd[[")
}

test "the game can be played with Caps Lock on" {
  expect turn_after(1, "DD[I") == "turn 1 of 3"
  expect turn_after(1, "DD[IU") == "turn 1 of 2"
  keys = "DD[IURDDDDSDDDD"
  expect screen_after(1, keys).contains("Crossed in 9 turns")
  expect screen_after(1, "{keys}N").contains("Room 2  Rest")
  expect screen_after(1, "{keys}NH").contains("Hint: go right →.")

  var game = App.new(2027, 1), session = ui.Session.new((80, 24))
  session.send_keys("{keys}NHQ")
  _ = render(edit session, edit game)
  expect session.has_quit()
}

// The game after one more key, and whether she has quit, for each kind of screen that can be up.
fn outcomes_of(key: Str) -> List<(App, Bool)> {
  var outcomes = List<(App, Bool)>()
  for keys in ["", "dsd[[", "ddh", "dd?", "nd", first_room_keys] {
    for size in [(80, 24), (60, 20)] {
      var game = type_in(1, keys).0, session = ui.Session.new(size)
      session.send_keys(key)
      _ = render(edit session, edit game)
      outcomes.push((game, session.has_quit()))
    }
  }

  outcomes
}

test "every capital does just what its small letter does, on every screen" {
  letter = each("abcdefghijklmnopqrstuvwxyz".char_list())
  expect outcomes_of("{letter.upper_ascii()}") == outcomes_of("{letter}")
}

test "a key does the same on every screen, whichever bytes the terminal sends for it" {
  (usual, other) = each(
    ("\x7f", "\x08"),
    ("\x1b[A", "\x1bOA"),
    ("\x1b[B", "\x1bOB"),
    ("\x1b[C", "\x1bOC"),
    ("\x1b[D", "\x1bOD"),
  )

  expect outcomes_of(other) == outcomes_of(usual)
}

// Types the keys in the first two rooms, and compares the game with the model after each.
fn check_sitting(keys: Str) {
  var game = App.new(2027, 1), session = ui.Session.new((80, 24))
  var desks = lessons.all()[..2].map(lesson => Desk { hall: lesson.room }), at = 0
  for key in keys.chars {
    if key == 'n' and at == 1 { continue }
    match key {
      'n' => at = 1
      'p' => at = 0
      else => desks[at].press(key)
    }

    session.send_keys("{key}")
    screen = render(edit session, edit game)
    model.Place { walk, turn } = desks[at].place
    expect game.visit.crossing.walk == walk and game.visit.shown_turn == turn
    expect screen.contains("Crossed in") == desks[at].is_crossed()

    // The hall is always as if she'd typed the moves so far, and on the last turn all the rest is.
    afresh = screen_after(at + 1, as_keys(walk[..turn]))
    expect screen.lines()[hall_top..strip_top] == afresh.lines()[hall_top..strip_top]
    if turn == walk.size { expect screen == afresh }
  }
}

// Some of these begin with a walk that one revision takes to the exit, with moves to spare.
const phrases: List<Text> = [
  "w",
  "a",
  "s",
  "d",
  ".",
  "[",
  "[[[",
  "]",
  `{`,
  `}`,
  "i",
  "x",
  "u",
  "r",
  "n",
  "p",
  "rddddsdddd",
  `r.ddddsddddww{`,
  `rddd.adddddw{]]]`,
]

test "any keys rewind, revise and undo as they do in the model" (choices: List<u8>) {
  set_time_limit(120s)  // Each key is checked by typing its whole walk again.

  keys = choices.first_items(12).map(choice => phrases[choice % phrases.size]).join("")
  check_sitting(keys + "uuuuuu")
}

test "so does each revision of each move of a walk that nearly crosses" {
  (start, turns) = each((".ddddsddddww", 12), ("nddd.addddddw", 12))
  check_sitting(start + "[".repeat(each(1..=turns)) + each("i", "x", "s", "d") + `}uu`)
}
