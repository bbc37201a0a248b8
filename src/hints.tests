import random
import ./app { App }
import ./composer
import ./lessons
import ./model { as_keys }
import ./notation { read_room, read_walk }
import ./samples
import ./sitting { Sitting, play, resume, usual_seed }

fn read_puzzle(map: [Str], chords: [Str], arrows: Str) -> Puzzle {
  Puzzle.checked("", "", read_room(map, chords), read_walk(arrows)) else panic("it isn't a puzzle")
}

fn hint_after(given: Puzzle, arrows: Str) -> Hint? {
  choose(given, Crossing.after_walk(given.room, read_walk(arrows)))
}

// Follows the hints to the exit, one key at a time, compares each with the model's, and returns the
// walk that they make.
fn follow(given: Puzzle, start: [Move]) -> List<Move> {
  var now = Crossing.until_exit(given.room, start), has_moved = false
  var seen = Set<List<Move>>()
  while not now.is_won() {
    expect not seen.has(now.walk)
    seen.add(now.walk)
    hint = choose(given, now) else panic("there's no hint")
    expect hint == model.hint(given.room, given.walk, now.walk)
    match hint {
      :play(move) => {
        now.advance(move)
        has_moved = true
      }
      :rewind(_) => {
        expect not has_moved
        now.undo()
      }
    }
  }

  now.walk
}

test "a hint gives the next move, or the number of turns to rewind" {
  given = read_puzzle(["@.#C1>", "h...##", "q#####"], ["C"], "→·↓→→↑→→")
  expect hint_after(given, "") == :play(:right) and hint_after(given, "→") == :play(:rest)
  expect hint_after(given, "→↓→") == :rewind(2) and hint_after(given, "↓·→→↑") == :rewind(5)
  expect hint_after(given, "→·↓→→↑→→") is none
}

test "the way out goes around walls, to the nearest exit" {
  given = read_puzzle(["@C1..#>", "hq#....", "###....", "###>..."], ["C"], "→→→→↓→→↑")
  expect follow(given, []) == read_walk("→→→↓↓↓")
  expect follow(given, read_walk("→→→↓→→")) == read_walk("→→→↓→→→↑")
}

test "of two shortest ways, the room's own comes first, but only while she's on its walk" {
  given = read_puzzle(["@C1..", "hq#.>"], ["C"], "→→→→↓")
  expect hint_after(given, "→→→") == :play(:right)
  expect hint_after(given, "→·→→") == :play(:down)
}

test "of two steps that open a door, the room's own comes first, but only while she's on its walk" {
  given = read_puzzle(["C#hq", "@C1>"], ["C"], "→→→")
  expect hint_after(given, "") == :play(:right) and hint_after(given, "·") == :play(:up)
}

test "a step isn't hinted for a door that the echoes open anyway, but it is for another" {
  // After a move right, ½ sounds E on the next turn.
  given = read_puzzle(["@.1C2>", "#E####", "####hE", "q#####"], ["E", "C"], "·→··→→→→")
  expect hint_after(given, "→") == :rewind(1)
  other = read_puzzle(["@.1C2>", "#C####", "####hE", "q#####"], ["E", "C"], "·→··→→→→")
  expect hint_after(other, "→") == :play(:down)
}

test "a step isn't hinted if the echoes open the last door anyway" {
  given = read_puzzle(["@.1>", "#E##", "##hE", "q###"], ["E"], "·→··→→")
  expect hint_after(given, "→") == :rewind(1)
}

test "a step that would leave a door shut isn't hinted" {
  given = read_puzzle(["E#hq##", "@C1E2>"], ["C", "E"], "→→→→→")
  expect hint_after(given, "·") == :rewind(1)
}

test "a step that opens one door isn't hinted, even if her next steps could open the others" {
  given = read_puzzle(["#E#hq###", "@CEG123>"], ["C", "E", "G"], "·→→→→→→→")
  expect hint_after(given, "→") == :rewind(1) and follow(given, []) == given.walk
}

test "the hints don't leave the room's own walk, even to open every door" {
  given = read_puzzle(["@C1>", "hq##"], ["C"], "··→→→")
  expect follow(given, []) == given.walk
}

test "the hints don't leave the room's own walk to open one of two doors" {
  map = each(["@C1E2>", "hq####"], ["@CE12>", "hq####"], ["C#hq##", "@CE12>"])
  given = read_puzzle(map, ["C", "E"], "··→→→→→")
  expect follow(given, []) == given.walk
}

test "the hints are the model's, and cross a room that's crowded with chimes" (start: List<Move>) {
  map = ["@CEG####", "GEhC123>", "CGqE####"]
  given = read_puzzle(map, ["CE", "EG", "CG"], "·→↓←←→→→↑←→↓→→→→")
  _ = follow(given, start.first_items(20))
}

// Any chime opens the door, and some of these walks pass one that's further from the exit.
test "from turn 0 the hints make par, whichever walk of 7 moves the room was built around" {
  hall = read_room(["C..C##", "..@.1>", "C..C##", "hq####"], ["C"])
  var starts: List<List<Move>> = [[]]
  for _ in 0..5 {
    starts = starts.flat_map(start => Move.all.map(move => start + [move]))
  }

  puzzles = starts.filter_map(start => Puzzle.checked("", "", hall, start + read_walk("→→")))
  expect puzzles.size > 100
  for given in puzzles { expect follow(given, []).size <= given.par() }
}

// Leaves the room's own walk on each of its turns, by up to 5 random moves.
fn check_detours(given: Puzzle, seed: Int) {
  var rng = random.new(seed)
  expect follow(given, []).size <= given.par()
  for turn in 0..given.par() {
    detour = List.filled_by(rng.below(6), _ => Move.all[rng.below(Move.all.size)])
    _ = follow(given, given.walk[..turn] + detour)
  }
}

test "the hints are the model's, and cross each lesson after any detour" (seed: Int) {
  for lesson in lessons.all() { check_detours(lesson, seed) }
}

test "the hints are the model's, and cross each form of generated room after any detour" {
  seed = each(0..3)
  check_detours(composer.compose(seed, 2 * each(0..7)), seed)
}

test "following the hints crosses a room from wherever the player has wandered" {
  var game = App.new(usual_seed, each(1..=8))
  for move in read_walk(each("", "→→↓←·↑↑→→→→→")) { game.play(move) }
  game.show_turn(each(0, 5, 12))
  while game.visit.hint() is some(hint) {
    match hint {
      :play(move) => game.play(move)
      :rewind(_) => game.show_turn(game.visit.shown_turn - 1)
    }
  }

  expect game.visit.is_crossed()
}

// The remaining tests play the game, and read the hints off the screen.

// The keys that the hint on the screen asks for.
fn Sitting.hinted_keys(self) -> Text {
  hint = @message()
  for (words, key) in [
    ("go up", "w"),
    ("go down", "s"),
    ("go left", "a"),
    ("go right", "d"),
    ("rest for", " "),
  ] {
    if hint.contains("Hint: {words}") { return key }
  }

  count = hint.cut_text("rewind ").1?.cut(' ').0.to_int() else panic("there's no hint")
  "[".repeat(count)
}

// Follows the hints that are on the screen, and reads a new one before every key. Returns the keys
// that they named, and what's said at the exit, as in "wd: Crossed in 9 turns".
fn hinted_way(take sitting: Sitting) -> Text {
  var way = ""
  for _ in 0..100 {
    if sitting.shows("Crossed in") { return "{way}: {sitting.message().cut(',').0}" }
    key = sitting.hinted_keys().first_bytes(1)
    way += key
    sitting.press(key)
  }

  panic("the hints go on and on: {way}")
}

test "h shows and hides hints" {
  expect play(2, "h").shows("Hint: go right →.")
  expect play(2, "hddd").shows("Hint: rest for a turn.")
  expect play(2, "hdww").shows("rewind 2 turns with [.")
  expect play(2, "hdww[").shows("rewind 1 turn with [.")
  expect not play(2, "hh").shows("Hint") and not play(2, "hn").shows("Hint")
}

test "the hints stay on through a restart, an undo and a crossing, which has none" {
  go_right = "Hint: go right →. Press h to hide hints."
  var sitting = play(1, "hddr")
  expect sitting.message() == go_right
  sitting.press("u")
  expect sitting.message() == go_right
  sitting.press("ddsdddd")
  expect sitting.shows("Crossed in 9 turns") and not sitting.shows("Hint")
  sitting.press("[")
  expect sitting.message() == go_right
}

test "showing and hiding hints between any keys changes nothing in the room" (
  presses: List<(u8, Bool)>,
) {
  var plain = "", with_hints = ""
  for (choice, toggles) in presses.first_items(12) {
    plain += samples.phrase(choice)
    with_hints += samples.phrase(choice) + if toggles { "h" } else { "" }
  }

  expect play(1, with_hints).game.visit == play(1, plain).game.visit
}

test "hints go by the moves up to the shown turn" {
  expect play(1, "dddddsddh").shows("Hint: go right →.")
  expect play(1, "dddddsddh[[[[").shows("Hint: go down ↓.")
  keys = "dddddsddh[[[[s"
  expect play(1, keys).standing() == "ddddssdd, turn 5 of 8"
  expect play(1, keys).shows("Hint: go right →.")
  expect play(1, "{keys}dddd").shows("Crossed in 9 turns")
}

test "one step from the exit, the hint is that step" {
  expect play(1, "dddddsddh").message() == "Hint: go right →. Press h to hide hints."
  expect hinted_way(play(1, "dddddsddh")) == "d: Crossed in 9 turns"
}

test "of two shortest ways, the hints take the room's own, or else the first" {
  expect hinted_way(play(1, "ddddsssh")) == "wwdddd: Crossed in 13 turns"
  expect play(9, "waawasawdddwdddwsh", seed: 0).shows("Hint: go right →.")
}

test "if one step opens a door, the hint is that step" {
  expect play(2, "dddsah").message() == "Hint: go up ↑. Press h to hide hints."
  expect play(2, "dddsahw").game.visit.crossing.opened_on == [some(6)]
  expect hinted_way(play(2, "dddsah")) == "wddddd: Crossed in 11 turns"
}

test "no step opens the door if she's already standing on its note" {
  expect play(1, "d.dddh").shows("rewind 4 turns with [.")
}

test "a door that opens after the shown turn isn't open yet" {
  expect play(1, "adddwdh").shows("Hint: go down ↓.")
  expect play(1, "adddwdh[").shows("Hint: go right →.")
  expect play(1, "adddwdh[[").shows("rewind 4 turns with [.")
}

test "a step that would open only the first of two doors isn't hinted, and the rewind counts down" {
  expect play(5, "ssddds").game.visit.crossing.opened_on == [some(6), none]
  expect hinted_way(play(5, "ssdddh")) == "[[[[[dsssddwwsddddsddwdd: Crossed in 19 turns"
  for presses, turns in ["5 turns", "4 turns", "3 turns", "2 turns", "1 turn"] {
    expect play(5, "ssdddh" + "[".repeat(presses)).shows("rewind {turns} with [.")
  }

  expect play(5, "ssdddh[[[[[").shows("Hint: go right →.")
}

test "one move off the room's own walk, a step that would leave a door shut isn't hinted" {
  expect hinted_way(play(17, "dh", seed: 3)).ends_with(": Crossed in 30 turns")
  expect play(17, "dh", seed: 3).shows("rewind 1 turn with [.")
  expect play(17, "dh[", seed: 3).shows("Hint: go up ↑.")
}

test "a rewind stops early if a step would open the only door" {
  expect play(2, "dddsaah").shows("rewind 3 turns with [.")
  expect play(2, "dddsaah[").shows("Hint: go up ↑.")
  expect hinted_way(play(2, "dddsaah")) == "[wddddd: Crossed in 11 turns"
}

test "the hinted step may open the last of three doors" {
  keys = "ssdwdwasdwdddwddsssawddwdddh"
  expect play(18, "{keys}s", seed: 6).game.visit.crossing.opened_on[2] == 28
  expect hinted_way(play(18, keys, seed: 6)) == "swwddd: Crossed in 33 turns"
}

test "on the room's own walk, the hint is its next move, though another would open the last door" {
  keys = "awwddwwasdssaddwdddd.adh"
  expect play(19, "{keys}w", seed: 305).game.visit.crossing.are_all_doors_open()
  expect hinted_way(play(19, keys, seed: 305)) == "dsdddsddd: Crossed in 32 turns"
}

test "the hints make par from turn 0, in rooms where a door's step leads the long way round" {
  (seed, number) = each((305, 19), (1928, 18), (2295, 20))
  par = App.new(seed, number).visit.puzzle.par()
  expect hinted_way(play(number, "h", seed: seed)).ends_with(": Crossed in {par} turns")
}

test "the caption may name a door's step that the hint passes over" {
  expect play(11, "dd", seed: 20).game.visit.crossing.opened_on == [some(2), none]
  expect play(11, "ddh", seed: 20).shows("rewind 1 turn with [.")
  sitting = play(11, "dh", seed: 20)
  expect sitting.shows("step onto C with your next move.") and sitting.shows("Hint: go down ↓.")
  own = App.new(20, 11).visit.puzzle.walk
  expect hinted_way(play(11, "h", seed: 20))
    == "{as_keys(own).replace(".", " ")}: Crossed in {own.size} turns"
}

test "pressing each key that the screen's hints name crosses the room, after any keys" (
  choices: List<u8>,
  lesson: u8,
) {
  var game = App.new(usual_seed, 1 + lesson % lessons.count)
  given = copy game.visit.puzzle
  for move in given.walk[..lesson % given.par()] { game.play(move) }
  pool = `wasddd.[[]{}ixur`.char_list()
  keys = choices.first_items(20).map(choice => "{pool[choice % pool.size]}").join("")
  var sitting = resume(game, "{keys}h")
  for _ in 0..sitting.game.visit.shown_turn + given.par() {
    if sitting.shows("Crossed in") { break }
    expect sitting.hinted_keys()
      == match model.hint(given.room, given.walk, sitting.game.visit.shown_moves()) {
        :play(move) => as_keys([move]).replace(".", " ")
        :rewind(count) => "[".repeat(count)
      }

    sitting.press(sitting.hinted_keys().first_bytes(1))
  }

  expect sitting.shows("Crossed in")
}
