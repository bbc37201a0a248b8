import random
import ./composer
import ./lessons
import ./model
import ./notation { read_room, read_walk }

fn read_puzzle(map: [Str], chords: [Str], arrows: Str) -> Puzzle {
  Puzzle.checked("", "", read_room(map, chords), read_walk(arrows)) else panic("it isn't a puzzle")
}

fn hint_after(given: Puzzle, arrows: Str) -> Hint? {
  choose(given, Crossing.after_walk(given.room, read_walk(arrows)))
}

// Follows the hints to the exit, compares each with the model's, and returns the walk that they
// make.
fn follow(given: Puzzle, start: [Move]) -> List<Move> {
  var now = Crossing.until_exit(given.room, start), seen = Set<List<Move>>()
  while not now.is_won() {
    expect not seen.has(now.walk)
    seen.add(now.walk)
    hint = choose(given, now) else panic("there's no hint")
    expect hint == model.hint(given.room, given.walk, now.walk)
    match hint {
      :play(move) => now.advance(move)
      :rewind(count) => for _ in 0..count { now.undo() }
    }
  }

  now.walk
}

test "the way out goes around walls, to the nearest exit" {
  given = read_puzzle(["@C1..#>", "hq#....", "###....", "###>..."], ["C"], "→→→→↓→→↑")
  expect follow(given, []) == read_walk("→→→↓↓↓")
  expect follow(given, read_walk("→→→↓→→")) == read_walk("→→→↓→→→↑")
}

test "of two shortest ways, the room's own comes first, but only while she's on its walk" {
  given = read_puzzle(["@C1..", "hq#.>"], ["C"], "→→→→↓")
  expect hint_after(given, "→→→") == :play(:right)
  expect hint_after(given, "→·→→") == :play(:down)
}

// Leaves the room's own walk on each of its turns, by up to 5 random moves.
fn check_detours(given: Puzzle, seed: Int) {
  var rng = random.new(seed)
  for turn in 0..given.par() {
    detour = List.filled_by(rng.below(6), _ => Move.all[rng.below(Move.all.size)])
    _ = follow(given, given.walk[..turn] + detour)
  }
}

test "the hints are the model's, and cross each lesson after any detour" (seed: Int) {
  for lesson in lessons.all() { check_detours(lesson, seed) }
}

test "so they do in each form of generated room" {
  seed = each(0..3)
  check_detours(composer.compose(seed, 2 * each(0..7)), seed)
}
