import random
import ./composer
import ./lessons
import ./model
import ./notation { read_room, read_walk }

fn read_puzzle(map: [Str], chords: [Str], arrows: Str) -> Puzzle {
  Puzzle.checked("", "", read_room(map, chords), read_walk(arrows)) else panic("it isn't a puzzle")
}

fn hint_after(given: Puzzle, arrows: Str) -> Hint? {
  choose(given, Crossing.after_walk(given.room, read_walk(arrows)))
}

// Follows the hints to the exit, one key at a time, compares each with the model's, and returns the
// walk that they make.
fn follow(given: Puzzle, start: [Move]) -> List<Move> {
  var now = Crossing.until_exit(given.room, start), has_moved = false
  var seen = Set<List<Move>>()
  while not now.is_won() {
    expect not seen.has(now.walk)
    seen.add(now.walk)
    hint = choose(given, now) else panic("there's no hint")
    expect hint == model.hint(given.room, given.walk, now.walk)
    match hint {
      :play(move) => {
        now.advance(move)
        has_moved = true
      }
      :rewind(_) => {
        expect not has_moved
        now.undo()
      }
    }
  }

  now.walk
}

test "the way out goes around walls, to the nearest exit" {
  given = read_puzzle(["@C1..#>", "hq#....", "###....", "###>..."], ["C"], "→→→→↓→→↑")
  expect follow(given, []) == read_walk("→→→↓↓↓")
  expect follow(given, read_walk("→→→↓→→")) == read_walk("→→→↓→→→↑")
}

test "of two shortest ways, the room's own comes first, but only while she's on its walk" {
  given = read_puzzle(["@C1..", "hq#.>"], ["C"], "→→→→↓")
  expect hint_after(given, "→→→") == :play(:right)
  expect hint_after(given, "→·→→") == :play(:down)
}

test "of two steps that open a door, the room's own comes first, but only while she's on its walk" {
  given = read_puzzle(["C#hq", "@C1>"], ["C"], "→→→")
  expect hint_after(given, "") == :play(:right) and hint_after(given, "·") == :play(:up)
}

test "a step isn't hinted for a door that the echoes open anyway, but it is for another" {
  // After a move right, ½ sounds E on the next turn.
  given = read_puzzle(["@.1C2>", "#E####", "####hE", "q#####"], ["E", "C"], "·→··→→→→")
  expect hint_after(given, "→") == :rewind(1)
  other = read_puzzle(["@.1C2>", "#C####", "####hE", "q#####"], ["E", "C"], "·→··→→→→")
  expect hint_after(other, "→") == :play(:down)
}

test "nor if they open the last door anyway" {
  given = read_puzzle(["@.1>", "#E##", "##hE", "q###"], ["E"], "·→··→→")
  expect hint_after(given, "→") == :rewind(1)
}

test "a step that would leave a door shut isn't hinted" {
  given = read_puzzle(["E#hq##", "@C1E2>"], ["C", "E"], "→→→→→")
  expect hint_after(given, "·") == :rewind(1)
}

test "not even if her next steps could open the others" {
  given = read_puzzle(["#E#hq###", "@CEG123>"], ["C", "E", "G"], "·→→→→→→→")
  expect hint_after(given, "→") == :rewind(1) and follow(given, []) == given.walk
}

test "a step doesn't leave the room's own walk, even to open every door" {
  given = read_puzzle(["@C1>", "hq##"], ["C"], "··→→→")
  expect follow(given, []) == given.walk
}

test "nor to open one of two" {
  map = each(["@C1E2>", "hq####"], ["@CE12>", "hq####"], ["C#hq##", "@CE12>"])
  given = read_puzzle(map, ["C", "E"], "··→→→→→")
  expect follow(given, []) == given.walk
}

test "the hints are the model's, and cross a room that's crowded with chimes" (start: List<Move>) {
  map = ["@CEG####", "GEhC123>", "CGqE####"]
  given = read_puzzle(map, ["CE", "EG", "CG"], "·→↓←←→→→↑←→↓→→→→")
  _ = follow(given, start.first_items(20))
}

// Any chime opens the door, and some of these walks pass one that's further from the exit.
test "from turn 0 the hints make par, whichever walk of 7 moves the room was built around" {
  hall = read_room(["C..C##", "..@.1>", "C..C##", "hq####"], ["C"])
  var starts: List<List<Move>> = [[]]
  for _ in 0..5 {
    starts = starts.flat_map(start => Move.all.map(move => start + [move]))
  }

  puzzles = starts.filter_map(start => Puzzle.checked("", "", hall, start + read_walk("→→")))
  expect puzzles.size > 100
  for given in puzzles { expect follow(given, []).size <= given.par() }
}

// Leaves the room's own walk on each of its turns, by up to 5 random moves.
fn check_detours(given: Puzzle, seed: Int) {
  var rng = random.new(seed)
  expect follow(given, []).size <= given.par()
  for turn in 0..given.par() {
    detour = List.filled_by(rng.below(6), _ => Move.all[rng.below(Move.all.size)])
    _ = follow(given, given.walk[..turn] + detour)
  }
}

test "the hints are the model's, and cross each lesson after any detour" (seed: Int) {
  for lesson in lessons.all() { check_detours(lesson, seed) }
}

test "so they do in each form of generated room" {
  seed = each(0..3)
  check_detours(composer.compose(seed, 2 * each(0..7)), seed)
}
