// The first rooms, which are drawn by hand. Each brings in one idea.
import ./notation { read_room, read_walk }
import ./puzzle { Puzzle }

// Counting them makes them, so the build fails if one of them doesn't pass its checks.
pub const count: Size = all().size

// This isn't a constant, since the prover can't show that a constant Puzzle meets its claims.
pub fn all() -> List<Puzzle> {
  [
    lesson(
      "Duet",
      "You are @, and ½ repeats your moves, one every second turn. The door wants C and E on the same turn. Try walking right.",
      [
        "@...C.#..",
        "......1.>",
        "h.E...#..",
        "q.....#..",
      ],
      ["CE"],
      "→→→→↓→→→→",
    ),
    lesson(
      "Rest",
      "A tile chimes only as someone steps onto it. Send ½ towards D, rest with Space while it catches up, and step onto G just as it arrives.",
      [
        "q....#..",
        "@.G..1.>",
        ".....#..",
        "h..D.#..",
      ],
      ["GD"],
      "→→→··←→→→→→",
    ),
    lesson(
      "Muted Steps",
      "A wall absorbs a move for one of you, while the others carry on. ½ is boxed in, so it stays put until it comes to your first step right.",
      [
        "@#...#hA",
        ".#.#.###",
        ".#F#.1.>",
        "...#q###",
      ],
      ["FA"],
      "↓↓↓→→··↑↑↑→→↓↓→→→",
    ),
    lesson(
      "Trio",
      "¼ takes one step every fourth turn. By turn 8 it has made your first two moves, and ½ your first four. The other four are yours alone.",
      [
        "..q..#..",
        "@#.E.#..",
        "..#C.1.>",
        "h.G..#..",
        "..#..#..",
      ],
      ["CEG"],
      "↓→↑→↓→→↑→→→→",
    ),
    lesson(
      "Long Memory",
      "The last door depends on your first moves. Start ¼ on its way to B, and open the first door while it travels.",
      [
        "@...#.q...#.",
        "h.#.#.#...#.",
        "...D1...#.2>",
        ".A.F#..B.G#.",
        "....#.....#.",
      ],
      ["FA", "GBD"],
      "→↓↓↓→→↑↑↓→→→→↓→→↑→→",
    ),
  ]
}

fn lesson(title: Str, advice: Str, map: [Str], chords: [Str], arrows: Str) -> Puzzle {
  Puzzle.checked(title, advice, read_room(map, chords), read_walk(arrows))
    else panic("a lesson's walk doesn't cross its room, or there's a way around a door")
}
