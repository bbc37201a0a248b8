import ./model { Scene }
import ./samples { Sample }
import ./sitting { play }

test "a door shows its notes until they ring together" {
  expect play(1, "ddd").shows("╔C═E╗")
  opened = play(1, "dddd")
  expect opened.shows("♪ C ♪") and opened.shows("♪ E ♪") and not opened.shows("╔")
}

test "each door shows its own notes, until that door opens" {
  at_first = play(5, "")
  expect at_first.shows("╔F═A╗") and at_first.shows("╔GBD╗")
  one_open = play(5, "dsssdd")
  expect not one_open.shows("╔F═A╗") and one_open.shows("╔GBD╗")
  expect not play(5, "dsssddwwsddddsdd").shows("╔")
}

test "figures that share a tile are all drawn" { expect play(1, "sss ").shows("@½¼") }

test "the hall shows where each echo is going" {
  sitting = play(1, "ddd")
  expect sitting.shows(" ½  •    ½") and sitting.shows(" ¼      •    •    ¼")
}

test "the outer wall has an opening at each doorway and at the exit, and nowhere else" {
  expect play(3, "").hall().filter(line => not line.is_empty()).map(line => "{line.trim()}") == [
    "▄▄▄▄▄▄▄▄▄▄▄▄▄▄▄▄▄▄▄▄▄▄▄▄▄▄▄▄▄▄▄▄▄▁▁▁▄▄▄▄▄▄▄▄",
    "░░  ·  █████  ·    ·    ·  █████  ·   (A) ██",
    "░░  @  █████               █████  ½       ██",
    "██  ·  █████  ·  █████  ·  █████████████████",
    "██     █████     █████     █████████████████",
    "██  ·  █████ (F) █████  ·  ╔F═A╗  ·   EXIT░░",
    "██     █████     █████     ╚═══╝      »»» ░░",
    "██  ·    ·    ·  █████  ·  █████████████████",
    "██               █████  ¼  █████████████████",
    "▀▀▀▀▀▀▀▀▀▀▀▀▀▀▀▀▀▀▀▀▀▀▀▔▔▔▀▀▀▀▀▀▀▀▀▀▀▀▀▀▀▀▀▀",
  ]
}

// The remaining tests read each tile back off the drawing, and compare it with the model.

const marks = ["@", "½", "¼"]

// The five characters in a tile's upper (0) or lower (1) row.
fn read_tile(lines: [List<Char>], spot: Spot, row: Size) -> List<Text> {
  left = 2 + 5 * spot.x
  lines[1 + 2 * spot.y + row][left..left + 5].map(char => "{char}")
}

fn expected_upper_row(hall: Room, scene: Scene, spot: Spot) -> Text {
  for index, door in hall.doors {
    if door.spot != spot { continue }
    if scene.is_open[index] { return "╵ · ╵" }
    letters = door.chord.map(note => "{note.letter}")
    return "╔{letters.join(if letters.size == 2 { "═" } else { "" })}╗"
  }

  match hall.rows[spot.y][spot.x] {
    :wall => "█████"
    :floor => "  ·  "
    :exit => " EXIT"
    :chime(note) => {
      was_struck = any at in 0..3 { scene.spots[at] == spot and scene.steps[at]?.note == note }
      is_needed = any at in 0..hall.doors.size {
        hall.doors[at].chord.has(note) and not scene.is_open[at]
      }

      letter = note.letter
      if was_struck { "♪ {letter} ♪" } else if is_needed { " ({letter}) " } else { "  {letter}  " }
    }
  }
}

// The mark that an echo's trail leaves on a spot, if it has steps left that end there.
fn expected_trail(scenes: [Scene], now: Size, echo: Size, spot: Spot) -> Text? {
  coming =
    scenes[now + 1..now * model.paces[echo] + 1].filter(scene => scene.steps[echo] is not none)
  if coming.last()?.spots[echo] == spot { return marks[echo] }
  if coming.any(scene => scene.spots[echo] == spot) { "•" } else { none }
}

fn check_hall(sample: Sample) {
  (hall, now) = (sample.hall, sample.walk.size)
  scenes = model.play_out_and_rest(hall, sample.walk, 0)
  frame = draw(Forecast.new(Crossing.after_walk(hall, sample.walk)), [])
  lines = frame.text().lines().map(line => line.char_list())
  for spot in hall.spots() {
    expect read_tile(lines, spot, 0).join("") == expected_upper_row(hall, scenes[now], spot)

    lower = read_tile(lines, spot, 1)
    for figure, mark in marks {
      expect lower[1..4].has(mark) == (scenes[now].spots[figure] == spot)
    }

    // Each echo's trail has one side of the tile.
    for (echo, side) in [(1, 0), (2, 4)] {
      drawn: Text? = if lower[side][..] is "•" | "½" | "¼" { lower[side] } else { none }
      expect drawn == expected_trail(scenes, now, echo, spot)
    }
  }
}

test "the doors, chimes, figures and trails are drawn as they are, all through the lessons" {
  for sample in samples.lesson_walks() { check_hall(sample) }
}

test "the hall is drawn as it is in a crowded room, whose doors open in any order" (seed: Int) {
  for sample in samples.crowded_walks(seed) { check_hall(sample) }
}
