import colors { ColorSupport }
import ./app { App }
import ./crossing { Crossing }
import ./model { Performed, Scene }
import ./notation { read_room, read_walk }
import ./room { Move, Room }
import ./samples { Sample }
import ./sight
import ./sitting { Sitting, play, resume, strip_top, usual_seed }

// The strip begins with the six latest turns, and has 35 in all.
fn visible_turns(shown: Size) -> List<Size> { List.filled_by(35, at => max(1, shown - 5) + at) }

// A lane has five columns for its label, and then two for each turn.
fn column_of_turn(turn: Size, shown: Size) -> Int { 5 + 2 * (turn - visible_turns(shown)[0]) }

fn turn_in_column(column: Int, shown: Size) -> Size { visible_turns(shown)[(column - 5) / 2] }

// The two characters that a lane has for that turn.
fn read_mark(lane: Str, turn: Size, shown: Size) -> Text {
  (marks, column) = (lane.pad_end(80).char_list(), column_of_turn(turn, shown))
  "{marks[column]}{marks[column + 1]}"
}

fn Sitting.lane(self, figure: Figure) -> Text { @strip()[1 + Int(figure)] }

fn Sitting.mark(self, figure: Figure, turn: Size) -> Text {
  read_mark(@lane(figure), turn, @game.visit.shown_turn)
}

// The turn and the note of each cue in the player's lane.
fn Sitting.cues(self) -> List<(Int, Char)> {
  lane = @lane(:lead).char_list()
  var cues = List<(Int, Char)>()
  for column, mark in lane {
    if mark == '?' {
      cues.push((turn_in_column(column, @game.visit.shown_turn), lane[column + 1]))
    }
  }

  cues
}

// The lanes

test "the strip puts each step under the turn on which it's performed" {
  expect play(4, "sdwd").strip() == [
    "           4       8       12      16      20      24      28      32",
    "  @  ↓ → ↑×→×□ _ _ ?C_ _ _ _ _ _ _ _ _ _ _ _ _ _ _ _ _ _ _ _ _ _ _ _ _ _ _",
    "  ½    ↓   →   ↑   →G  □   _   _   _   _   _   _   _   _   _   _   _   _",
    "  ¼        ↓       →E      ↑       →       □       _       _       _",
    "     A door opens on turn 8 if you step onto C in exactly 4 moves.",
  ]
}

test "a pending step shows ║ if it hangs on a shut door, and × if it meets a wall" {
  (keys, figure, turn, mark) = each(
    ("wwdwdsd", Figure.half, 14, "→║"),
    ("wwdwdsd", Figure.half, 8, "↑×"),
    ("wwdwdsd", Figure.quarter, 28, "→║"),
    ("wwdwdsds", Figure.half, 14, "→ "),
    ("wwdwdsds", Figure.half, 16, "↓×"),
    ("wwdwdsds", Figure.quarter, 28, "→║"),
  )

  expect play(10, keys, seed: 100).mark(figure, turn) == mark
}

test "the strip follows a long walk, and counts the steps that are out of sight" {
  sitting = play(1, "s".repeat(100))
  expect sitting.ruler().trim().starts_with("96      100")
  expect sitting.lane(:half).ends_with("+36") and sitting.lane(:quarter).ends_with("+68")
  expect sitting.caption() == "Your next move echoes on turn 202, and again on turn 404."
}

test "a count of steps that's too wide isn't cut short" {
  var game = App.new(usual_seed, 1)
  for _ in 0..14_000 { game.play(:rest) }
  sitting = resume(game)
  expect sitting.lane(:half).ends_with("+6986") and sitting.lane(:quarter).ends_with("+many")
}

// The cues

test "doing what the caption says opens a door on the turn that it names" {
  // After sdwd the caption asks for C on turn 8, and these keys get there.
  var sitting = play(4, "sdwdsdd")
  expect sitting.shows("if you step onto C with your next move.") and sitting.shows("╔CEG╗")
  sitting.press("w")
  expect not sitting.shows("╔") and sitting.ruler().contains(" 8♫")
}

test "a note isn't cued if a shut door keeps her from it" {
  sitting = play(16, ".sad", seed: 27)
  expect sitting.cues().is_empty()
  expect sitting.caption() == "Your next move echoes on turn 10, and again on turn 20."
}

test "a note behind a door is cued once she has opened that door" {
  expect play(17, "wdsw", seed: 0).cues() == [(6, 'F')]
  expect play(17, "wdswww", seed: 0).cues() == [(16, 'A')]
}

test "a note behind a door is cued only if the ruler shows that door opening in time" {
  in_time = play(17, "wwdd", seed: 8)
  expect in_time.ruler().contains(" 8♫") and in_time.cues().has((16, 'C'))
  too_late = play(17, "ddwwadads", seed: 8)
  expect too_late.ruler().contains(" 16♫") and too_late.cues() == [(12, 'B')]
}

test "when two doors each lack a note on one turn, the lane and the caption cue the first door's" {
  hall = read_room(["@C###q", "E.1.2>", "h.G###"], ["CG", "EG"])
  lines = draw_last_turn(Crossing.after_walk(hall, read_walk("→→"))).lines()
  expect lines[4].trim() == "A door opens on turn 4 if you step onto C in exactly 2 moves."
  expect lines[1].starts_with("  @  →C→×□ ?C_ ")
}

// The ruler

test "the ruler marks the turn on which a door opened" {
  expect play(1, "dddd").ruler().trim().starts_with("4♫")
}

test "the ruler marks a door that the echoes are going to open" {
  crossing = Crossing.after_walk(read_room(["@####", "h.E1.", "qC###"], ["CE"]), read_walk("→→"))
  expect not crossing.is_open(0)
  expect draw_last_turn(crossing).starts_with("           4♫      8")
}

test "a door's mark doesn't run into the numbers beside it after turn 1000" {
  walk = List<Move>.filled(1001, :rest) + [:right]
  crossing = Crossing.after_walk(read_room(["@C1", "hq#"], ["C"]), walk)
  ruler = draw_last_turn(crossing).lines()[0]
  expect ruler.words().list()[..2].join(" ") == "1002♫ 1008"
}

// Reads the ruler as a player would. A label is some digits, a ♫ or both, and belongs to the turn
// that it begins over.
fn read_ruler(ruler: Str, now: Size) -> Map<Int, Text> {
  var labels = Map<Int, Text>(), turn = 0, previous = ' '
  for column, char in ruler.char_list() {
    if char != ' ' {
      if not previous.is_digit() {
        turn = turn_in_column(column, now)
        expect column == column_of_turn(turn, now)
      }

      labels.get_or_insert(turn, "").push_char(char)
    }

    previous = char
  }

  labels
}

test "however long the walk, each label names its own turn, and each door's turn is marked" {
  // Two doors open close together, around where the turns gain a digit.
  first_turn = each(10, 100, 1000, 10_000) + each(-3..=2)
  second_turn = first_turn + each(1..=4)
  var walk = List<Move>.filled(second_turn, :rest)
  (walk[first_turn - 1], walk[second_turn - 1]) = (:right, :right)
  hall = read_room(["@CE12", "#####", "hq###"], each(["C", "E"], ["E", "C"]))
  ruler = draw_last_turn(Crossing.after_walk(hall, walk)).lines()[0]

  labels = read_ruler(ruler, second_turn)
  for turn in visible_turns(second_turn) {
    label = labels.get(turn) else ""
    if turn == second_turn {
      expect label == "{turn}♫"
    } else if turn == first_turn {
      expect label == "{turn}♫" or label == "♫"
    } else if turn % 4 != 0 {
      expect label == ""
    } else {
      is_beside_a_mark = first_turn - 3 < turn < second_turn + 3
      expect label == "{turn}" or (label == "" and is_beside_a_mark)
    }
  }
}

// While she's rewound

test "the strip has the whole walk while the hall has the shown turn" {
  sitting = play(1, "dddd[[")
  expect sitting.hall() == play(1, "dd").hall() and sitting.hall().join("").contains("╔C═E╗")
  expect sitting.strip() == [
    "           4♫      8       12      16      20      24      28      32",
    "  @  → → → →C_ _ _ _ _ _ _ _ _ _ _ _ _ _ _ _ _ _ _ _ _ _ _ _ _ _ _ _ _ _ _",
    "  ½    →   →E  →   →   _   _   _   _   _   _   _   _   _   _   _   _   _",
    "  ¼        →       →       →       →       _       _       _       _",
    "     Move 3 plays on turns 3, 6 and 12.",
  ]
}

test "the marked move is drawn in reverse, however few colors there are" {
  support = each(ColorSupport.no_color, :ansi16, :ansi256, :true_color)
  rows = sight.on_terminal(play(1, "dddd[[", support: support).frame, support)
  for (lane, label, turn) in [(1, "@", 3), (2, "½", 6), (3, "¼", 12)] {
    in_reverse = rows[strip_top + lane].map(run => {
      if run.style.reverse { run.text } else { " ".repeat(run.text.char_count()) }
    })

    expect in_reverse.join("").trim_end() == "  {label}".pad_end(column_of_turn(turn, 2)) + "→"
  }
}

test "the cues and ║ stay while she's rewound, and follow a revision" {
  var sitting = play(10, `wwdwdsd{`, seed: 100)
  before = sitting.strip()
  expect sitting.turn() == "turn 0 of 7"
  expect sitting.mark(:lead, 8) == "?A" and sitting.mark(:half, 14) == "→║"
  sitting.press("d")
  expect sitting.cues().is_empty()
  sitting.press("u")
  expect sitting.strip() == before
}

test "the caption isn't cut short far into a walk that reaches the exit" {
  walk = List<Move>.filled(10_000, :rest) + [:right]
  ahead = Forecast.new(Crossing.after_walk(read_room(["@>", "hq"], []), walk))
  expect draw(ahead, 9999, 80).text().lines()[4].trim()
    == "Move 10000 plays on turns 10000, 20000 and 40000. The walk reaches the exit."
}

// The remaining tests write out the strip from the model, and compare it with the one that's drawn.

table arrow(move: Move) -> Str {
  :up    => "↑"
  :down  => "↓"
  :left  => "←"
  :right => "→"
  :rest  => "·"
}

fn step_text(step: Performed) -> Text {
  "{arrow(step.move)}{step.note?.letter else if step.was_absorbed { "×" } else { " " }}"
}

fn expected_ruler(scenes: [Scene], now: Size) -> Text {
  var ruler = ""
  for turn in visible_turns(now) {
    opens_a_door = scenes[turn].is_open != scenes[turn - 1].is_open
    if opens_a_door or turn % 4 == 0 {
      label = "{turn}{if opens_a_door { "♫" } else { "" }}"
      ruler = ruler.pad_end(column_of_turn(turn, now)) + label
    }
  }

  ruler
}

fn expected_lane(
  hall: Room,
  scenes: [Scene],
  now: Size,
  shown: Size,
  figure: Size,
  cues: [Cue],
) -> Text {
  var lane = "  {["@", "½", "¼"][figure]}  "

  // The figure's steps, counted from the start of the walk. The first `now` are the player's moves.
  var count = 0
  turns = visible_turns(shown)
  for turn in 1..=turns[turns.size - 1] {
    step = scenes[turn].steps[figure]
    if step is not none { count += 1 }
    if not turns.has(turn) { continue }

    // No cue may hide another.
    marks = cues.filter(cue => cue.turn == turn).map(cue => "?{cue.note.letter}")
    lane.add(
      if figure == 0 and not marks.is_empty() {
        marks.join("")
      } else if step is some(taken) {
        before = scenes[turn - 1]
        meets_a_door = before.is_shut(hall, model.neighbor(before.spots[figure], taken.move))
        text = if turn > now and meets_a_door { "{arrow(taken.move)}║" } else { step_text(taken) }
        if count <= now { text } else if count == now + 1 and shown == now { "□ " } else { "_ " }
      } else {
        "  "
      }
    )
  }

  if count < now { "{lane}+{now - count}" } else { "{lane.trim_end()}" }
}

fn expected_caption(now: Size, cues: [Cue]) -> Text {
  cue = cues.min_by(each => each.turn)
    else return "Your next move echoes on turn {2 * now + 2}, and again on turn {4 * now + 4}."
  moves = cue.turn - now
  when = if moves == 1 { "with your next move" } else { "in exactly {moves} moves" }
  "A door opens on turn {cue.turn} if you step onto {cue.note.letter} {when}."
}

fn expected_rewound_caption(hall: Room, last_scene: Scene, shown: Size) -> Text {
  (move, spot) = (shown + 1, last_scene.spots[0])
  ending = if hall.rows[spot.y][spot.x] is :exit { " The walk reaches the exit." } else { "" }
  "Move {move} plays on turns {move}, {2 * move} and {4 * move}.{ending}"
}

// The turns whose steps are drawn in reverse in that lane, once for each of their two columns.
fn marked_turns(lane: [Run], shown: Size) -> List<Size> {
  var turns = List<Size>(), column = 0
  for run in lane {
    for _ in run.text.chars {
      is_cue = run.text.contains("?")
      if run.style.reverse and column >= 5 and not is_cue {
        turns.push(turn_in_column(column, shown))
      }

      column += 1
    }
  }

  turns
}

fn check_strip(sample: Sample, shown: Size) {
  now = sample.walk.size
  scenes = model.play_out_and_rest(sample.hall, sample.walk, 35)
  ahead = Forecast.new(Crossing.after_walk(sample.hall, sample.walk))

  // Which cues there should be is tested in forecast.tests.
  cues = ahead.cues(visible_turns(now)[34])
  frame = draw(ahead, shown, 80)
  lines = frame.text().split('\n').map(line => "{line.trim_end()}")
  expect lines[0] == expected_ruler(scenes, shown)
  for figure, pace in model.paces {
    expect lines[1 + figure] == expected_lane(sample.hall, scenes, now, shown, figure, cues)
    marked = (shown + 1) * pace
    is_in_sight = shown < now and visible_turns(shown).has(marked)
    expect marked_turns(frame.runs()[1 + figure], shown)
      == List.filled(if is_in_sight { 2 } else { 0 }, marked)
  }

  expect lines[4].trim()
    == if shown < now {
      expected_rewound_caption(sample.hall, scenes[now], shown)
    } else if ahead.now.is_won() {
      ""
    } else {
      expected_caption(now, cues)
    }
}

test "the ruler, the lanes and the caption are right, all through the lessons" {
  for sample in samples.lesson_walks() { check_strip(sample, sample.walk.size) }
}

test "the strip is right in a crowded room, where the echoes open doors by themselves" (seed: Int) {
  for sample in samples.crowded_walks(seed) { check_strip(sample, sample.walk.size) }
}

test "the strip is right on each earlier turn of the lessons, with the next move marked" {
  for sample in samples.lesson_walks() {
    for shown in 0..sample.walk.size { check_strip(sample, shown) }
  }
}

test "the strip is right on an earlier turn in a crowded room" (seed: Int, choice: u8) {
  for sample in samples.crowded_walks(seed)[1..] { check_strip(sample, choice % sample.walk.size) }
}

test "the strip is right on each earlier turn of a walk that's too long for it" {
  sample = Sample { hall: read_room(["@.", "hq"], []), walk: read_walk("→↓←↑·".repeat(12)) }
  for shown in 0..60 { check_strip(sample, shown) }
}

fn draw_last_turn(crossing: Crossing) -> Text {
  draw(Forecast.new(crossing), crossing.turn(), 80).text()
}

// Checks the strip on each turn of the walk against what the rest of the walk brings about.
fn check_certainty(sample: Sample) {
  scenes = model.play_out(sample.hall, sample.walk)
  for now in 0..sample.walk.size {
    ahead = Forecast.new(Crossing.after_walk(sample.hall, sample.walk[..now]))
    strip = draw(ahead, now, 80).text()
    for turn in visible_turns(now) {
      marks = strip.lines()[1..4].map(lane => read_mark(lane, turn, now))
      if turn > sample.walk.size or marks.any(mark => mark.ends_with("║")) { break }
      for figure, mark in marks {
        if Move.all.any(move => mark.starts_with(arrow(move))) {
          expect scenes[turn].steps[figure].map(step => step_text(step)) == mark
        }
      }
    }
  }
}

test "whatever she does next, each step happens as it's shown, up to the first ║" (seed: Int) {
  for sample in samples.crowded_walks(seed).last_items(2) { check_certainty(sample) }
}
