// These check that the screen can be read, with each number of colors that a terminal may have.
import colors { ColorSupport }
import extra/tui { Run }
import ./app { App }
import ./crossing { Crossing }
import ./forecast { Forecast }
import ./hall_view
import ./lessons
import ./notation { read_room, read_walk }
import ./room { Move }
import ./sight { Seen }
import ./sitting {
  hall_top, key_line, message_top, play, resume, rewound_keys_top, strip_top, usual_seed,
}
import ./sixteen_colors
import ./strip_view

// Whether a terminal with so few colors draws the run's text in the color of its background.
fn vanishes(run: Run, support: ColorSupport) -> Bool {
  swapped = Style { ..run.style, color: run.style.background, background: run.style.color }
  not run.text.is_blank()
    and tui.format_runs([run], support) == tui.format_runs([Run { ..run, style: swapped }], support)
}

// WCAG asks for 4.5 for sentences, and 3 for labels and marks. What's meant to recede may have
// less.
fn least_contrast(game: App, seen: Seen) -> F64 {
  marks = seen.text.char_list().filter(mark => mark != ' ')
  if seen.row == key_line { return 3.0 }
  if game.shows_help or seen.row < hall_top or seen.row >= message_top { return 4.5 }
  if seen.row >= strip_top {
    return if marks.all(mark => mark == '_') { 2.0 } else { 3.0 }
  }

  // A trail is faint while the chime under it rings. The strip has the same colors, and checks
  // them.
  if marks.all(mark => mark is '•' | '½' | '¼') { return 1.0 }
  if marks.any(mark => mark is 'A'..='Z') { 2.5 } else { 1.5 }
}

// Whether it's a part of the advice, the key line or one of the help's sentences.
fn is_plain_text(game: App, seen: Seen) -> Bool {
  if game.shows_help {
    return seen.text.trim().ends_with(".") or seen.text.words().count() > 4
  }

  seen.row == key_line or (seen.row >= message_top and not game.visit.is_crossed())
}

fn check_16_colors(game: App, screen: [Seen]) {
  expect screen.filter(seen => seen.ink is :blue and seen.paper is :black).is_empty()
  expect screen.count(seen => is_plain_text(game, seen)) > 10
  for seen in screen {
    // These are light gray, white and gray.
    if is_plain_text(game, seen) {
      expect seen.ink is :white | :numbered(15) and seen.paper is :black
    }

    if seen.text.contains("█") { expect seen.ink == :numbered(8) }
  }
}

// Measures every note's letter in the hall and on the strip, on a terminal with 16 colors.
fn check_note_letters(frame: Frame) {
  for brightens_bold in [false, true] {
    letters = sight.look_at(frame, :ansi16, brightens_bold).filter(seen => {
      hall_top <= seen.row < rewound_keys_top
        and seen.text.replace("EXIT", "").char_list().any(mark => mark is 'A'..='G')
    })

    expect not letters.is_empty() and letters.filter(seen => seen.contrast() < 4.0).is_empty()
  }
}

// The ripples are left out, since one may pass over a dim mark for a moment.
fn without_ripples(take game: App) -> App {
  while game.ripple_radius is not none { game.spread_ripples() }
  game
}

fn check_colors(game: App) {
  for support in [ColorSupport.ansi16, :ansi256, :true_color] {
    frame = resume(without_ripples(game), support: support).frame
    expect frame.runs().flat_map(row => row.filter(run => vanishes(run, support))).is_empty()
    screen = sight.look_at(frame, support)
    if support is :ansi16 {
      check_16_colors(game, screen)
      if not game.shows_help { check_note_letters(frame) }
    } else {
      expect screen.filter(seen => seen.contrast() < least_contrast(game, seen)).is_empty()
    }
  }
}

test "the colors can be read all through the lessons, and in the help" {
  var game = App.new(usual_seed, each(1..=lessons.count))
  for move in copy game.visit.puzzle.walk {
    game.play(move)
    check_colors(game)
  }

  game.shows_help = true
  check_colors(game)
}

test "the colors can be read in the generated rooms, which have dim chimes" {
  var game = App.new(usual_seed, each(6, 18))
  check_colors(game)
  for move in copy game.visit.puzzle.walk {
    game.play(move)
    check_colors(game)
  }
}

test "the colors can be read after any walk, with the hints on" (walk: List<Move>, lesson: u8) {
  var game = App.new(usual_seed, 1 + lesson % lessons.count)
  game.toggle_hints()
  for move in walk.first_items(30) { game.play(move) }
  check_colors(game)
}

test "the colors can be read on each earlier turn of a walk" {
  var game = App.new(usual_seed, each(1..=lessons.count + 1))
  for move in copy game.visit.puzzle.walk { game.play(move) }
  for turn in 0..game.visit.crossing.turn() {
    game.show_turn(turn)
    check_colors(game)
  }
}

test "all of a room's advice is on the screen, and stands out from its background" {
  support = each(ColorSupport.ansi256, ColorSupport.true_color)
  sitting = play(each(1..=lessons.count + 1), "", support: support)
  screen = sight.look_at(sitting.frame, support)
  legible = screen.filter(seen => seen.contrast() >= 4.5).map(seen => "{seen.text.trim()}")
  expect legible.join(" ").contains(sitting.game.visit.puzzle.advice)
}

test "a step that's about to be absorbed shows its × on a terminal with 16 colors" {
  rows = play(3, "sss", support: :ansi16).frame.runs()
  crosses = rows[strip_top + 2].filter(run => run.text.contains("×"))
  expect crosses.size == 3 and not crosses.any(run => vanishes(run, :ansi16))
}

test "with 16 colors, the chimes that a door wants and the coming turn's note can be read" {
  (number, keys, text) = each(
    (1, "", "(C)"),
    (1, "", "(E)"),
    (5, "", "(A)"),
    (5, "", "(F)"),
    (5, "", "(G)"),
    (5, "dsssd", "A"),
  )

  sitting = resume(without_ripples(play(number, keys).game), support: :ansi16)
  screen = sight.look_at(sitting.frame, :ansi16)
  letters = screen.filter(seen => seen.text.trim() == text)
  expect letters.any(seen => keys.is_empty() or seen.row == strip_top + 2)
  expect letters.filter(seen => seen.contrast() < 4.0).is_empty()
}

// The note is on a door, on light and dark tiles that are wanted, ringing or dim, and in steps that
// are past, coming, later or marked. It's cued if the door wants nothing else.
test "with 16 colors, each of the seven notes can be read wherever it's drawn" {
  note = each(Note.all)
  other = if note is :c { "D" } else { "C" }
  map = ["@NNN1", "hNNN#", "qNNN#"].map(row => "{row.replace("N", note.letter)}")
  hall = read_room(map.map(row => row[..]), ["{note.letter}{each("", other)}"[..]])
  whole = read_walk("→→→←←")
  for size in 0..=whole.size {
    ahead = Forecast.new(Crossing.after_walk(hall, whole[..size]))
    for shown_turn in 0..=size {
      var frame = blank(80, 24)
      frame.put_frame(0, hall_top, hall_view.draw(ahead, []))
      frame.put_frame(0, strip_top, strip_view.draw(ahead, shown_turn, 80))
      sixteen_colors.repair(edit frame)
      check_note_letters(frame)
    }
  }
}
