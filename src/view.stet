// What the screen shows, and what each key does.
import colors { ColorSupport }
import extra/term_ui as ui
import extra/tui { Frame, Key, Run }
import ./app { App }
import ./forecast { Forecast }
import ./hall_view
import ./help_view
import ./hints { Hint }
import ./palette { blank, bold, ink }
import ./ripples
import ./room { Move }
import ./sixteen_colors
import ./strip_view

// The game is laid out on a stage of this size, in the middle of the terminal.
const stage_columns = 80
const stage_rows = 24
const hall_top = 1
const hall_rows = 14
const strip_top = 15
const rewound_keys_top = 20
const message_top = 21

const move_keys: List<(Key, Char, Move)> = [
  (:up, 'w', :up),
  (:down, 's', :down),
  (:left, 'a', :left),
  (:right, 'd', :right),
  (:char(' '), '.', :rest),
]

const key_help: List<(Text, Text)> = [
  ("←↑↓→", "move"),
  ("space", "rest"),
  ("[", "rewind"),
  ("u", "undo"),
  ("r", "restart"),
  ("n/p", "room"),
  ("h", "hint"),
  ("?", "help"),
  ("q", "quit"),
]

const rewound_key_help: List<(Text, Text)> = [
  ("[", "back"),
  ("]", "forward"),
  (`{`, "start"),
  (`}`, "end"),
  ("i", "insert a rest"),
  ("x", "delete move"),
]

// This runs again after every key or timer, so it changes the state only inside a handler.
pub fn show(edit game: App, support: ColorSupport) {
  ui.with_size((columns, rows) => {
    if columns >= stage_columns and rows >= stage_rows {
      show_game(edit game, support)
    } else {
      show_notice()
    }
  })

  if game.ripple_radius is not none and ui.every("ripples", ripples.frame_time) {
    game.spread_ripples()
  }

  if is_typed('q') { ui.quit() }
}

// She can't see what a key would do, so all are dropped but those that quit.
fn show_notice() {
  ui.canvas((edit frame) => {
    request =
      "Please make the terminal at least {stage_columns} by {stage_rows}, or press q to quit."
    put_paragraph(edit frame, 0, 0, frame.columns, Run { text: request })
  })

  ui.intercept_keys(
    event => event is not (:key(:char('q' | 'Q'), :plain) | :key(:char('c'), :ctrl))
  )
}

fn show_game(edit game: App, support: ColorSupport) {
  ui.canvas((edit frame) => draw(edit frame, game, support))
  if is_typed('?') { game.shows_help = not game.shows_help }

  if not game.shows_help {
    handle_game_keys(edit game)
  } else if ui.is_pressed(:escape) or ui.is_pressed(:enter) or is_typed(' ') {
    game.shows_help = false
  }
}

fn handle_game_keys(edit game: App) {
  for (key, letter, move) in move_keys {
    if ui.is_pressed(key) or is_typed(letter) { game.play(move) }
  }

  if is_typed('[') { game.show_turn(game.visit.shown_turn - 1) }
  if is_typed(']') { game.show_turn(game.visit.shown_turn + 1) }
  if is_typed('{') { game.show_turn(0) }
  if is_typed('}') { game.show_turn(game.visit.crossing.turn()) }
  if is_typed('i') { game.insert_rest() }
  if is_typed('x') { game.delete_move() }
  if is_typed('u') or is_backspace_pressed() { game.undo() }
  if is_typed('r') { game.restart() }
  if is_typed('n') or (game.visit.is_crossed() and ui.is_pressed(:enter)) { game.next_room() }
  if is_typed('p') { game.previous_room() }
  if is_typed('h') { game.toggle_hints() }
}

// A capital counts too, since Caps Lock may be on.
fn is_typed(letter: Char) -> Bool {
  ui.is_pressed(:char(letter)) or ui.is_pressed(:char(letter.upper_ascii()))
}

// Some terminals, such as the vt100, send it as Ctrl-H.
fn is_backspace_pressed() -> Bool {
  ui.is_pressed(:backspace) or ui.is_pressed(:char('h'), mods: :ctrl)
}

fn draw(edit screen: Frame, game: App, support: ColorSupport) {
  var stage = blank(stage_columns, stage_rows)
  if game.shows_help { help_view.draw(edit stage) } else { draw_game(edit stage, game) }
  screen.put_frame(0, 0, blank(screen.columns, screen.rows))
  screen.put_frame((screen.columns - stage_columns) / 2, (screen.rows - stage_rows) / 2, stage)
  if support is :ansi16 { sixteen_colors.repair(edit screen) }
}

fn draw_game(edit stage: Frame, game: App) {
  draw_header(edit stage, game)
  ahead = Forecast.new(game.visit.crossing)
  hall = if game.visit.is_rewound() {
    draw_hall(game, Forecast.new(game.visit.shown_crossing()))
  } else {
    draw_hall(game, ahead)
  }

  stage.put_frame((stage_columns - hall.columns) / 2, hall_top + (hall_rows - hall.rows) / 2, hall)
  stage.put_frame(0, strip_top, strip_view.draw(ahead, game.visit.shown_turn, stage_columns))
  put_paragraph(edit stage, 1, message_top, stage_columns - 2, message(game))
  if game.visit.is_rewound() {
    draw_key_help(edit stage, rewound_keys_top, rewound_key_help, gap: 2)
  }

  draw_key_help(edit stage, stage_rows - 1, key_help, gap: 1)  // It's too long for a wider gap.
}

fn draw_hall(game: App, shown: Forecast) -> Frame {
  rings = game.ripple_radius.map(radius => ripples.after_turn(shown.now, radius)) else []
  hall_view.draw(shown, rings)
}

fn put_paragraph(edit frame: Frame, left: Int, top: Int, columns: Size, text: Run) {
  for row, runs in tui.wrap([text], columns) { frame.put_row(left, top + row, runs) }
}

fn draw_header(edit stage: Frame, game: App) {
  stage.put(1, 0, "Room {game.number}  ", ink(palette.mist))
  stage.append(game.visit.puzzle.title, bold(palette.gold))
  of_all = if game.visit.is_rewound() { " of {game.visit.crossing.turn()}" } else { "" }
  score = "turn {game.visit.shown_turn}{of_all} · par {game.visit.puzzle.par()}"
  stage.put(stage_columns - 1 - tui.display_width(score), 0, score, ink(palette.mist))
}

fn message(game: App) -> Run {
  if game.visit.is_crossed() {
    turns = game.visit.crossing.turn()
    outcome = "Crossed in {turns} turns, {verdict(turns - game.visit.puzzle.par())}"
    return Run { text: "{outcome} Press Enter for the next room.", style: bold(palette.mint) }
  }

  if game.shows_hint and game.visit.hint() is some(hint) {
    return Run { text: "Hint: {hint_text(hint)} Press h to hide hints.", style: ink(palette.white) }
  }

  Run { text: game.visit.puzzle.advice, style: ink(palette.mist) }
}

fn hint_text(hint: Hint) -> Text {
  match hint {
    :play(:rest) => "rest for a turn."
    :play(move) => "go {move.name} {move.arrow}."
    :rewind(count) => "your walk may work, but to rejoin the one that this room was built around, rewind {count.with_noun("turn", "turns")} with [."
  }
}

fn verdict(over_par: Int) -> Text {
  if over_par > 0 { return "{over_par} over par." }
  if over_par < 0 { "{-over_par} under par. Bravo!" } else { "in perfect time!" }
}

fn draw_key_help(edit stage: Frame, row: Int, keys: [(Text, Text)], gap: Size) {
  stage.put(1, row, "", ink(palette.faint))
  for (key, action) in keys {
    stage.append(key, bold(palette.mist))
    stage.append(" {action}{" ".repeat(gap)}", ink(palette.faint))
  }
}
