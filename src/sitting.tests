// Plays the game for the other tests, as a player would: it presses keys and reads the screen.
// A ui.Session stands in for the terminal.
import colors { ColorSupport }
import extra/term_ui as ui
import extra/tui { Event, Frame }
import ./app { App, RoomNumber }
import ./model { as_keys }
import ./room { Move }
import ./view

pub const usual_seed = 2027
pub const usual_size = (80, 24)

// The row on which each part of the screen begins, on a terminal of the usual size.
pub const hall_top = 1
pub const strip_top = 15
pub const rewound_keys_top = 20
pub const message_top = 21
pub const key_line = 23

pub const across_room_1 = "ddddsdddd"

pub type Sitting {
  pub game: App,
  pub session: ui.Session,
  support: ColorSupport,
  // What was drawn after the latest key.
  pub readonly frame: Frame,
}

// Starts in a room, and presses these keys.
pub fn play(
  number: RoomNumber,
  keys: Str,
  seed: Int = usual_seed,
  size: (Int, Int) = usual_size,
  support: ColorSupport = :true_color,
) -> Sitting {
  resume(App.new(seed, number), keys, size, support)
}

// The same, on a new terminal, for a game that's under way.
pub fn resume(
  take game: App,
  keys: Str = "",
  size: (Int, Int) = usual_size,
  support: ColorSupport = :true_color,
) -> Sitting {
  var sitting = Sitting { game, session: ui.Session.new(size), support, frame: Frame.new(size) }
  sitting.press(keys)
  sitting
}

pub fn Sitting.press(edit self, keys: Str) {
  @session.send_keys(keys)
  @redraw()
}

pub fn Sitting.send(edit self, event: Event) {
  @session.send_event(event)
  @redraw()
}

pub fn Sitting.wait(edit self, time: Duration) {
  @session.advance(time)
  @redraw()
}

// The view only gets the session's keys, timers and size when it's next drawn.
pub fn Sitting.redraw(edit self) {
  @frame = @session.render((edit provider) => with ui.View = edit provider {
    view.show(edit @game, @support)
  })
}

pub fn Sitting.screen(self) -> Text { @frame.text() }

pub fn Sitting.shows(self, text: Str) -> Bool { @screen().contains(text) }

// The screen's rows, without the spaces at their ends.
pub fn Sitting.lines(self) -> List<Text> { @screen().split('\n').map(line => "{line.trim_end()}") }

pub fn Sitting.hall(self) -> List<Text> { copy @lines()[hall_top..strip_top] }

// The ruler, the three lanes and the caption.
pub fn Sitting.strip(self) -> List<Text> { copy @lines()[strip_top..rewound_keys_top] }

pub fn Sitting.ruler(self) -> Text { @strip()[0] }

pub fn Sitting.caption(self) -> Text { "{@strip()[4].trim()}" }

// The advice, the hint or what's said at the exit, on one line.
pub fn Sitting.message(self) -> Text {
  "{@lines()[message_top..key_line].map(line => line.trim()).join(" ").trim()}"
}

// What the header says of the turn, such as "turn 2 of 4".
pub fn Sitting.turn(self) -> Text {
  header = @lines()[0]
  score = header.cut_text(" turn ").1 else panic("the header has no turn")
  "turn {score.cut_text(" · par").0}"
}

pub fn Sitting.walk(self) -> List<Move> { @game.visit.crossing.walk }

// The whole walk as keys, and then the turn, such as "dsd, turn 2 of 3".
pub fn Sitting.standing(self) -> Text { "{as_keys(@walk())}, {@turn()}" }
