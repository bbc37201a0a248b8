// A Session runs the view with no terminal.
import ./app { RoomNumber }
import ./notation { read_walk }

fn render(edit session: ui.Session, edit game: App) -> Text {
  session.render((edit provider) => with ui.View = edit provider { show(edit game) }).text()
}

// Returns the state and the screen after these keys are typed in a room.
fn type_in(number: RoomNumber, keys: Str, size: (Int, Int) = (80, 24)) -> (App, Text) {
  var game = App.new(number), session = ui.Session.new(size)
  session.send_keys(keys)
  screen = render(edit session, edit game)
  (game, screen)
}

fn walk_after(keys: Str) -> List<Move> { type_in(1, keys).0.crossing.walk }

fn screen_after(number: RoomNumber, keys: Str) -> Text { type_in(number, keys).1 }

const first_room_keys = "ddddsdddd"

test "arrows and letters move, and Space rests" {
  expect walk_after("\x1b[A\x1b[B\x1b[D\x1b[C ") == read_walk("↑↓←→·")
  expect walk_after("wsad.") == read_walk("↑↓←→·")
}

test "u and Backspace take back a move, and r takes back all of them" {
  expect walk_after("dsdu\x7f") == [:right]
  expect walk_after("dsdr").is_empty() and walk_after("uu").is_empty()
}

test "a door shows its notes until they ring together" {
  expect screen_after(1, "ddd").contains("╔C═E╗")
  opened = screen_after(1, "dddd")
  expect opened.contains("♪ C ♪") and opened.contains("♪ E ♪") and not opened.contains("╔")
}

test "figures that share a tile are all drawn" { expect screen_after(1, "sss ").contains("@½¼") }

test "crossing a room ends the walk, and Enter leads to the next" {
  expect screen_after(1, first_room_keys).contains("Crossed in 9 turns, in perfect time!")
  expect screen_after(1, "dddd sdddd").contains("Crossed in 10 turns, 1 over par.")
  expect walk_after("{first_room_keys}aa").size == 9
  expect type_in(1, "{first_room_keys}\r").0.number == 2
  expect type_in(1, "d\r").0.number == 1
}

test "n and p change rooms" {
  expect screen_after(1, "nnp").contains("Room 2  Rest")
  expect type_in(1, "p").0.number == 1
}

test "a small terminal asks for more room" {
  expect type_in(1, "", (79, 24)).1.contains("at least 80 by 24")
  expect type_in(1, "", (80, 23)).1.contains("at least 80 by 24")
}

test "it draws on a terminal of any size" (columns: u8, rows: u8) {
  _ = type_in(1, "d", (columns, rows))
}
