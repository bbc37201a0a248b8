// Draws a room from above. A tile's upper row says what it is, and its lower row who is on it.
import extra/tui { Frame, Style }
import ./crossing { Crossing }
import ./forecast { Forecast }
import ./palette { Rgb, badge, bold, figure_color, figure_mark, ink, note_color }
import ./ripples { Ripple }
import ./room { Figure, Note, Room, Spot }

const tile_columns = 5
const tile_rows = 2
const side_wall_columns = 2

pub fn draw(ahead: Forecast, rings: [Ripple]) -> Frame {
  now = ahead.now
  hall = now.room
  columns = hall.width() * tile_columns + 2 * side_wall_columns
  var frame = Frame.new((columns, hall.height() * tile_rows + 2))
  draw_outer_wall(edit frame, hall)
  for spot in hall.spots() {
    draw_tile(edit frame, now, spot, tile_color(now, spot, rings))
    draw_figures(edit frame, now, spot)
  }

  draw_trail(edit frame, ahead, :half, 0, rings)
  draw_trail(edit frame, ahead, :quarter, tile_columns - 1, rings)
  frame
}

// Writes text at a column and row of the tile.
fn put(edit frame: Frame, spot: Spot, column: Int, row: Int, text: Str, style: Style) {
  left = side_wall_columns + spot.x * tile_columns
  frame.put(left + column, 1 + spot.y * tile_rows + row, text, style)
}

fn fill(edit frame: Frame, spot: Spot, upper: Str, lower: Str, style: Style) {
  put(edit frame, spot, 0, 0, upper, style)
  put(edit frame, spot, 0, 1, lower, style)
}

fn draw_outer_wall(edit frame: Frame, hall: Room) {
  style = ink(palette.stone)
  for row in 0..frame.rows {
    block = if row == 0 { "▄" } else if row == frame.rows - 1 { "▀" } else { "█" }
    frame.put(0, row, block.repeat(frame.columns), style)
  }

  for figure in Figure.all {
    draw_opening(edit frame, hall, hall.doorway(figure), figure_color(figure))
  }

  for spot in hall.spots() {
    if hall.tile(spot) is :exit { draw_opening(edit frame, hall, spot, palette.mint) }
  }
}

// Lights the piece of the outer wall that's beside this spot.
fn draw_opening(edit frame: Frame, hall: Room, spot: Spot, color: Rgb) {
  style = ink(palette.night.mix(color, 60))
  if spot.x == 0 or spot.x == hall.width() - 1 {
    column = if spot.x == 0 { -side_wall_columns } else { tile_columns }
    for row in 0..tile_rows { put(edit frame, spot, column, row, "░░", style) }
  } else if spot.y == 0 {
    put(edit frame, spot, 0, -1, "▄▁▁▁▄", style)
  } else if spot.y == hall.height() - 1 {
    put(edit frame, spot, 0, tile_rows, "▀▔▔▔▀", style)
  }
}

fn draw_tile(edit frame: Frame, now: Crossing, spot: Spot, paper: Rgb) {
  if now.room.doors.find_where(door => door.spot == spot) is some(door) {
    return draw_door(edit frame, now, door, paper)
  }

  match now.room.tile(spot) {
    :wall => fill(edit frame, spot, "█████", "█████", ink(palette.stone))
    :floor => fill(edit frame, spot, "  ·  ", "     ", ink(palette.stone, paper))
    :exit => fill(edit frame, spot, " EXIT", " »»» ", bold(palette.mint, paper))
    :chime(note) if is_ringing(now, spot) =>
      fill(edit frame, spot, "♪ {note.letter} ♪", "     ", bold(palette.night, paper))
    :chime(note) if is_wanted(now, note) =>
      fill(edit frame, spot, " ({note.letter}) ", "     ", bold(note_color(note), paper))
    :chime(note) => fill(edit frame, spot, "  {note.letter}  ", "     ", ink(palette.faint, paper))
  }
}

fn tile_color(now: Crossing, spot: Spot, rings: [Ripple]) -> Rgb {
  checker = palette.night.mix(palette.stone, if (spot.x + spot.y) % 2 == 0 { 16 } else { 28 })
  floor = ripples.tint(checker, spot, rings)
  match now.room.tile(spot) {
    :chime(note) if is_ringing(now, spot) => floor.mix(note_color(note), 85)
    :chime(note) if is_wanted(now, note) => floor.mix(note_color(note), 24)
    :exit => floor.mix(palette.mint, 16)
    :chime(_) | :floor | :wall => floor
  }
}

// Whether a figure stepped onto this spot on the latest turn, and it chimed.
fn is_ringing(now: Crossing, spot: Spot) -> Bool {
  Figure.all.any(figure => {
    now.step_on(now.turn(), figure) is some(step) and step.to == spot and step.note is not none
  })
}

// Whether a door that's still shut needs this note.
fn is_wanted(now: Crossing, note: Note) -> Bool {
  any door in 0..now.room.doors.size {
    not now.is_open(door) and now.room.doors[door].chord.has(note)
  }
}

fn draw_door(edit frame: Frame, now: Crossing, index: Size, paper: Rgb) {
  door = now.room.doors[index]
  if now.is_open(index) {
    return fill(edit frame, door.spot, "╵ · ╵", "╷   ╷", ink(palette.gold, paper))
  }

  fill(edit frame, door.spot, "╔═══╗", "╚═══╝", bold(palette.gold))

  // Two letters go at the ends of the space for three.
  spacing = if door.chord.size == 2 { 2 } else { 1 }
  for at, note in door.chord {
    put(edit frame, door.spot, 1 + at * spacing, 0, note.letter, badge(note_color(note)))
  }
}

// A figure that's alone on a tile is drawn wide. Several stand side by side.
fn draw_figures(edit frame: Frame, now: Crossing, spot: Spot) {
  present = Figure.all.filter(figure => now.spot(figure) == spot)
  for at, figure in present {
    mark = if present.size == 1 { " {figure_mark(figure)} " } else { "{figure_mark(figure)}" }
    put(edit frame, spot, 1 + at, 1, mark, badge(figure_color(figure)))
  }
}

// Dots the tiles that an echo has yet to visit, and marks the one where it will run out of moves.
// That's where the player's next move will find it.
fn draw_trail(edit frame: Frame, ahead: Forecast, echo: Figure, column: Int, rings: [Ripple]) {
  pending = ahead.pending(echo)
  for at, step in pending {
    mark = if at == pending.size - 1 { figure_mark(echo) } else { "•" }
    style = ink(figure_color(echo), tile_color(ahead.now, step.to, rings))
    put(edit frame, step.to, column, 1, mark, style)
  }
}
