// Reads rooms and walks that are written out in the source, for the lessons and the tests.
// A mistake in one is a bug, so it panics.
import ./room { Chord, Door, Figure, Move, Note, Room, Spot, Tile }

// In a map, `.` is floor, `#` is wall, `>` is the exit and a capital is a chime. The figures come
// in at `@`, `h` and `q`. The digit 1 is a door that needs the first of `chords`, and so on.
pub fn read_room(map: [Str], chords: [Str]) -> Room {
  var doors = List<Door>()
  for index, letters in chords {
    doors.push(Door { spot: find_mark(map, "{index + 1}"), chord: read_chord(letters) })
  }

  Room {
    rows: map.map(row => row.char_list().map(mark => read_tile(mark))),
    doors,
    doorways: [find_mark(map, "@"), find_mark(map, "h"), find_mark(map, "q")],
  }
}

// A chord is written as its letters, as in "CEG".
pub fn read_chord(letters: Str) -> Chord { letters.char_list().map(letter => read_note(letter)) }

// A walk is written with the arrows that the strip shows, as in "→→·↓".
pub fn read_walk(arrows: Str) -> List<Move> {
  arrows.char_list().map(arrow => {
    Move.all.first_where(move => move.arrow == "{arrow}") else panic("not a move")
  })
}

fn read_note(letter: Char) -> Note {
  Note.all.first_where(note => note.letter == "{letter}") else panic("not a note")
}

fn read_tile(mark: Char) -> Tile {
  match mark {
    '.' | '@' | 'h' | 'q' | '1'..='9' => :floor
    '#' => :wall
    '>' => :exit
    else => :chime(read_note(mark))
  }
}

fn find_mark(map: [Str], mark: Str) -> Spot {
  for y, row in map {
    if row.find_bytes(mark) is some(x) { return Spot { x, y } }
  }

  panic("the map has no {mark}")
}
