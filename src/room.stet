// What a room is made of. Nothing here changes while the room is being crossed.

pub table Note | letter: Str {
  c            | "C"
  d            | "D"
  e            | "E"
  f            | "F"
  g            | "G"
  a            | "A"
  b            | "B"
}

// A figure takes one step every `period` turns. The player steers the lead.
pub table Figure | period: Size {
  lead           | 1
  half           | 2
  quarter        | 4
}

pub table Move | dx: Int | dy: Int | arrow: Str {
  up           | 0       | -1      | "↑"
  down         | 0       | 1       | "↓"
  left         | -1      | 0       | "←"
  right        | 1       | 0       | "→"
  rest         | 0       | 0       | "·"
}

// A tile's column and row, counted from the top left.
pub data Spot { x: Int, y: Int }

pub fn Spot.after(self, move: Move) -> Spot {
  claim match move {
    :up => result.x == @x and result.y == @y - 1
    :down => result.x == @x and result.y == @y + 1
    :left => result.x == @x - 1 and result.y == @y
    :right => result.x == @x + 1 and result.y == @y
    :rest => result == self
  }

  Spot { x: @x + move.dx, y: @y + move.dy }
}

pub type Tile = floor | wall | chime(Note) | exit

// A door without notes would open by itself.
pub type Chord = List<Note> where it.size > 0

// A door stands on a floor tile.
pub data Door { spot: Spot, chord: Chord }

pub data Room {
  rows: List<List<Tile>>,
  doors: List<Door>,
  // Where each figure comes in, in the order of `Figure`.
  doorways: [Spot; 3],
}

pub fn Room.width(self) -> Size { @rows.first()?.size else 0 }

pub fn Room.height(self) -> Size { @rows.size }

pub fn Room.doorway(self, figure: Figure) -> Spot { @doorways[Int(figure)] }

// Everything outside the room is wall.
pub fn Room.tile(self, spot: Spot) -> Tile {
  claim if 0 <= spot.y < @rows.size and 0 <= spot.x < @rows[spot.y].size {
    result == @rows[spot.y][spot.x]
  } else {
    result is :wall
  }

  row = @rows.get(spot.y) else return :wall
  row.get(spot.x) else :wall
}

pub fn Room.set_tile(edit self, spot: Spot, tile: Tile) { @rows[spot.y][spot.x] = tile }

// Lists every spot in the room, row by row.
pub fn Room.spots(self) -> List<Spot> {
  var spots = List<Spot>()
  for y, row in @rows {
    for x in 0..row.size { spots.push(Spot { x, y }) }
  }

  spots
}

pub const directions: List<Move> = [:up, :down, :left, :right]

// The fewest steps to each spot that can be reached, nearest first. Every door counts as open,
// except those on the spots in `shut`.
pub fn Room.distances(self, from: Spot, shut: [Spot] = []) -> Map<Spot, Int> {
  // Nothing that can be reached is left out.
  claim result.has(from)
  claim every spot, _ in result { has_neighbors(self, shut, result, spot) }

  var distances = Map.of_pairs([(from, 0)]), waiting = Deque<(Spot, Int)>()
  waiting.push_back((from, 0))
  while waiting.pop_front() is some((spot, distance)) {
    invariant every seen, _ in distances {
      has_neighbors(self, shut, distances, seen) or waiting.items().any(each => each.0 == seen)
    }

    for at, move in directions {
      invariant every seen, _ in distances {
        seen == spot
          or has_neighbors(self, shut, distances, seen)
          or waiting.items().any(each => each.0 == seen)
      }

      invariant every tried in directions[..at] {
        has_or_cant_enter(self, shut, distances, spot.after(tried))
      }

      next = spot.after(move)
      if @tile(next) is :wall or shut.has(next) or distances.has(next) { continue }
      distances[next] = distance + 1
      waiting.push_back((next, distance + 1))
    }
  }

  distances
}

// The fewest steps to an exit from each spot that has a way to one, with every door open.
pub fn Room.distances_to_exit(self) -> Map<Spot, Int> {
  var nearest = Map<Spot, Int>()
  for exit in @spots().filter(spot => @tile(spot) is :exit) {
    for spot, distance in @distances(exit) {
      nearest[spot] = min(distance, nearest.get(spot) else distance)
    }
  }

  nearest
}

pub spec fn has_neighbors(hall: Room, shut: [Spot], found: Map<Spot, Int>, spot: Spot) -> Bool {
  every move in directions { has_or_cant_enter(hall, shut, found, spot.after(move)) }
}

spec fn has_or_cant_enter(hall: Room, shut: [Spot], found: Map<Spot, Int>, spot: Spot) -> Bool {
  found.has(spot) or hall.tile(spot) is :wall or shut.has(spot)
}
