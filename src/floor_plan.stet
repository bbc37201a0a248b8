// Lays out a random hall, which has no chimes yet: a row of chambers, with a door out of each.
import random { Rng }
import ./room { Chord, Door, Room, Spot, Tile }

// Up to one tile in this many is a pillar.
const tiles_per_pillar = 6

// A chamber of this many columns, and the chord that its door needs.
pub data Chamber { width: Size, chord: Chord }

// Returns none if a doorway happens to be in a wall, or the pillars cut off a part of the hall.
pub fn lay_out(edit rng: Rng, chambers: [Chamber], height: Size) -> Room? {
  // Each chamber has a wall on its right, and beyond the last is a landing with the exit.
  width = chambers.sum(chamber => chamber.width + 1) + 1
  var hall = Room {
    rows: List.filled(height, List<Tile>.filled(width, :floor)),
    doors: [],
    doorways: choose_doorways(edit rng, width, height),
  }

  var left = 0
  for chamber in chambers {
    door = Door {
      spot: Spot { x: left + chamber.width, y: 1 + rng.below(height - 2) },
      chord: chamber.chord,
    }

    for y in 0..height {
      if y != door.spot.y { hall.set_tile(Spot { x: door.spot.x, y }, :wall) }
    }

    left = door.spot.x + 1
    if left == width - 1 { hall.set_tile(Spot { x: left, y: door.spot.y }, :exit) }
    hall.doors.push(door)
  }

  for _ in 0..left * height / tiles_per_pillar {
    spot = Spot { x: rng.below(left), y: rng.below(height) }
    is_by_a_door =
      hall.doors.any(door => door.spot.y == spot.y and (door.spot.x - spot.x).abs() <= 1)
    if not is_by_a_door and not hall.doorways.has(spot) { hall.set_tile(spot, :wall) }
  }

  if is_in_one_piece(hall) { hall } else { none }
}

// The player comes in from the left, one echo from above and the other from below.
fn choose_doorways(edit rng: Rng, width: Size, height: Size) -> [Spot; 3] {
  lead = Spot { x: 0, y: rng.below(height) }
  above = Spot { x: 1 + rng.below(width - 3), y: 0 }
  below = Spot { x: 1 + rng.below(width - 3), y: height - 1 }
  if rng.chance(0.5) { [lead, above, below] } else { [lead, below, above] }
}

fn is_in_one_piece(hall: Room) -> Bool {
  hall.doorways.all(spot => hall.tile(spot) is :floor)
    and hall.distances(hall.doorway(:lead)).size
      == hall.spots().count(spot => hall.tile(spot) is not :wall)
}
