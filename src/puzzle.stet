// A room that is known to have a way across, and no way around any of its doors.
part proofs/distances

import ./crossing { Crossing, is_decided_by_its_walk, takes_the_same_steps }
import ./room { Door, Move, Room, Spot, directions, has_neighbors }

pub type Puzzle {
  pub readonly title: Text,
  pub readonly advice: Text,
  pub readonly room: Room,
  pub readonly walk: List<Move>,
  // The fewest steps to the exit from each spot, with every door open.
  pub readonly distances: Map<Spot, Int>,
}
  claim crosses(@room, @walk)
  claim every door in @room.doors { bars_the_exit(@room, door) }
  claim lead_to_the_exit(@room, @distances)

// Returns none unless the walk crosses the room, there's no way around any door, and the distances
// that the hints go by are right.
pub fn Puzzle.checked(title: Str, advice: Str, take hall: Room, take walk: List<Move>) -> Puzzle? {
  if not crosses(hall, walk) { return none }
  if not hall.doors.all(door => bars_the_exit(hall, door)) { return none }
  distances = hall.distances_to_exit()
  if not lead_to_the_exit(hall, distances) { return none }
  Puzzle { title, advice, room: hall, walk, distances }
}

// The number of turns to match. A shorter walk may exist.
pub fn Puzzle.par(self) -> Size { @walk.size }

// Whether the walk opens every door, and reaches the exit with its last move and no sooner.
fn crosses(hall: Room, walk: [Move]) -> Bool {
  attempt = Crossing.until_exit(hall, walk)
  attempt.walk == walk and attempt.is_won() and attempt.are_all_doors_open()
}

pub proof fn its_own_walk_crosses(given: Puzzle, attempt: Crossing) {
  require attempt.room == given.room
  claim if attempt.walk == given.walk { attempt.is_won() }

  if attempt.walk == given.walk {
    is_decided_by_its_walk(attempt, Crossing.until_exit(given.room, given.walk))
  }
}

// Whether this door keeps the player from every exit, even if all the others are open.
fn bars_the_exit(hall: Room, door: Door) -> Bool {
  hall.distances(hall.doorway(:lead), [door.spot]).all((spot, _) => hall.tile(spot) is not :exit)
}

// However the player walks, she can't cross a puzzle's room while any of its doors is shut.
pub proof fn every_door_is_needed(given: Puzzle, attempt: Crossing, door: Size) {
  require attempt.room == given.room and door < given.room.doors.size
  claim if attempt.is_won() { attempt.is_open(door) }

  if not attempt.is_open(door) {
    near_side = given.room.distances(given.room.doorway(:lead), [given.room.doors[door].spot])
    stays_on_near_side(attempt, door, near_side, attempt.turn())
  }
}

// While a door is shut, the player's first `count` steps keep her in an area that it closes off.
proof fn stays_on_near_side(attempt: Crossing, door: Size, area: Map<Spot, Int>, count: Size) {
  require door < attempt.room.doors.size and not attempt.is_open(door) and count <= attempt.turn()
  require area.has(attempt.room.doorway(:lead))
  require every spot, _ in area {
    has_neighbors(attempt.room, [attempt.room.doors[door].spot], area, spot)
  }

  claim count == 0 or area.has(attempt.part(:lead)[count - 1].to)

  if count > 0 {
    stays_on_near_side(attempt, door, area, count - 1)
    step = attempt.part(:lead)[count - 1]
    prove has_neighbors(attempt.room, [attempt.room.doors[door].spot], area, step.from)
  }
}

// Whether these are the fewest steps to an exit, from every spot that the player can get to.
fn lead_to_the_exit(hall: Room, distances: Map<Spot, Int>) -> Bool {
  distances.has(hall.doorway(:lead))
    and distances.all((spot, distance) => fits_its_neighbors(hall, distances, spot, distance))
}

// No step from the spot gains more than 1, and unless it's an exit, some step does gain 1.
pub fn fits_its_neighbors(
  hall: Room,
  distances: Map<Spot, Int>,
  spot: Spot,
  distance: Int,
) -> Bool {
  has_no_shortcut = directions.all(step => {
    hall.tile(spot.after(step)) is :wall
      or (distances.get(spot.after(step)) is some(next) and next >= distance - 1)
  })

  has_no_shortcut and match hall.tile(spot) {
    :wall => false
    :exit => distance == 0
    :floor | :chime(_) =>
      distance > 0 and directions.any(step => distances.get(spot.after(step)) == distance - 1)
  }
}

// How far the player is from the exit, if every door counts as open.
pub spec fn Puzzle.distance_left(self, now: Crossing) -> Int {
  @distances.get(now.spot(:lead)) else 0
}
