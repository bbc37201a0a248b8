// A room that is known to have a way across, and no way around any of its doors.
import ./crossing { Crossing, is_decided_by_its_walk }
import ./room { Door, Move, Room, Spot, has_neighbors }

pub type Puzzle {
  pub readonly title: Text,
  pub readonly advice: Text,
  pub readonly room: Room,
  pub readonly walk: List<Move>,
}
  claim crosses(@room, @walk)
  claim every door in @room.doors { bars_the_exit(@room, door) }

// Returns none unless the walk crosses the room, and there's no way around any door.
pub fn Puzzle.checked(title: Str, advice: Str, take hall: Room, take walk: List<Move>) -> Puzzle? {
  if not crosses(hall, walk) { return none }
  if not hall.doors.all(door => bars_the_exit(hall, door)) { return none }
  Puzzle { title, advice, room: hall, walk }
}

// The number of turns to match. A shorter walk may exist.
pub fn Puzzle.par(self) -> Size { @walk.size }

pub type Hint = play(Move) | rewind(Size)

// Leads the player along the puzzle's own walk, or back to where she left it.
// Returns none if she has finished that walk.
pub fn Puzzle.hint(self, so_far: [Move]) -> Hint? {
  claim match result {
    none => so_far == @walk
    some(:play(move)) => (so_far + [move]).is_prefix_of(@walk)
    // It goes back just far enough.
    some(:rewind(count)) => 1 <= count <= so_far.size
      and so_far[..so_far.size - count].is_prefix_of(@walk)
      and not so_far[..so_far.size - count + 1].is_prefix_of(@walk)
  }

  var shared_moves: Size = 0
  while shared_moves < so_far.size and @walk.get(shared_moves) == so_far[shared_moves] {
    shared_moves += 1
  }

  if shared_moves < so_far.size { return :rewind(so_far.size - shared_moves) }
  :play(try @walk.get(shared_moves))
}

// Whether the walk opens every door, and reaches the exit with its last move and no sooner.
fn crosses(hall: Room, walk: [Move]) -> Bool {
  attempt = Crossing.until_exit(hall, walk)
  attempt.walk == walk and attempt.is_won() and attempt.are_all_doors_open()
}

pub proof fn its_own_walk_crosses(given: Puzzle, attempt: Crossing) {
  require attempt.room == given.room
  claim if attempt.walk == given.walk { attempt.is_won() }

  if attempt.walk == given.walk {
    is_decided_by_its_walk(attempt, Crossing.until_exit(given.room, given.walk))
  }
}

// Whether this door keeps the player from every exit, even if all the others are open.
fn bars_the_exit(hall: Room, door: Door) -> Bool {
  hall.distances(hall.doorway(:lead), [door.spot]).all((spot, _) => hall.tile(spot) is not :exit)
}

// However the player walks, she can't cross a puzzle's room while any of its doors is shut.
pub proof fn every_door_is_needed(given: Puzzle, attempt: Crossing, door: Size) {
  require attempt.room == given.room and door < given.room.doors.size
  claim if attempt.is_won() { attempt.is_open(door) }

  if not attempt.is_open(door) {
    near_side = given.room.distances(given.room.doorway(:lead), [given.room.doors[door].spot])
    stays_on_near_side(attempt, door, near_side, attempt.turn())
  }
}

// While a door is shut, the player's first `count` steps keep her in an area that it closes off.
proof fn stays_on_near_side(attempt: Crossing, door: Size, area: Map<Spot, Int>, count: Size) {
  require door < attempt.room.doors.size and not attempt.is_open(door) and count <= attempt.turn()
  require area.has(attempt.room.doorway(:lead))
  require every spot, _ in area {
    has_neighbors(attempt.room, [attempt.room.doors[door].spot], area, spot)
  }

  claim count == 0 or area.has(attempt.part(:lead)[count - 1].to)

  if count > 0 {
    stays_on_near_side(attempt, door, area, count - 1)
    step = attempt.part(:lead)[count - 1]
    prove has_neighbors(attempt.room, [attempt.room.doors[door].spot], area, step.from)
    prove area.has(step.to)
  }
}
