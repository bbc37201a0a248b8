// A slow, plain version of the rules, for tests to compare against. It follows the spec's words,
// with a queue of moves for each figure, and calls none of the code that it checks.
import ./hints { Hint }
import ./room { Move, Note, Room, Spot }

// A move as a figure performed it.
pub data Performed { move: Move, note: Note?, was_absorbed: Bool }

// How things stand at the end of a turn. The figures are listed fastest first.
pub data Scene {
  spots: List<Spot>,
  // It's none for a figure that sat the turn out.
  steps: List<Performed?>,
  is_open: List<Bool>,
}

pub const paces = [1, 2, 4]

// Returns the scene after each turn, beginning with turn 0.
pub fn play_out(hall: Room, walk: [Move]) -> List<Scene> {
  var queues: List<List<Move>> = [[], [], []]
  var scene = Scene {
    spots: copy hall.doorways[..],
    steps: [none, none, none],
    is_open: List.filled(hall.doors.size, false),
  }

  var scenes: List<Scene> = [scene]
  for at, move in walk {
    for figure, pace in paces {
      queues[figure].push(move)
      scene.steps[figure] = none
      if (at + 1) % pace == 0 { scene.perform(hall, figure, queues[figure].remove(0)) }
    }

    for index, door in hall.doors {
      if door.chord.all(note => scene.sounds(note)) { scene.is_open[index] = true }
    }

    scenes.push(scene)
  }

  scenes
}

// The same, with the player resting after her walk, for as long as an echo could take to catch up
// and for `extra` turns more.
pub fn play_out_and_rest(hall: Room, walk: [Move], extra: Size) -> List<Scene> {
  play_out(hall, walk + List<Move>.filled(3 * walk.size + extra, :rest))
}

pub fn Scene.sounds(self, note: Note) -> Bool { @steps.any(step => step?.note == note) }

pub fn Scene.is_shut(self, hall: Room, spot: Spot) -> Bool {
  any index in 0..hall.doors.size { hall.doors[index].spot == spot and not @is_open[index] }
}

fn Scene.perform(edit self, hall: Room, figure: Size, move: Move) {
  to = neighbor(@spots[figure], move)
  if move is :rest or @is_shut(hall, to) or is_wall(hall, to) {
    @steps[figure] = Performed { move, note: none, was_absorbed: move is not :rest }
  } else {
    @spots[figure] = to
    @steps[figure] = Performed { move, note: note_at(hall, to), was_absorbed: false }
  }
}

pub fn neighbor(spot: Spot, move: Move) -> Spot {
  match move {
    :up => Spot { ..spot, y: spot.y - 1 }
    :down => Spot { ..spot, y: spot.y + 1 }
    :left => Spot { ..spot, x: spot.x - 1 }
    :right => Spot { ..spot, x: spot.x + 1 }
    :rest => spot
  }
}

pub fn is_wall(hall: Room, spot: Spot) -> Bool {
  is_inside = 0 <= spot.y < hall.rows.size and 0 <= spot.x < hall.rows[spot.y].size
  not is_inside or hall.rows[spot.y][spot.x] is :wall
}

pub fn note_at(hall: Room, spot: Spot) -> Note? {
  if hall.rows[spot.y][spot.x] is :chime(note) { note } else { none }
}

// A walk, and the turn of it that's shown.
pub data Place { walk: List<Move>, turn: Int }

// What the player has done in one room. It keeps the whole of her place from before each change.
pub data Desk { hall: Room, place: Place = Place { walk: [], turn: 0 }, earlier: List<Place> = [] }

pub fn Desk.is_crossed(self) -> Bool {
  @place.turn == @place.walk.size and exit_turn(@hall, @place.walk) is not none
}

pub fn Desk.press(edit self, key: Char) {
  Place { walk, turn } = copy @place
  is_rewound = turn < walk.size
  var revised = copy walk
  match key {
    '[' => @place.turn = max(turn - 1, 0)
    ']' => @place.turn = min(turn + 1, walk.size)
    '{' => @place.turn = 0
    '}' => @place.turn = walk.size
    'u' => if @earlier.pop() is some(before) { @place = before }
    'r' => if not walk.is_empty() { @change([], 0) }
    'i' => if is_rewound {
      revised.insert(turn, :rest)
      @change(revised, turn)
    }
    'x' => if is_rewound {
      _ = revised.remove(turn)
      @change(revised, turn)
    }
    else => if not is_rewound {
      if not @is_crossed() { @change(walk + [move_of(key)], turn + 1) }
    } else if walk[turn] == move_of(key) {
      @press(']')
    } else {
      revised[turn] = move_of(key)
      @change(revised, turn + 1)
    }
  }
}

fn Desk.change(edit self, walk: [Move], turn: Int) {
  @earlier.push(@place)
  @place = Place { walk: walk[..exit_turn(@hall, walk) else walk.size], turn }
}

fn exit_turn(hall: Room, walk: [Move]) -> Int? {
  play_out(hall, walk).find_where(scene => hall.rows[scene.spots[0].y][scene.spots[0].x] is :exit)
}

table key_of(move: Move) -> Char {
  :up    => 'w'
  :down  => 's'
  :left  => 'a'
  :right => 'd'
  :rest  => '.'
}

// A walk, written as the keys that would type it.
pub fn as_keys(walk: [Move]) -> Text { walk.map(move => "{key_of(move)}").join("") }

fn move_of(key: Char) -> Move {
  Move.all.first_where(move => key_of(move) == key) else panic("not a move")
}

const steps_in_order: List<Move> = [:up, :down, :left, :right]

// The hint after these moves, which haven't reached the exit, in a room that was built around
// `own`.
pub fn hint(hall: Room, own: [Move], moves: [Move]) -> Hint {
  along = along_own_walk(own, moves)
  if not scene_after(hall, moves).is_open.has(false) {
    ways = steps_in_order.filter(step => begins_a_shortest_way(hall, moves, step))
    return if ways.any(step => along == :play(step)) { along } else { :play(ways[0]) }
  }

  if along is :play(_) { return along }
  opening = steps_in_order.filter(step => leaves_every_door_open(hall, moves, step))
  if opening.is_empty() { along } else { :play(opening[0]) }
}

fn along_own_walk(own: [Move], moves: [Move]) -> Hint {
  var kept = moves.size
  while moves[..kept] != own.first_items(kept) { kept -= 1 }
  if kept == moves.size { :play(own[kept]) } else { :rewind(moves.size - kept) }
}

fn scene_after(hall: Room, moves: [Move]) -> Scene { play_out(hall, moves)[moves.size] }

fn leaves_every_door_open(hall: Room, moves: [Move], step: Move) -> Bool {
  (stepped, rested) = (scene_after(hall, moves + [step]), scene_after(hall, moves + [Move.rest]))
  not stepped.is_open.has(false) and rested.is_open.has(false)
}

fn begins_a_shortest_way(hall: Room, moves: [Move], step: Move) -> Bool {
  (before, after) = (scene_after(hall, moves), scene_after(hall, moves + [step]))
  moves_to_exit(hall, after.spots[0]) < moves_to_exit(hall, before.spots[0])
}

// Every door counts as open.
fn moves_to_exit(hall: Room, from: Spot) -> Int {
  var reached = Set.of([from]), count = 0
  while not reached.any(spot => hall.rows[spot.y][spot.x] is :exit) {
    for spot in reached.keys() {
      for step in steps_in_order {
        if not is_wall(hall, neighbor(spot, step)) { reached.add(neighbor(spot, step)) }
      }
    }

    count += 1
  }

  count
}
