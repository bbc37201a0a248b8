// Generates rooms. The walk comes first: the three figures perform it in a bare hall, and each
// door's chimes are then laid wherever they land on that door's turn.
import random { Rng }
import ./crossing { Crossing }
import ./floor_plan { Chamber }
import ./notation { read_chord }
import ./puzzle { Puzzle }
import ./room { Chord, Figure, Move, Note, Room, Spot }

// A chamber of this width, whose door the voices open on this turn.
data Passage { width: Size, turn: Size, voices: List<Figure> }

// The best of `drafts` working rooms is kept. The harder a form, the longer each takes to find.
data Form { name: Text, height: Size, drafts: Size, passages: List<Passage> }

const trio: List<Figure> = [:lead, :half, :quarter]

// From the easiest to the hardest. No hall is larger than 15 by 6, which fills the screen.
const forms: List<Form> = [
  form("Canon", 5, 120, [(7, 12, trio)]),
  form("Round", 5, 80, [(4, 6, [:lead, :half]), (5, 16, trio)]),
  form("Pavane", 5, 80, [(5, 8, [:lead, :quarter]), (6, 20, trio)]),
  form("Nocturne", 6, 40, [(5, 12, [:half, :quarter]), (6, 20, trio)]),
  form("Sarabande", 6, 40, [(6, 12, trio), (6, 24, trio)]),
  form("Chaconne", 6, 20, [(3, 6, [:lead, :half]), (4, 16, [:lead, :quarter]), (4, 24, trio)]),
  form("Fugue", 6, 10, [(4, 8, trio), (4, 20, trio), (3, 28, trio)]),
]

fn form(name: Str, height: Size, drafts: Size, passages: [(Size, Size, List<Figure>)]) -> Form {
  Form {
    name,
    height,
    drafts,
    passages: passages.map(((width, turn, voices)) => Passage { width, turn, voices }),
  }
}

// A room's doors take the last chords of its key, so that the last door is the home chord.
table Key | title: Str | chords: [Str; 3] {
  c_major | "C major"  | ["ACE", "FAC", "CEG"]
  d_minor | "D minor"  | ["FAC", "ACE", "DFA"]
  e_minor | "E minor"  | ["CEG", "GBD", "EGB"]
  f_major | "F major"  | ["DFA", "CEG", "FAC"]
  g_major | "G major"  | ["EGB", "CEG", "GBD"]
  a_minor | "A minor"  | ["FAC", "DFA", "ACE"]
}

const rooms_per_form = 2

// The chance that a plain floor tile gets a chime that no door needs.
const ornament_chance = 0.25

// Returns the room at this place in a seed's endless series, counting from 0.
pub fn compose(seed: Int, index: Int) -> Puzzle {
  require index >= 0

  var rng = random.stream(seed, index)
  chosen = form_at(index)
  key = Key.all[rng.below(Key.all.size)]

  var drafts = List<Crossing>()
  while drafts.size < chosen.drafts {
    if draft(edit rng, chosen, key) is some(found) { drafts.push(found) }
  }

  best = drafts.max_by(each => interest(each, chosen)) else panic("there are no drafts")
  hall = with_ornaments(edit rng, best.room)
  Puzzle.checked("{chosen.name} in {key.title}", advice(chosen), hall, best.walk)
    else panic("a room wasn't crossed by its own walk, or has a way around a door")
}

// The forms get harder, and then all but the first two keep coming round.
fn form_at(index: Int) -> Form {
  if index < forms.size * rooms_per_form { return forms[index / rooms_per_form] }
  forms[2 + index % (forms.size - 2)]
}

fn advice(chosen: Form) -> Text {
  var turns = chosen.passages.map(passage => "{passage.turn}")
  last = turns.pop() else panic("a form has no doors")
  timing = if turns.is_empty() {
    "the door on turn {last}"
  } else {
    "the doors on turns {turns.join(", ")} and {last}"
  }

  "To make par, try to open {timing}."
}

// Makes one attempt at a room, and returns it as its walk leaves it. Most attempts don't work out.
fn draft(edit rng: Rng, chosen: Form, key: Key) -> Crossing? {
  chambers = List.filled_by(chosen.passages.size, at => {
    passage = chosen.passages[at]
    triad = read_chord(key.chords[key.chords.size - chosen.passages.size + at])
    Chamber { width: passage.width, chord: chord_for(triad, passage.voices.size) }
  })

  var attempt = Crossing.new(try floor_plan.lay_out(edit rng, chambers, chosen.height))
  for door, passage in chosen.passages {
    right = attempt.room.doors[door].spot.x
    target = Spot { x: right - 1 - rng.below(passage.width), y: rng.below(chosen.height) }
    attempt = try wander(edit rng, attempt, target, passage.turn)
    attempt =
      Crossing.after_walk(try with_chimes(edit rng, attempt, door, passage.voices), attempt.walk)

    // The new chimes mustn't have let any door open early.
    for at in 0..=door {
      if attempt.opened_on[at] != chosen.passages[at].turn { return none }
    }

    if attempt.opened_on[door + 1..].any(opened => opened is not none) { return none }
  }

  exit = try attempt.room.spots().first_where(spot => attempt.room.tile(spot) is :exit)
  distance = try attempt.room.distances(exit).get(attempt.spot(:lead))
  wander(edit rng, attempt, exit, attempt.turn() + distance)
}

// Two voices sound the root and the fifth.
fn chord_for(triad: Chord, voices: Size) -> Chord {
  if voices == 2 { [triad[0], triad[2]] } else { triad }
}

// Plays random moves that bring the player to the target on that turn. Returns none if it's a wall,
// or too far away.
fn wander(edit rng: Rng, take attempt: Crossing, target: Spot, turn: Size) -> Crossing? {
  if attempt.is_blocked(target) { return none }
  distances = attempt.room.distances(target)
  while attempt.turn() < turn {
    from = attempt.spot(:lead)
    spare = turn - attempt.turn() - 1
    weights = Move.all.map(move => {
      to = if attempt.is_blocked(from.after(move)) { from } else { from.after(move) }
      is_in_time = distances.get(to) is some(distance) and distance <= spare
      if is_in_time { liking(move, attempt.walk.last(), to == from) } else { 0.0 }
    })

    attempt.advance(Move.all[try rng.weighted(weights)])
  }

  attempt
}

// A walk that seldom stands still or turns back carries the echoes further.
fn liking(move: Move, previous: Move?, stays_put: Bool) -> F64 {
  turns_back = previous is some(last) and last.dx == -move.dx and last.dy == -move.dy
  if move is :rest or turns_back { 1.0 } else if stays_put { 4.0 } else { 10.0 }
}

// Lays the door's chimes under the voices. Returns none unless each has just stepped onto a free
// tile.
fn with_chimes(edit rng: Rng, attempt: Crossing, door: Size, voices: [Figure]) -> Room? {
  var hall = copy attempt.room, notes: List<Note> = copy hall.doors[door].chord
  rng.shuffle(edit notes)
  for at, voice in voices {
    step = try attempt.step_on(attempt.turn(), voice)
    if step.to == step.from or not is_free(hall, step.to) { return none }
    hall.set_tile(step.to, :chime(notes[at]))
  }

  hall
}

fn is_free(hall: Room, spot: Spot) -> Bool {
  hall.tile(spot) is :floor
    and not hall.doorways.has(spot)
    and not hall.doors.any(door => door.spot == spot)
}

// A room is interesting if the echoes need most of their time to reach any of a door's notes,
// since then the opening moves can't be wasted. The slower echo counts for more, and steps that a
// wall absorbs add a little.
fn interest(attempt: Crossing, chosen: Form) -> Int {
  var score = 0
  for at, passage in chosen.passages {
    door = attempt.room.doors[at]
    for voice in passage.voices.filter(figure => figure is not :lead) {
      distances = attempt.room.distances(attempt.room.doorway(voice), [door.spot])
      to_notes = distances.filter_map((spot, distance) => {
        if attempt.room.tile(spot) is :chime(note) and door.chord.has(note) {
          distance
        } else {
          none
        }
      })

      score += voice.period.pow(2) * (to_notes.min() else panic("a voice can't reach its own note"))
    }
  }

  absorbed = Figure.all.count(figure => attempt.part(figure).any(step => step.was_absorbed()))
  score + 2 * absorbed
}

// Scatters chimes that no door listens for, so that the hall rings as it's crossed.
fn with_ornaments(edit rng: Rng, take hall: Room) -> Room {
  unused = Note.all.filter(note => not hall.doors.any(door => door.chord.has(note)))
  for spot in hall.spots() {
    if is_free(hall, spot) and rng.chance(ornament_chance) and rng.choice(unused) is some(note) {
      hall.set_tile(spot, :chime(note))
    }
  }

  hall
}
