// Walks and keys for the tests that compare the game with the model.
import random
import ./lessons
import ./notation { read_room }
import ./room { Move, Room }

pub data Sample { hall: Room, walk: List<Move> }

// Every turn of every lesson's own walk, from before the first move until the room is crossed.
pub fn lesson_walks() -> List<Sample> {
  lessons.all().flat_map(lesson => List.filled_by(lesson.walk.size + 1, turn => {
    Sample { hall: lesson.room, walk: copy lesson.walk[..turn] }
  }))
}

// Random walks of every length up to 24. The room is so crowded that they often open its doors,
// in any order. It has no exit, so they never end early.
pub fn crowded_walks(seed: Int) -> List<Sample> {
  hall = read_room(["@CE1GA", "GEhC2E", "CGq3CG", "EA#GEC"], ["CE", "AG", "CEG"])
  var rng = random.new(seed)
  List.filled_by(25, turns => {
    Sample { hall, walk: List.filled_by(turns, _ => Move.all[rng.below(Move.all.size)]) }
  })
}

// Keys to string together at random. Some of them begin with a walk that one revision takes to the
// exit, with moves to spare.
const phrases: List<Text> = [
  "w",
  "a",
  "s",
  "d",
  ".",
  "[",
  "[[[",
  "]",
  `{`,
  `}`,
  "i",
  "x",
  "u",
  "r",
  "n",
  "p",
  "rddddsdddd",
  `r.ddddsddddww{`,
  `rddd.adddddw{]]]`,
]

pub fn phrase(choice: u8) -> Text { phrases[choice % phrases.size] }
