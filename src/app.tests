// These test what the player can do in a sitting, by pressing the keys for it.
import ./model { Desk, as_keys }
import ./notation { read_walk }
import ./samples
import ./sitting { across_room_1, play }

// Going from room to room

test "crossing a room ends the walk, and Enter leads to the next" {
  expect play(1, across_room_1).shows("Crossed in 9 turns, in perfect time!")
  expect play(1, "dddd sdddd").shows("Crossed in 10 turns, 1 over par.")
  expect play(1, "{across_room_1}aa").walk().size == 9
  expect play(1, "{across_room_1}\r").game.number == 2
  expect play(1, "d\r").game.number == 1
}

test "a walk that's shorter than the room's own is under par" {
  expect play(7, "dddwsswwdddwdd", seed: 8).message()
    == "Crossed in 14 turns, 2 under par. Bravo! Press Enter for the next room."
}

test "n and p change rooms" {
  expect play(1, "nnp").shows("Room 2  Rest")
  expect play(1, "p").game.number == 1
  expect play(Int.max_value(), "n").game.number == Int.max_value()
}

test "generated rooms follow the lessons, and are the same on a second visit" {
  expect play(5, "n").shows("Room 6  Canon in")
  expect play(5, "nddnpr").screen() == play(6, "").screen()
  expect play(6, "ddnp").screen() == play(6, "dd").screen()
}

test "after room 19, the harder kinds of room come round again" {
  rooms = List.filled_by(6, at => play(20 + at, "", seed: 6).game.visit.puzzle)
  expect rooms.map(each => "{each.title}, par {each.par()}") == [
    "Fugue in G major, par 34",
    "Pavane in F major, par 29",
    "Nocturne in C major, par 28",
    "Sarabande in F major, par 28",
    "Chaconne in C major, par 29",
    "Fugue in D minor, par 35",
  ]
}

test "each room keeps its walk and all that can be undone in it, and undo never changes rooms" {
  keys = "dddddsddd\rddrp"
  expect play(1, keys).screen() == play(1, "dddddsddd").screen()
  expect play(1, keys).shows("Crossed in 9 turns")
  for presses, walk in ["", "dd", "d", "", ""] {
    expect play(1, "{keys}n" + "u".repeat(presses)).screen() == play(2, walk).screen()
  }
}

test "each room keeps its shown turn" {
  expect play(1, "ddd[nssss[[[p").turn() == "turn 2 of 3"
  expect play(1, "ddd[nssss[[[pn").turn() == "turn 1 of 4"
}

// Rewinding

test "the brackets and braces go to other turns, and never past either end" {
  expect play(1, "dddd[[").lines()[0].ends_with(" turn 2 of 4 · par 9")
  expect play(1, "dddd[[]").turn() == "turn 3 of 4"
  expect play(1, `dddd[[]]{[`).turn() == "turn 0 of 4"
  expect play(1, "dddd]").game == play(1, "dddd").game
  expect play(1, each("dddd[[]]", "dddd[[]]]", `dddd{}`)).screen() == play(1, "dddd").screen()
  expect play(1, `[]{}`).screen() == play(1, "").screen()
}

test "the hall is as it was on the shown turn" {
  keys = "dsssddwwsddddsddwdd"
  turn = each(0..=keys.size)
  expect play(5, keys + "[".repeat(keys.size - turn)).hall() == play(5, keys[..turn]).hall()
}

test "a crossed room has its advice while it's rewound, and Enter does nothing" {
  rewound = play(1, "{across_room_1}[")
  expect not rewound.shows("Crossed in") and rewound.shows("Try walking right.")
  expect play(1, "{across_room_1}[\r").screen() == rewound.screen()
  expect play(1, "{across_room_1}[]\r").game.number == 2
}

// Revising

test "a move replaces the marked one, and the later moves play out afresh" {
  expect not play(4, "ddwdsddwdddd").ruler().contains("♫")
  keys = `ddwdsddwdddd{s`
  expect play(4, keys).standing() == "sdwdsddwdddd, turn 1 of 12"
  expect play(4, keys).ruler().contains(" 8♫")
  expect play(4, keys).caption() == "Move 2 plays on turns 2, 4 and 8. The walk reaches the exit."
  expect play(4, keys + "\r").screen() == play(4, keys).screen()
  expect play(4, keys + `}`).shows("Crossed in 12 turns, in perfect time!")
}

test "the arrows and Space replace the marked move, as the letters do" {
  expect play(1, "ddd[[\x1b[B ").standing() == "ds., turn 3"
}

test "the marked move's own key acts as ]" { expect play(1, `dsd{d`).game == play(1, `dsd{]`).game }

test "i inserts a rest before the marked move" {
  expect not play(2, "ddd.addddd").ruler().contains("♫")
  keys = `ddd.addddd{]]]i`
  expect play(2, keys).standing() == "ddd..addddd, turn 3 of 11"
  expect play(2, keys).ruler().contains(" 6♫")
  expect play(2, keys + `}`).shows("Crossed in 11 turns")
}

test "x deletes a move, and undo brings back the moves that were dropped after the exit" {
  expect not play(1, ".ddddsddddww").ruler().contains("♫")
  expect play(1, `.ddddsddddww{x`).standing() == "ddddsdddd, turn 0 of 9"
  expect play(1, `.ddddsddddww{xu`).standing() == ".ddddsddddww, turn 0 of 12"
}

test "a replaced move that reaches the exit crosses the room at once" {
  expect play(1, "ddddsdddwaa[[[d").screen() == play(1, across_room_1).screen()
}

test "i and x do nothing unless she's rewound" {
  keys = each("", "dddd", "dddd[[]]", across_room_1)
  expect play(1, "{keys}]ix").game == play(1, keys).game
}

test "a crossed room can be revised, and keeps that change while she's away" {
  keys = "ddddsdddd[[[w"
  expect play(1, "{keys}np").standing() == "ddddsdwdd, turn 7 of 9"
  expect play(1, keys).caption() == "Move 8 plays on turns 8, 16 and 32."
  expect play(1, "{keys}npu").standing() == "ddddsdddd, turn 6 of 9"
  expect play(1, "{keys}npu").caption()
    == "Move 7 plays on turns 7, 14 and 28. The walk reaches the exit."
}

// Undoing and restarting

test "u and Backspace take back a move, and r takes back all of them" {
  expect play(1, "dsdu\x7f").walk() == [:right]
  expect play(1, "dsdr").walk().is_empty() and play(1, "uu").walk().is_empty()
}

test "undo puts the screen back, past both doors and from the exit" {
  keys = "dsssddwwsddddsddwdd"
  expect play(5, keys).shows("Crossed in 19 turns")
  count = each(1..=keys.size)
  expect play(5, keys + "u".repeat(count)).screen() == play(5, keys[..keys.size - count]).screen()
}

test "on turn 0, undo brings back the walk that a restart discarded, and then earlier ones" {
  for presses, walk in ["d", "", "s", "", "ddd", "dd", "d", "", ""] {
    expect play(1, "dddrrsrd" + "u".repeat(presses)).screen() == play(1, walk).screen()
  }
}

test "a room that was crossed and restarted is crossed again after undo" {
  expect play(1, "{across_room_1}ru").shows("Crossed in 9 turns")
}

test "undo takes back the latest move, whichever turn is shown" {
  expect play(1, each("ddd[u", `ddd{u`, "ddd[]u")).screen() == play(1, "dd").screen()
}

test "r discards the whole walk from any turn, and undo brings back that turn too" {
  keys = each("ddd[", `ddd{`)
  expect play(1, "{keys}r").screen() == play(1, "").screen()
  expect play(1, "{keys}rru").screen() == play(1, keys).screen()
}

test "undo goes back through restarts, revisions and moves, each with its shown turn" {
  expect play(1, `ddd{ds`).standing() == "dsd, turn 2 of 3"
  for presses, standing in [", turn 0", "dsd, turn 2 of 3", "ddd, turn 1 of 3", "dd, turn 2"] {
    expect play(1, `ddd{dsr` + "u".repeat(presses)).standing() == standing
  }

  expect play(1, "d[x").screen() == play(1, "").screen()
  expect play(1, each("d[xu", "d[xru")).standing() == "d, turn 0 of 1"
}

// Any keys, in any order

test "any keys leave a game that its walk accounts for" (choices: List<u8>) {
  var sitting = play(1, "")
  for choice in choices.first_items(40) {
    events = sitting.session.active_events()
    sitting.send(events[choice % events.size])
    visit = sitting.game.visit
    expect visit.crossing == Crossing.after_walk(visit.puzzle.room, visit.crossing.walk)
  }
}

table Press     | keys: Str   | arrows: Str {
  down          | "s"         | "↓"
  right         | "d"         | "→"
  across_room_1 | "ddddsdddd" | "→→→→↓→→→→"
  undo          | "u"         | ""
  restart       | "r"         | ""
  next          | "n"         | ""
  previous      | "p"         | ""
  enter         | "\r"        | ""
}

// The model keeps, for each room, every walk that has been on the screen and hasn't been undone.
test "no key but undo loses a walk, in any room" (presses: List<Press>) {
  set_time_limit(120s)  // Some sittings reach the generated rooms, which are slow to make.

  var sitting = play(1, "")
  var histories = Map<Int, List<List<Move>>>(), number = 1
  for press in presses.first_items(40) + List<Press>.filled(10, :undo) {
    hall = sitting.game.visit.puzzle.room
    edit history = histories.get_or_insert(number, [[]])
    for move in read_walk(press.arrows) {
      walk = copy history[history.size - 1]
      if not Crossing.after_walk(hall, walk).is_won() { history.push(walk + [move]) }
    }

    shown = Crossing.after_walk(hall, history[history.size - 1])
    match press {
      :down | :right | :across_room_1 => {}
      :undo => history.truncate(max(history.size - 1, 1))
      :restart => if shown.turn() > 0 { history.push([]) }
      :next => number += 1
      :previous => number = max(number - 1, 1)
      :enter => if shown.is_won() { number += 1 }
    }

    sitting.press(press.keys)
    game = sitting.game
    expect game.number == number
    expect game.visit.crossing
      == Crossing.after_walk(game.visit.puzzle.room, histories.get(number)?.last() else [])
  }
}

// Types the keys in the first two rooms, and compares the game with the model after each.
fn check_sitting(keys: Str) {
  var sitting = play(1, "")
  var desks = lessons.all()[..2].map(lesson => Desk { hall: lesson.room }), at = 0
  for key in keys.chars {
    if key == 'n' and at == 1 { continue }
    match key {
      'n' => at = 1
      'p' => at = 0
      else => desks[at].press(key)
    }

    sitting.press("{key}")
    model.Place { walk, turn } = desks[at].place
    expect sitting.game.visit.crossing.walk == walk and sitting.game.visit.shown_turn == turn
    expect sitting.shows("Crossed in") == desks[at].is_crossed()

    // The hall is always as if she'd typed the moves so far, and on the last turn all the rest is.
    afresh = play(at + 1, as_keys(walk[..turn]))
    expect sitting.hall() == afresh.hall()
    if turn == walk.size { expect sitting.screen() == afresh.screen() }
  }
}

test "any keys rewind, revise and undo as they do in the model" (choices: List<u8>) {
  set_time_limit(120s)  // Each key is checked by typing its whole walk again.

  keys = choices.first_items(12).map(choice => samples.phrase(choice)).join("")
  check_sitting(keys + "uuuuuu")
}

test "each revision of each move of a walk that nearly crosses does as it does in the model" {
  (start, turns) = each((".ddddsddddww", 12), ("nddd.addddddw", 12))
  check_sitting(start + "[".repeat(each(1..=turns)) + each("i", "x", "s", "d") + `}uu`)
}
