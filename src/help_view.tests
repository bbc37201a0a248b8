import ./sitting { play }

test "the help has all its lines, and explains rewinding and revising" {
  lines = play(1, "?").lines().map(line => line.words().list().join(" "))
  expect lines == [
    "♫ Your Slower Selves",
    "Reach the exit. Two echoes repeat all your moves in order, only slower.",
    "A tile chimes as someone steps onto it, and a door opens when all its notes",
    "chime on the same turn. A wall or a shut door absorbs a move.",
    "",
    "In the hall",
    "@ You. Move with the arrows or w a s d, and rest with Space.",
    "½ Repeats one of your moves on every second turn.",
    "¼ Repeats one of your moves on every fourth turn.",
    "• ½ An echo's way ahead, and where your next move will find it.",
    "(G) A chime that a door is listening for. Anyone may sound it.",
    "In the strip",
    "→G A step that sounds a note. Each column is one turn.",
    "→× A step that a wall absorbs.",
    "→║ A step that a shut door would absorb. That door may open first,",
    "and the rest of the lane may then change.",
    "□ Where your next move will go.",
    "?G Step onto this note on this turn to complete a chord.",
    "8♫ A door opens on this turn.",
    "To rewind and revise",
    `[ ] Show the turn before or after. { shows turn 0, and } the last turn.`,
    "→ The marked move. Move or rest to replace it, and keep the others.",
    "i x i inserts a rest before the marked move, and x deletes that move.",
    "Press Enter to go back.",
  ]
}

test "the help explains ║" {
  help = play(1, "?").screen().words().list().join(" ")
  expect help.contains(
    "→║ A step that a shut door would absorb. That door may open first, and the rest of the lane may then change."
  )
}
