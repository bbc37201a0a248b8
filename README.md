# Your Slower Selves

A puzzle for the terminal. You (`@`) cross halls of chiming tiles with two echoes, which repeat all your moves in order: `½` makes one every second turn, and `¼` one every fourth. A door opens when all its notes are stepped on in the same turn, so your opening moves matter again much later.

The strip under the hall shows each echo's pending steps, under the turns on which they'll happen. Here both echoes will chime on turn 8, and the door needs only your C:

```text
           4       8       12      16      20
  @  ↓ → ↑×→×□ _ _ ?C_ _ _ _ _ _ _ _ _ _ _ _
  ½    ↓   →   ↑   →G  □   _   _   _   _   _
  ¼        ↓       →E      ↑       →       □
```

Five lessons come first, and then generated rooms without end. Notes are shown and not heard.

## Playing
It needs a UTF-8 terminal of at least 80 by 24.

    stet build
    tmp/main                      # from the first lesson
    tmp/main --seed 6 --room 18   # a particular room

| Key | |
|-|-|
| arrows, or `w` `a` `s` `d` | move |
| Space, or `.` | rest for a turn |
| `u`, or Backspace | undo |
| `r` | restart the room |
| `n`, `p` | next room, previous room |
| `h` | show or hide hints |
| `?` | the rules, and what the marks mean |
| `q` | quit, and print the options that lead back to this room |

## How we know that it works
**Proved,** of the rules in src/crossing.stet:
- Each echo performs your moves in order, one every second or fourth turn, and skips none.
- A door opens exactly when figures step onto all its notes in one turn, and no later move shuts it.
- A figure whose turn it is moves one tile, unless it rests or a wall or a shut door absorbs the move. Nobody else moves.
- Undoing a move puts everything back as it was.

Those proofs take as given which tile is at a spot, and which way each move points. Both are tested.

**Checked whenever a room is made:** its own walk opens every door and ends at the exit.

**Only tested:** that the generator always comes up with a room, that there's no way around a generated room's doors, that the strip's forecast and the hints are right, and the screen and the keys.
