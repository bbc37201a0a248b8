# Reviews

## 2027-01-09, at 1201ec0
Walks are written as keys. Each finding was seen in the built program.

### Bug: a player who does what the hint on the screen says can go round in circles
**Input.** `--room 5`, keys `ssdddh`, which is the ticket's case 7. Then read the hint before each key, and press the key that it names.

**The right answer.** She crosses the room. NOTES.md's rule 12 is "Doing as the hints say always crosses the room", and README.md said that this was proved, and that the hints never go round in circles.

**What it did.**

| Key | Turn | Hint |
|-|-|-|
| | 5 | go down |
| `s` | 6 | rewind 6 turns with [ |
| `[` | 5 of 6 | go down |
| `s` | 6 | rewind 6 turns with [ |

It was still doing so after 40 keys. The hint to rewind doesn't count down, but is replaced at the first press. She gets out only by remembering the 6, and ignoring "go down" while she presses `[` five more times. `--seed 3 --room 17` with `dh` does the same after one move, by `d[d[`.

It's easy to meet. By a model of the hints, in 1,866 of 4,201 rooms with several doors, a single move off the room's own walk can lead to such a circle. It wasn't found in a room with one door, or when the hints were followed from turn 0.

The ticket "Let hints finish what I've nearly done" asks for each of these two hints, so it clashes with rule 12 here, and the owner may have to choose. It isn't the circle in NOTES.md's open question, which starts on the room's own walk.

### Known gaps, for the owner to decide
- **The caption and the hint can still disagree.** In `--seed 20 --room 11` after `dh`, the caption says that stepping onto C with the next move opens a door. C is to her right, but the hint is to go down. The ticket asks for the door's step. This is NOTES.md's open question, and the model finds 16 such turns in 4,805 rooms.
- **A cue can lapse if she opens a door on the way.** In `--seed 142 --room 17` after `wwaawd`, D is cued on turn 24. `wwwwawwwwwwwwssdds` steps onto it on that turn, and no door opens, since the first door opened on the way and changed ¼'s path. The strip did show `║` in that lane, and had dropped the cue by then. Of about 270,000 cues in the model, none was for a door that no walk could open in time.

### What else was tried, with no bug found
- 330,000 keys in 2,760 sittings of the built program, against a model that was written for this review. They mixed hints, moves, rewinding, revising, restarts, undo and changes of room. The figures, doors, lanes, cues, ruler's marks, turn and hint agreed after every key.
- Rooms 6 to 21 of 300 seeds, negative and extreme seeds, the last room, and bad options.
- Walks of 3,000 and 12,000 moves with hints shown. A key took about 2 ms, and at most 6 ms.
- Resizing from 1 by 1 to 1,000 by 500, pasted text, bad UTF-8, Ctrl-Z and `fg`, signals, a closed terminal, and no terminal.
- Text in its background's color, with 16 and 256 colors, including each echo's trail on each ringing note. It was seen only while ripples were spreading.

## 2027-01-09, a second review, at d5698a5
It looked where the review above didn't. The code is the same, and the hints still circle in `--room 5` after `ssdddh`.

### Small bug: Backspace doesn't undo on a terminal where it sends Ctrl-H
**Input.** Room 1, keys `dd`, and then the byte 0x08. That's what Backspace sends by the terminfo of `TERM=vt100`, and on any terminal that's set up for `stty erase ^H`. It was tried with each of those.

**The right answer.** Turn 1. README.md says that "`u`, or Backspace" undoes the latest move, and asks only for a UTF-8 terminal of 80 by 24.

**What it did.** Nothing, and it stayed on turn 2. `u` works, and so does a Backspace that sends 0x7F, as most do.

### For the owner to decide
- **The hints alone can miss par.** In `--seed 305 --room 19`, press `h` on turn 0 and follow every hint. It ends "Crossed in 34 turns, 2 over par", since a step that opens the last door leaves the room's own walk. The ticket asks for that step, so it isn't a bug. `--seed 1928 --room 18` and `--seed 2295 --room 20` do the same. By a model of the hints, those are the only 3 of 45,605 rooms, and the rest end on par.

### What else was tried, with no bug found
- The lessons, and rooms 6 to 24 of 2,400 seeds. By a model, each is crossed by its own walk, and a generated room's doors open on the turns that its advice names. No two are the same, and holding `d` crosses none.
- The trails, the counts of steps that are out of sight, and the rewound caption, against that model, on 7,842 screens of the built program.
- NOTES.md's gap, that opening a door may change the other echo's lane too. In 53,050 door steps of the model, none delayed or cancelled a door that the ruler showed opening.
- 600 sittings, each typed in one burst and again with gaps while ripples spread, with every depth of color and with `NO_COLOR`. They ended on the same screen, which Ctrl-L didn't change.
- `TERM` unset, `dumb`, `linux`, `vt100` and `screen`, a terminal that reports no size, keys typed before the first frame, both encodings of the arrows, the keypad and function keys.
- In tmux, resizing while suspended or in the help, and `bg` and then `fg`.
- 1,000 rooms in one sitting, of which the slowest took 0.2 s to make. 10,000 revisions of a walk of 3,000 moves, which took 29 MB, and undoing them all. It uses no CPU while it's idle.
- Starting again with the options that `q` prints, for a negative seed and a random one.
