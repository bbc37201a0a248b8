# Reviews

## 2027-01-09, at 1201ec0
Walks are written as keys. Each finding was seen in the built program.

### Bug: a player who does what the hint on the screen says can go round in circles
**Input.** `--room 5`, keys `ssdddh`, which is the ticket's case 7. Then read the hint before each key, and press the key that it names.

**The right answer.** She crosses the room. NOTES.md's rule 12 is "Doing as the hints say always crosses the room", and README.md said that this was proved, and that the hints never go round in circles.

**What it did.**

| Key | Turn | Hint |
|-|-|-|
| | 5 | go down |
| `s` | 6 | rewind 6 turns with [ |
| `[` | 5 of 6 | go down |
| `s` | 6 | rewind 6 turns with [ |

It was still doing so after 40 keys. The hint to rewind doesn't count down, but is replaced at the first press. She gets out only by remembering the 6, and ignoring "go down" while she presses `[` five more times. `--seed 3 --room 17` with `dh` does the same after one move, by `d[d[`.

It's easy to meet. By a model of the hints, in 1,866 of 4,201 rooms with several doors, a single move off the room's own walk can lead to such a circle. It wasn't found in a room with one door, or when the hints were followed from turn 0.

The ticket "Let hints finish what I've nearly done" asks for each of these two hints, so it clashes with rule 12 here, and the owner may have to choose. It isn't the circle in NOTES.md's open question, which starts on the room's own walk.

### Known gaps, for the owner to decide
- **The caption and the hint can still disagree.** In `--seed 20 --room 11` after `dh`, the caption says that stepping onto C with the next move opens a door. C is to her right, but the hint is to go down. The ticket asks for the door's step. This is NOTES.md's open question, and the model finds 16 such turns in 4,805 rooms.
- **A cue can lapse if she opens a door on the way.** In `--seed 142 --room 17` after `wwaawd`, D is cued on turn 24. `wwwwawwwwwwwwssdds` steps onto it on that turn, and no door opens, since the first door opened on the way and changed ¼'s path. The strip did show `║` in that lane, and had dropped the cue by then. Of about 270,000 cues in the model, none was for a door that no walk could open in time.

### What else was tried, with no bug found
- 330,000 keys in 2,760 sittings of the built program, against a model that was written for this review. They mixed hints, moves, rewinding, revising, restarts, undo and changes of room. The figures, doors, lanes, cues, ruler's marks, turn and hint agreed after every key.
- Rooms 6 to 21 of 300 seeds, negative and extreme seeds, the last room, and bad options.
- Walks of 3,000 and 12,000 moves with hints shown. A key took about 2 ms, and at most 6 ms.
- Resizing from 1 by 1 to 1,000 by 500, pasted text, bad UTF-8, Ctrl-Z and `fg`, signals, a closed terminal, and no terminal.
- Text in its background's color, with 16 and 256 colors, including each echo's trail on each ringing note. It was seen only while ripples were spreading.
