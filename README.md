# Your Slower Selves

A puzzle for the terminal. You (`@`) cross halls of chiming tiles with two echoes, which repeat all your moves in order: `½` makes one every second turn, and `¼` one every fourth. A door opens when all its notes are stepped on in the same turn, so your opening moves matter again much later.

The strip under the hall shows each echo's pending steps, under the turns on which they'll happen. Here both echoes will chime on turn 8, and the door needs only your C:

```text
           4       8       12      16      20
  @  ↓ → ↑×→×□ _ _ ?C_ _ _ _ _ _ _ _ _ _ _ _
  ½    ↓   →   ↑   →G  □   _   _   _   _   _
  ¼        ↓       →E      ↑       →       □
```

`×` marks a step that's absorbed. `║` marks one that a shut door would absorb, so the rest of that lane may change if the door opens first. `?` cues a note that you can reach on that turn.

Five lessons come first, and then generated rooms without end. Notes are shown and not heard.

## Playing
It needs a UTF-8 terminal of at least 80 by 24. While it's smaller, every key but `q` and Ctrl-C is ignored.

    stet build
    tmp/main                      # from the first lesson
    tmp/main --seed 6 --room 18   # a particular room

| Key | |
|-|-|
| arrows, or `w` `a` `s` `d` | move |
| Space, or `.` | rest for a turn |
| `[`, `]` | show the turn before, or the turn after |
| `{`, `}` | show turn 0, or the walk's last turn |
| `i`, `x` | while rewound, insert a rest before the marked move, or delete that move |
| `u`, or Backspace | undo the room's latest move, revision or restart |
| `r` | restart the room |
| `n`, `p` | next room, previous room. Each keeps its walk and its shown turn until you quit |
| `h` | show or hide hints |
| `?` | the rules, and what the marks mean |
| `q` | quit, and print the options that lead back to this room |

A capital does just what its small letter does, and Ctrl-H what Backspace does.

### Rewinding and revising
On any turn but the walk's last you're *rewound*. The hall is as it was on that turn, while the strip still has the whole walk, and marks the move that comes next.

A move or a rest replaces the marked move, and shows the next turn. `i` and `x` stay on the shown turn. Your later moves are kept and play out afresh, so doors may open on other turns or stay shut. If the walk now reaches the exit early, the moves after that are dropped.

Whichever turn you're on, `u` brings back the walk and the shown turn from just before your latest change, with any dropped moves.

### Hints
Hints go by the moves up to the shown turn, and so by where everyone stands and which doors are open on that turn. The first of these that applies gives the hint:

1. **Every door is open.** It's the first step of a shortest way to the exit. A door that the ruler shows opening later isn't open yet.
2. **You're on the room's own walk,** the one that it was built around. It's that walk's next move, even if another step would open a door.
3. **A step of yours would leave every door open** on the next turn, and resting wouldn't. It's that step.
4. **Otherwise** it's how far to rewind to rejoin the room's own walk.

If several steps qualify, you get the room's own next move if you're on its walk and that's one of them, and otherwise the first of up, down, left and right.

## How we know that it works
The proofs are about the game's state. What the screen shows of it, and which key does what, are only tested. The proofs don't rule out a crash or a hang.

**Proved,** of the rules (src/crossing.stet, src/hints.stet and src/app.stet):
- Each echo performs your moves in order, one every second or fourth turn, and skips none.
- A door opens exactly when figures step onto all its notes in one turn, and no later move shuts it.
- A figure whose turn it is moves one tile the way that its move points, unless it rests or a wall or a shut door absorbs the move. Nobody else moves.
- The game's record of each turn is what happened on it: the move, the note, and whether it was absorbed.
- Going to another turn changes neither your walk nor what can be undone, and never goes past either end.
- A revision replaces, inserts or deletes just the one move, and drops only the moves that would come after the exit. Typing the marked move again only shows the next turn.
- However you came by a walk, typing its moves afresh gives the same steps, notes and doors.
- Undoing a move, a revision or a restart brings back the walk, with any dropped moves, the shown turn and what can be undone next. That holds whichever turn you've gone to since.
- Changing rooms keeps each room's walk, its shown turn and all that can be undone in it. Moving, rewinding, revising, undoing and restarting never change rooms, or touch another room.
- The hint is chosen as [Hints](#hints) says, with its order among steps. A hint to rewind names just enough turns to rejoin the room's own walk.
- From any walk and any turn, you cross the room if you read the hint before every key and do as it says, rewinding one turn at a time. It takes no more keys than the shown turn, plus par, plus the distance to the exit from the farthest tile.
- Once you've moved or rested as a hint said, no later one says to rewind, so long as you follow them.
- Following the hints from turn 0 crosses the room on par or better.
- Once every door is open on the shown turn, doing as the hints say crosses the room, and no other moves from that turn cross it sooner.
- Showing or hiding hints changes nothing else: no walk, no shown turn and nothing that can be undone.

**Proved,** of the forecast that the strip and the trails are drawn from (src/forecast.stet):
- It has every move that you've made, for each figure, on the turn on which that figure performs it.
- No turn has more than one cue.
- Whatever moves you add, the following hold until a door opens on a turn that the forecast didn't expect. Only a note from one of those new moves can open a door that way.
  - The steps happen as forecast, and the doors that it expects open on their turns.
  - If you step onto a cued note on the cued turn, a door opens on that turn.
  - Some walk takes you onto each cued note on its turn. This supposes that you aren't standing in a wall.

**Checked whenever a room is made,** whether it's a lesson or generated (src/puzzle.stet):
- Its own walk opens every door and ends at the exit.
- Each door bars the way to the exit. It's proved that in a room which passes this check, no walk reaches the exit while any door is shut.
- The distances to the exit, which the hints go by, are the shortest, and cover every tile that you can get to.

A lesson that failed would stop the build, and a generated room would panic before it was shown.

**Only tested:**
- What's drawn. The hall's doors, chimes, figures and trails, and the strip's ruler, lanes and caption, are compared with a plain model of the rules (src/model.tests), on every turn of the lessons and on random walks in a crowded room. Those walks also check that each step happens as it's shown, up to the first `║`.
- What's drawn while you're rewound. The strip and its marked move are compared with the model on each earlier turn of the lessons, and on random walks. Random keys are compared with a model of rewinding, revising and undo, and the hall with the one that typing afresh shows.
- The hints' words, and that `h` is their key. They're read off the screen, compared with the model's, and followed key by key. The built program is also run with hints shown on walks of 3,000 moves.
- The colors, once the ripples have died away. Nothing is drawn in the color of its background. With 16 colors nothing is dark blue on black, sentences are light gray or white, walls are gray, and every note's letter in the hall and on the strip has a contrast of at least 4 to 1, by xterm's default colors. With more, the advice, the hints and the help have a contrast of at least 4.5 to 1, and the rest has lower floors, except for the echoes' trails.
- That no cue is missing, and that a turn's cue is for the first door that you could open on it. The cues are compared with a search of the model's walks, and played out.
- That the generator always comes up with a room, and that its doors open on the turns that the advice names.
- The keys, ignoring them in the help or a small terminal, the rest of the screen, and putting the terminal back.
