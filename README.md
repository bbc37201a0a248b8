# Your Slower Selves

This is a puzzle game for the terminal. You (`@`) cross rooms of chiming tiles with two echoes, which repeat all your moves in order. The echo `½` makes one of them on every second turn, and `¼` on every fourth, so your opening moves matter again much later.

A tile chimes as someone steps onto it, and a door opens when all its notes chime on the same turn. A wall or a shut door absorbs one figure's move, while the others carry on. Your aim is to find a *walk*, which is a series of moves, that opens every door and takes you to the exit. The echoes needn't get there.

Five lessons come first, and then there are generated rooms without end. The notes are shown and not heard.

## Your first room
You need Stet, and a UTF-8 terminal of at least 80 by 24. Build the game and start it:

    stet build
    tmp/main

Type `ddddsdddd`, which is four steps right, one down and four more right. On turn 4 you step onto C just as `½` steps onto E, and the door opens. At the exit, the screen says:

```text
Crossed in 9 turns, in perfect time! Press Enter for the next room.
```

Each room was built around one walk that crosses it, which is called the room's *own walk*. Its length is the room's *par*. You've just matched it, and in some rooms you can beat it.

To start in a particular room, run a command such as `tmp/main --seed 6 --room 18`. The seed chooses the generated rooms, and is random if you leave it out.

## Reading the screen
The *hall* at the top shows the room from above. Each echo has a *trail* there, which dots the tiles that it has yet to visit, and ends in its own mark where it will run out of moves.

The *strip* under the hall has a column for each turn. Its first row is the *ruler*, which numbers the turns. Then each figure has a row, called its *lane*, with its steps under the turns on which it takes them. The last row is a *caption*.

Run `tmp/main --room 4` and type `sdwd` to see this strip. Both echoes will chime on turn 8, and the door needs only your C:

```text
           4       8       12      16      20      24      28      32
  @  ↓ → ↑×→×□ _ _ ?C_ _ _ _ _ _ _ _ _ _ _ _ _ _ _ _ _ _ _ _ _ _ _ _ _ _ _
  ½    ↓   →   ↑   →G  □   _   _   _   _   _   _   _   _   _   _   _   _
  ¼        ↓       →E      ↑       →       □       _       _       _
     A door opens on turn 8 if you step onto C in exactly 4 moves.
```

| Mark | What it means |
|-|-|
| `→G` | This step sounds G. |
| `→×` | This step is absorbed. |
| `→║` | A shut door would absorb this step, so the rest of the lane may change if that door opens first. |
| `□` | Your next move will go here. |
| `?C` | This is a *cue*. You can reach C on this turn, and it's the one note that a door lacks. |
| `8♫` | On the ruler, this says that a door opens on turn 8. |

## The keys
| Key | What it does |
|-|-|
| arrows, or `w` `a` `s` `d` | Move. |
| Space, or `.` | Rest for a turn. A rest is a move too, so the echoes repeat it. |
| `[`, `]` | Show the turn before, or the turn after. |
| `{`, `}` | Show turn 0, or the walk's last turn. |
| `i`, `x` | [Revise](#rewinding-and-revising) the walk, by inserting a rest or deleting a move. |
| `u`, or Backspace | Undo the room's latest move, revision or restart. |
| `r` | Restart the room. |
| `n`, `p` | Go to the next room, or the previous one. Each keeps its walk and its shown turn until you quit. |
| `h` | Show or hide [hints](#hints). |
| `?` | Show the rules, and what the marks mean. |
| `q` | Quit, and print the options that lead back to this room. |

A capital does just what its small letter does, and Ctrl-H does what Backspace does. While the terminal is too small, every key but `q` and Ctrl-C is ignored.

### Rewinding and revising
On any turn but the walk's last you're *rewound*. The hall is as it was on that turn, while the strip still has the whole walk, and marks the move that comes next.

A move or a rest replaces the marked move, and shows the next turn. `i` inserts a rest before the marked move and `x` deletes that move, and both stay on the shown turn. Your later moves are kept and play out afresh, so doors may open on other turns or stay shut. If the walk now reaches the exit early, the moves after that are dropped.

Whichever turn you're on, `u` brings back the walk and the shown turn from just before your latest change, with any dropped moves.

### Hints
Hints go by the moves up to the shown turn, and so by where everyone stands and which doors are open on that turn. The first of these rules that applies gives the hint:

1. **Every door is open.** The hint is the first step of a shortest way to the exit. A door that the ruler shows opening later isn't open yet.
2. **You're on the room's own walk.** The hint is that walk's next move, even if another step would open a door.
3. **A step of yours would leave every door open** on the next turn, and resting wouldn't. The hint is that step.
4. **Otherwise** the hint is how far to rewind to rejoin the room's own walk, even if your walk could still work.

If several steps qualify, you get the room's own next move if you're on its walk and that's one of them, and otherwise the first of up, down, left and right.

## What is proved, and what is only tested
The proofs are about the game's state. What the screen shows of it, and which key does what, are only tested. The proofs don't rule out a crash or a hang. `stet prove --list-claims` lists the exact claims, and `stet test --scripts` runs the tests.

### Proved
**The figures and doors obey the rules.** Each echo performs your moves in order at its own speed, and skips none. A move takes its figure one tile the way that it points, unless it's a rest, or a wall or a shut door absorbs it. A door opens exactly when figures step onto all its notes in one turn, and no later move shuts it.

**You never lose a walk.** Undo brings back the walk and the shown turn exactly, and each room keeps all that can be undone in it. Looking at another turn or showing hints changes no walk. A revision changes just the one move, drops only the moves after the exit, and plays out as if you'd typed the new walk afresh.

**The hints lead you out.** They're chosen by the four rules above. From any walk and any turn, you cross the room if you read the hint before every key and do as it says. If you follow them from turn 0, you make par or better. Once every door is open, no other moves reach the exit sooner.

**The forecast comes true.** The strip and the trails are drawn from a forecast. Its steps and doors happen as it says, until one of your new moves helps to open a door on a turn that it didn't expect. Until then, some walk takes you onto each cued note on its turn, supposing that you aren't standing in a wall, and stepping onto it then opens a door.

### Checked whenever a room is made
The room's own walk opens every door and ends at the exit, each door bars the way, and the distances that the hints go by are the shortest. It's proved that in a room which passes this check, no walk reaches the exit while a door is shut. A lesson that failed would stop the build, and a generated room would stop with a panic before it was shown.

### Only tested
- **The drawing** of the hall and the strip is compared with a plain model of the rules, on every turn of the lessons and on random walks. So is what the screen shows after random keys that rewind, revise, undo and ask for hints.
- **The cues** are compared with a search of the model's walks, to see that none is missing and that each is for the right door.
- **The colors** are measured for contrast with 16 colors, 256 colors and true color, once the ripples that spread from a note have died away.
- **The generator** is tried on many seeds, to see that it comes up with a room whose doors open on the turns that its advice names.
- **The keys and the terminal** are tested too, including a terminal that's too small, putting it back at the end, and walks of 3,000 moves in the built program.
