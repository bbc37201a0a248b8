# Notes

## Rules that must always hold
1. Your echoes perform your moves in order, one every second or fourth turn, and never skip one.
2. A door opens when all its notes sound on the same turn, and at no other time. Then it stays open.
3. Nobody walks through a wall or a shut door. It absorbs that figure's move, and the others carry on.
4. Every room can be crossed, and only by opening all its doors.
5. The strip tells the truth about what your echoes will do. If it cues a note, some walk takes you onto that note on that turn, unless a door opens when the ruler didn't say that it would.
6. Until you quit, no walk is lost for good. Undo takes back every change exactly, with any dropped moves and the shown turn, and a room that you go back to is exactly as you left it.
7. However you came by a walk, its last turn shows just the hall and the strip that typing its moves afresh would.
8. Looking at other turns never changes your walk. Showing or hiding hints doesn't either, and nor does it change the shown turn or what you can undo.
9. From any walk and any turn, you cross the room if you read the hint before every key and press the key that it names, one `[` at a time. So long as you follow the hints:
   - none tells you to rewind once one has told you to move or rest;
   - you never end over par if you began on turn 0;
   - you reach the exit in as few moves as there can be, once every door is open.
10. You can read the advice. With 16 colors, every note's letter in the hall and on the strip has a contrast of at least 4 to 1, by xterm's default colors, once the ripples have died away.

## Other rules

### Crossing a room
- Standing on a chime, resting or bumping into a wall is silent.
- Any figure may sound any of a door's notes, however far from the door. Extra notes do no harm.
- A door opens at the end of its turn, so it still absorbs a move that's made on that turn.
- Figures pass through each other, and may share a tile.
- There's no limit on turns.

### The rooms
- You can visit any room at any time. Changing rooms hides the hints, and undo never changes rooms.
- Generated rooms get harder from room 6 to room 19, and then the harder kinds repeat with new halls. They include dim chimes that no door needs.
- No file is written, so nothing is kept after you quit.

### The strip
- The strip and the trails show what happens if you open no more doors.
- A pending step that a shut door would absorb shows `║`, even if the door can't open in time. If the door opens first, later steps may change in the other echo's lane too. A step into a wall shows `×`, as does any absorbed step on a turn that's been played.
- The strip cues a chord that lacks only your note, if you can step onto it on that turn. Your way may pass doors that are open, or that the ruler shows opening before the turn on which you'd step into them. If you could open several doors on one turn, its only cue is for the first of them on the way to the exit.
- The caption may name a door's step that the hint passes over.
- On the ruler, a turn's number is left out where it would run into a door's `♫`.

### Rewinding and revising
- While you're rewound, the lanes have `_` in place of `□`, and a cue is for a move that's added at the walk's end. The strip's scrolling and shading follow the shown turn, and the marked move is drawn in reverse.
- While you're rewound, the room doesn't count as crossed: the advice or the hint is shown, and Enter does nothing.
- Going to another turn isn't a change that undo takes back. Nor is typing the marked move again, or restarting an empty walk.
- A new move or a replaced one sets off ripples. Going to another turn, inserting, deleting and undoing stop them.

### With 16 colors
- Nothing is dark blue on black, ripples aside. The advice, the key line, the ruler, the dim chimes and the help's sentences are light gray, and the walls are gray.
- A note that's written in its own color is on black, even on a tinted tile or in the coming turn's column, and a ringing note isn't bold.
