# Notes

## Open questions
None.

## Rules that must always hold
1. My echoes perform my moves in order, one every second or fourth turn, and never skip one.
2. A door opens when all its notes sound on the same turn, and at no other time. Then it stays open.
3. Nobody walks through a wall or a shut door. It absorbs that figure's move, and the others carry on.
4. Every room that I'm given can be crossed, and only by opening all its doors.
5. The strip tells me the truth about what my echoes will do.
6. Undo takes back every change exactly: the walk, with any dropped moves, and the shown turn.
7. If the strip cues a note, some walk takes me onto it on that turn, unless a door opens when the ruler didn't say that it would.
8. Until I quit, revising, restarting or changing rooms never loses a walk for good: undo, or going back to the room, brings it back exactly as it was.
9. I can read the advice.
10. However I came by a walk, its last turn shows just the hall and the strip that typing its moves afresh would.
11. Looking at other turns never changes my walk.
12. From any walk and any turn, I cross the room if I read the hint before every key and press the key that it names, one `[` at a time.
13. Once every door is open, the hints take me to the exit in as few moves as there can be.
14. Showing or hiding hints never changes my walk, the shown turn or what I can undo.
15. Once a hint has told me to move or rest, no later one tells me to rewind, so long as I follow them.
16. Following the hints from turn 0 never ends over par.
17. With 16 colors, every note's letter in the hall and on the strip has a contrast of at least 4 to 1, by xterm's default colors, once the ripples have died away.

## Other rules
- A rest is a move too. It takes a turn, and the echoes repeat it.
- A tile chimes when a figure steps onto it. Standing on it, resting or bumping into a wall is silent.
- Any figure may sound any of a door's notes, however far from the door. Extra notes do no harm.
- A door opens at the end of its turn, so it still absorbs a move that's made on that turn.
- Figures pass through each other, and may share a tile.
- A room is crossed when the player reaches the exit. The echoes needn't.
- There's no limit on turns. Par is the length of the walk that the room was built around, and can sometimes be beaten.
- Hints lead back to the room's own walk by rewinding and never by undo, even if the player's own walk could still work.
- The caption may name a door's step that the hint passes over.
- The strip and the trails show what happens if the player opens no more doors.
- A pending step that a shut door would absorb shows ║, even if the door can't open in time. A step into a wall shows ×, as does any absorbed step on a turn that's been played. If the door opens first, later steps may change, in the other echo's lane too.
- The strip cues a chord that lacks only her note, if she can step onto it on that turn. Her way may pass doors that are open, or that the ruler shows opening before the turn on which she'd step into them.
- A turn has at most one cue. If she could open several doors on it, the cue is for the first of them on the way to the exit.
- On the ruler, a turn's number is left out where it would run into a door's ♫.
- With 16 colors, nothing is dark blue on black, ripples aside. The advice, the key line, the ruler, the dim chimes and the help's sentences are light gray, and the walls are gray.
- With 16 colors, a note that's written in its own color is on black, even on a tinted tile or in the coming turn's column, and a ringing note isn't bold.
- No file is written, so nothing is kept after quitting. Any room can be visited at any time.
- Generated rooms get harder from room 6 to room 19, and then the harder kinds repeat with new halls. They include dim chimes that no door needs.
- While she's rewound, the hall is as it was on the shown turn. The ruler and the lanes have the whole walk's steps, marks and cues, with `_` in place of `□`, so a cue is for a move that's added at the walk's end. Their scrolling and shading follow the shown turn, and the marked move is drawn in reverse.
- While she's rewound, the room doesn't count as crossed: the advice or the hint is shown, and Enter does nothing.
- After a revision, the later moves play out afresh. Any that would come after she reaches the exit are dropped.
- A change is a new move, a revision or a restart. Going to another turn isn't one, and nor is typing the marked move again, or restarting an empty walk.
- A new move or a replaced one sets off ripples. Going to another turn, inserting, deleting and undoing stop them.
- Until the player quits, each room keeps its walk, its shown turn and all that can be undone in it, so a crossed room stays crossed. Undo never changes rooms. Changing rooms hides the hints.
