# Notes

## Open questions
None.

## Rules that must always hold
1. My echoes perform my moves in order, one every second or fourth turn, and never skip one.
2. A door opens when all its notes sound on the same turn, and at no other time. Then it stays open.
3. Nobody walks through a wall or a shut door. It absorbs that figure's move, and the others carry on.
4. Every room that I'm given can be crossed, and only by opening all its doors.
5. The strip tells me the truth about what my echoes will do.
6. Undo puts everything back exactly as it was.
7. If the strip cues a note, some walk takes me onto it on that turn, unless a door opens when the ruler didn't say that it would.
8. Until I quit, restarting or changing rooms never loses a walk for good: undo, or going back to the room, brings it back exactly as it was.
9. I can read the advice.

## Other rules
- A rest is a move too. It takes a turn, and the echoes repeat it.
- A tile chimes when a figure steps onto it. Standing on it, resting or bumping into a wall is silent.
- Any figure may sound any of a door's notes, however far from the door. Extra notes do no harm.
- A door opens at the end of its turn, so it still absorbs a move that's made on that turn.
- Figures pass through each other, and may share a tile.
- A room is crossed when the player reaches the exit. The echoes needn't.
- There's no limit on turns. Par is the length of the walk that the room was built around, and can sometimes be beaten.
- Hints lead along that walk, or back to it, even if the player's own walk could still work.
- The strip and the trails show what happens if the player opens no more doors.
- A pending step that a shut door would absorb shows ║, even if the door can't open in time. A step into a wall shows ×, as does any absorbed step on a turn that's been played. If the door opens first, later steps may change, in the other echo's lane too.
- The strip cues a chord that lacks only her note, if she can step onto it on that turn. Her way may pass doors that are open, or that the ruler shows opening before the turn on which she'd step into them.
- A turn has at most one cue. If she could open several doors on it, the cue is for the first of them on the way to the exit.
- On the ruler, a turn's number is left out where it would run into a door's ♫.
- With 16 colors, nothing is dark blue on black, ripples aside. The advice, the key line, the ruler, the dim chimes and the help's sentences are light gray, and the walls are gray.
- No file is written, so nothing is kept after quitting. Any room can be visited at any time.
- Generated rooms get harder from room 6 to room 19, and then the harder kinds repeat with new halls. They include dim chimes that no door needs.
- Undo takes back a restart as it does a move. On turn 0 it brings back the walk that the room's latest restart discarded, even if moves were made and undone since, and goes on back from there. Restarting on turn 0 does nothing.
- Until the player quits, each room keeps its walk and all that can be undone in it, so a crossed room stays crossed. Undo never changes rooms. Changing rooms hides the hints.
