# Notes

## Open questions about the spec
- **Should a dash between two balls be refused when one of them is a miss?** The ticket refuses only
  a word like `7-2`, and says that `-` is a miss in every other word of marks. So `7--`, meant as a 7,
  a dash and a miss, is three rolls with no warning, and so is `--5`. They're read as the ticket says.

## What must always hold
1. The game on record is one that could really be bowled, and no such game is refused.
2. Every frame scores what the rules say, and its total is the sum of the frames so far.
3. A frame and its total are pending until all the rolls that they count are in, and no longer. Once
   I've seen a score, only a correction can change it.
4. A correction does just what I asked, and the game then scores as if I'd entered it right the
   first time.
5. A refused edit tells me why, truthfully, and changes nothing.
6. What I'm shown is my game: the sheet's roll numbers, pins, scores and totals, and the roll that's
   due next.
7. A correction by frame leaves each frame that I didn't name with exactly its own rolls, and the
   frames that I gave with exactly the rolls given. No roll slides into a neighbouring frame.
8. Typing the sheet's marks into a new game gives the same game.
9. The changed frames listed are exactly those whose pins changed.
10. A word that's read as several rolls does just what those rolls do when typed with spaces, and is
    refused for the same reason.
11. In the pins of `roll`, `change frame N` and `insert frame N`, a word that's accepted, other than
    `10` or a number with a `+`, enters exactly one roll for each of its characters.

## Other rules that a user would notice
- The sheet lists only the frames that have begun. A half-bowled frame is pending.
- A finished game can still be corrected, and a correction may leave it unfinished again.
- An edit by roll may move later rolls into other frames. If they then don't fit, it's refused. No
  roll is ever dropped or made up to make them fit.
- `insert` may name the number just past the last roll, and then adds a roll as `roll` does. It
  still counts as a correction, so the sheet lists the changed frames.
- A refused edit by roll names the first impossible roll, by its number in the game as it would have
  been. That may be a later roll than the one that was edited.
- A misplaced mark is an impossible roll. One that comes after the game's end is refused as an extra
  roll, like a number there.
- A mark is judged in the game that the whole line leaves, so `roll 7 /; change 1 6` gives `6/`,
  and a mark that the same line takes out again isn't judged at all.
- A mark can't stand for a roll's or a frame's number. Those numbers, and the pins of `change ROLL`
  and `insert ROLL`, are never split into rolls, so there `11` is eleven and `-1` is minus one.
- When a correction makes eleven frames, the first wrong frame in order is named, each being judged
  in its new place. Frame 11 is named only if the first ten are good.
- A frame needs at least one roll. The command can't read a frame with none, and the library refuses
  it as a wrong frame.
- If a line has several faults, its reason is the first command that can't be read, or else that it
  mixes frame commands with the others, or else the first edit that names a missing roll or frame,
  or else the first impossible roll or wrong frame. Within a frame, it's the first wrong ball.
- Commands are in lower case. A number is decimal, and is unreadable if it doesn't fit in 64 bits.
  Outside `PINS...`, it may have either sign or leading zeros. A word of several rolls may be any
  length.
- In `PINS...`, a word with a stray 0 is refused for that, even if it's no marks at all, like `q0`.
- A last line with no line ending is read like any other, even if it was cut short.
- If standard error can't be written, the reasons are lost, but the game goes on and a refused line
  still makes the exit code 1.
- An empty command, as after a final `;`, is ignored. Lines with no commands print nothing, but they
  count in the line numbers of messages.
