# Notes

## What must always hold
1. The game on record is one that could really be bowled, and no such game is refused.
2. Every frame scores what the rules say, and its total is the sum of the frames so far.
3. A frame and its total are pending until all the rolls that they count are in, and no longer. Once
   I've seen a score, only a correction can change it.
4. A correction does just what I asked, and the game then scores as if I'd entered it right the
   first time. No roll is dropped or made up to make the others fit. In a correction by frame, no
   roll slides into a neighbouring frame: those that I gave have exactly the rolls given, and the
   others exactly their own.
5. A refused edit tells me why, truthfully, and changes nothing.
6. What I'm shown is my game: the sheet's roll numbers, pins, scores and totals, and the roll that's
   due next. The changed frames that it lists are exactly those whose pins changed.
7. Typing the sheet's marks into a new game gives the same game.
8. In `PINS...`, a word that's read, other than `10` or a number with a `+`, is exactly one roll for
   each of its characters. It does just what those rolls do when typed with spaces, or is refused
   for the same reason.

## Other rules that a user would notice
- A finished game can still be corrected, and a correction may leave it unfinished again.
- `insert` may name the number just past the last roll, and then adds a roll at the end.
- A mark is judged in the game that the whole line leaves, so `roll 7 /; change 1 6` gives `6/`,
  and a mark that the same line takes out again isn't judged at all.
- A frame needs at least one roll. The command can't read a frame with none, and the library refuses
  it as a wrong frame.
- A refusal gives one reason, which is the first of these that applies:
  1. The first command that can't be read, and in its `PINS...`, the first such word. A word with a
     stray 0 is refused for that, even if it's no marks at all, like `q0`.
  2. That the line mixes frame commands with the others.
  3. The first edit that names a missing roll or frame.
  4. The first impossible roll, or the first wrong frame and its first wrong ball. These are judged
     and numbered in the game as it would have been, so the one that's named may come after the one
     that was edited, and frame 11 is named only if the first ten are good. A misplaced mark is an
     impossible roll, but after the game's end it's refused as an extra roll, like a number there.
- Commands are in lower case. A number is decimal, and is unreadable if it doesn't fit in 64 bits.
  Outside `PINS...`, it may have either sign or leading zeros, so there `-1` is minus one. A mark
  can't stand for a roll's or a frame's number.
- An empty command, as after a final `;`, is ignored. Lines with no commands print nothing, but they
  count in the line numbers of messages.
- A last line with no line ending is read like any other, even if it was cut short.
- If standard error can't be written, the reasons are lost, but the game goes on and a refused line
  still makes the exit code 1.
