# Notes

## Open questions about the spec
- **Does an edit move later rolls into other frames?** We say yes. A game is a list of rolls, so
  changing a strike to a 7 makes the next roll that frame's second. If the rolls then don't fit, the
  edit is refused. No roll is ever dropped or made up to make them fit. If they happen to fit,
  there's no warning: after `roll 7 2 4 4 3 3`, `change 1 10` moves the 2 into frame 2 and shifts
  every later frame, where `change 1 10; remove 2` may have been meant. The alternative is to edit
  by frame.
- **What if one mistake takes two edits to mend?** A strike that was really 7 and 3 may leave an
  impossible game after either edit alone. So several edits can be made as one correction, and only
  the game at the end of them has to be possible. Each numbers the rolls as the one before it left
  them, so `remove 1; remove 2` takes out the sheet's rolls 1 and 3. The alternative is for all of
  them to use the numbers on the last sheet.
- **Is a half-bowled frame pending?** The spec only says so of a frame that waits on bonus rolls. We
  show both as pending, since neither has a score yet.
- **Should the command keep a game between runs?** We say no, so Ctrl-C loses it, and it has to be
  typed again from the last sheet. The alternative is to save it in a file.

## What must always hold
1. The game on record is one that could really be bowled, and no such game is refused.
2. Every frame scores what the rules say, and its total is the sum of the frames so far.
3. A frame and its total are pending until all the rolls that they count are in, and no longer. Once
   I've seen a score, only a correction can change it.
4. A correction does just what I asked, and the game then scores as if I'd entered it right the
   first time.
5. A refused edit tells me why, truthfully, and changes nothing.
6. What I'm shown is my game: the sheet's roll numbers, pins, scores and totals, and the roll that's
   due next.

## Other rules that a user would notice
- The sheet lists only the frames that have begun. A strike is typed and shown as 10, not X.
- A finished game can still be corrected, and a correction may leave it unfinished again.
- `insert` may name the number just past the last roll, and then does what `roll` does.
- A refusal names the first impossible roll, by its number in the game as it would have been. That
  may be a later roll than the one that was edited.
- If a line has several faults, its reason is the first command that can't be read, or else the first
  edit that names a missing roll, or else the first impossible roll.
- Commands are in lower case. A number is decimal, may have a sign or leading zeros, and is
  unreadable if it doesn't fit in 64 bits.
- A last line with no line ending is read like any other, even if it was cut short.
- If standard error can't be written, the reasons are lost, but the game goes on and a refused line
  still makes the exit code 1.
- An empty command, as after a final `;`, is ignored. Lines with no commands print nothing, but they
  count in the line numbers of messages.
