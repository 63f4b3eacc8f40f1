# Reviews

## 2027-01-06, at 28e43d3

**No bug found.**

### What was tried
- 300,000 random lines in 1,000 sessions, against a model written for this review. They had every
  command, marks, closed-up words, joined commands, typos and both line endings. A third were
  accepted. Every sheet, message and exit code agreed.
- As the tenth frame, every word of up to four marks, and every word of up to five characters from
  `X/-0159+`. These agreed with the model too.
- Odd text: a byte-order mark, a lone CR, NUL, bad UTF-8, a no-break space, a long dash, wide digits,
  and numbers at the edge of 64 bits. Also closed input, output and error streams, input that comes
  slowly, and the program piped into itself.
- Size: lines of up to 30 MB of rolls, zeros, spaces, semicolons or frame commands, and sessions of a
  million lines. None took over 2 s or 500 MB.
- The library from another project: README.md's sample, the smallest and largest numbers in its
  edits, empty frames and empty corrections. Code that sets a game's rolls directly doesn't compile.

### For the owner to decide
README.md or NOTES.md gives each of these, so they aren't bugs, but each could catch a scorekeeper
out. The first three record a game that may not be the one that was meant, with no warning.

1. **`roll -1` is accepted, as a gutter ball and a one.** The ticket says that a number with a sign
   is still one number, which would be refused. But then the sheet's own `-1` to `-9` couldn't be
   typed back in. The exception stops at two characters: `roll -5 81`, `roll -5-5` and `roll -58/`
   are accepted, while `roll -581` is refused with "can't knock down -581 pins". This is the open
   question in NOTES.md.
2. **A frame that's written with 0 for a miss can be read as one roll.** `roll 05` enters just a 5,
   `roll 00` just one miss, and `roll 10` a strike, so the rolls after them may pair up differently:
   `roll 00 05` is one frame of `-5`. `roll 90` is refused. The ticket asks for all of this.
3. **A last line that's cut short is taken as typed.** `roll X 10`, less its last character and line
   ending, records a strike and a 1.
4. **If standard error is closed, a refused line shows only in the exit code.** `roll 77` and then
   `roll 3` print one sheet, with the 3 as the game's first roll.

## 2027-01-06, at 004542d

**No bug found.** This review looked where the one above didn't.

### What was tried
- A terminal: backspace, an arrow key, Ctrl-D in the middle of a line, Ctrl-C, a resize signal,
  being stopped and resumed, and two minutes with nothing typed. Also the help, and odd arguments.
- Streams: non-blocking input and output, readers that stall for 35 s, a read that fails in the
  middle of a line, and a write that fails in the middle of a sheet. Each failure gave exit code 2,
  and the half-read line wasn't entered.
- Input files: one that's cut short, replaced, deleted or added to while it's being read, one that's
  already partly read, UTF-16, and two joined files that each have a byte-order mark. Also a session
  with each of its bytes in turn at each power of two from 512 bytes to 1 MB.
- Known answers: the ticket's 15 sessions, six games whose totals are known, and 6,000 corrections
  built to turn one drawn game into another, by roll or by frame, with up to 40 impossible entries
  put in and taken out on the way. Each gave the second game's sheet and the right changed frames.
- Other ways of writing a score (`7-2`, `7/3`, `X-`, `0/`, `7, 2`, `F7`), a command given twice, and
  edits by roll that turn a strike into a spare or back.
- The library from another project: keeping earlier games and frames across edits, edits built from
  the game's own rolls, copies of a game in several tasks, a frame made by hand, a list of 20 million
  rolls, and a caller with its own module named `lane`. Code that forges a game, from JSON or by
  `Game { ..other, rolls }`, doesn't compile.

### For the owner to decide
None of these breaks a rule, and the first three follow from what README.md says. The four in the
review above still stand.

1. **A `-` that's meant as a separator or a blank box is a roll.** `roll 7-2 8-1` is accepted as
   three frames, `7-`, `2/` and `-1`, with a spare that nobody bowled. `roll 72 X- 81` gives `72`,
   `X`, `-8` and `1`. There's no warning, since the ticket says that words needn't follow the frames.
2. **After a refused line, a file's later lines can correct the wrong frame.** Of `roll 72`,
   `roll 90`, `roll 44` and `change frame 2 9-`, the second is refused. So the last one replaces the
   `44`, which is lost. The refusal is reported and the exit code is 1, but the last sheet looks good.
3. **Correcting a spare's first ball doesn't keep the spare.** After `roll 7/ 45`, `change 1 6`
   leaves `63`, and the total falls from 23 to 18. After `roll 7/`, `change 1 8` is refused. An
   earlier ticket asks for this, and `change frame 1 6/` is the way to keep the spare.
4. **A line that's added to an input file after the command has begun reading it is ignored,** with
   exit code 0. This was seen with `tmp/main < file` while its output was held up. It's unlikely to
   matter for a file of one game, which is read at once.
