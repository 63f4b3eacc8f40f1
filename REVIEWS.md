# Reviews

## 2027-01-06, at 28e43d3

**No bug found.**

### What was tried
- 300,000 random lines in 1,000 sessions, against a model written for this review. They had every
  command, marks, closed-up words, joined commands, typos and both line endings. A third were
  accepted. Every sheet, message and exit code agreed.
- As the tenth frame, every word of up to four marks, and every word of up to five characters from
  `X/-0159+`. These agreed with the model too.
- Odd text: a byte-order mark, a lone CR, NUL, bad UTF-8, a no-break space, a long dash, wide digits,
  and numbers at the edge of 64 bits. Also closed input, output and error streams, input that comes
  slowly, and the program piped into itself.
- Size: lines of up to 30 MB of rolls, zeros, spaces, semicolons or frame commands, and sessions of a
  million lines. None took over 2 s or 500 MB.
- The library from another project: README.md's sample, the smallest and largest numbers in its
  edits, empty frames and empty corrections. Code that sets a game's rolls directly doesn't compile.

### For the owner to decide
README.md or NOTES.md gives each of these, so they aren't bugs, but each could catch a scorekeeper
out. The first three record a game that may not be the one that was meant, with no warning.

1. **`roll -1` is accepted, as a gutter ball and a one.** The ticket says that a number with a sign
   is still one number, which would be refused. But then the sheet's own `-1` to `-9` couldn't be
   typed back in. The exception stops at two characters: `roll -5 81`, `roll -5-5` and `roll -58/`
   are accepted, while `roll -581` is refused with "can't knock down -581 pins". This is the open
   question in NOTES.md.
2. **A frame that's written with 0 for a miss can be read as one roll.** `roll 05` enters just a 5,
   `roll 00` just one miss, and `roll 10` a strike, so the rolls after them may pair up differently:
   `roll 00 05` is one frame of `-5`. `roll 90` is refused. The ticket asks for all of this.
3. **A last line that's cut short is taken as typed.** `roll X 10`, less its last character and line
   ending, records a strike and a 1.
4. **If standard error is closed, a refused line shows only in the exit code.** `roll 77` and then
   `roll 3` print one sheet, with the 3 as the game's first roll.
