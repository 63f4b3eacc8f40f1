# bowl

bowl keeps the score of a game of ten-pin bowling, for a scorekeeper who may notice a wrong roll
several frames later. You can change, insert or remove earlier rolls or frames, and it rescores the
game. It's a Stet library, with a small command that drives it.

## Entering and correcting a game

Run `stet build`, which writes the command to tmp/main. It reads lines from standard input, and
prints the score sheet after each one that it accepts. This enters a strike, an 8 and a 1, and
another strike, and then corrects the first frame, which was really a 7 and a spare:

```text
$ printf 'roll X 81 X\nchange frame 1 7/\n' | tmp/main
Frame  Rolls  Pins    Score    Total
    1  1      X          19       19
    2  2-3    81          9       28
    3  4      X     pending  pending
Next is roll 5 (frame 4, ball 1), with 10 standing.

Frame  Rolls  Pins    Score    Total
    1  1-2    7/         18       18
    2  3-4    81          9       27
    3  5      X     pending  pending
Changed frames: 1.
Next is roll 6 (frame 4, ball 1), with 10 standing.
```

The sheet has a row for each frame that has begun. A frame is pending while it waits for a roll,
whether its own or a bonus. After any change, insert or remove, the sheet lists the frames whose pins
differ from before the line, including any that appeared or disappeared, or says "none".

A line that would make the game impossible is refused, and changes nothing. Its reason goes to
standard error, and the game goes on:

```text
$ printf 'roll 78\nroll 72\n' | tmp/main
bowl: line 1 refused: roll 2 (frame 1, ball 2) would knock down 8 pins with only 3 standing
Frame  Rolls  Pins  Score  Total
    1  1-2    72        9      9
Next is roll 3 (frame 2, ball 1), with 10 standing.
```

To score a game as it's played, run `tmp/main` by itself, type a line at a time, and finish with
Ctrl-D. It keeps one game, and saves nothing. The exit code is 1 if any line was refused, and 2 for
a bad argument, input that can't be read or a sheet that can't be written.

## The commands

| Command | What it does |
|-|-|
| `roll PINS...` | Enters the next rolls |
| `change ROLL PINS` | Corrects an earlier roll |
| `insert ROLL PINS` | Adds a roll that was missed, which becomes number ROLL |
| `remove ROLL` | Takes a roll out |
| `change frame N PINS...` | Replaces all the rolls of frame N |
| `insert frame N PINS...` | Adds a frame that was missed, which becomes number N |
| `remove frame N` | Takes a frame out |

### Corrections

ROLL counts from 1 through the whole game, as in the sheet's Rolls column. Commands that are joined
by `;` are one correction: they're made in order, and only the end result has to be a possible game.
Each numbers the rolls as the one before it left them, so `remove 1; remove 1` takes out the first
two. An edit by roll may move later rolls into other frames.

An edit by frame never moves a roll into another frame. N is a frame that has begun, or for an
insert, may be one past the last. Afterwards there must be ten frames at most, each possible in its
place, and only the last may be unfinished. Frame commands can be joined by `;` in the same way, but
can't be mixed with the other four in one line.

### Writing pins

PINS is a number or a mark. `X` or `x` is a strike, which has to be the first ball at a fresh rack of
ten pins. `/` is a spare, which has to be the second ball at a rack, and `-` is a miss. The tenth
frame gets a fresh rack whenever all ten are down. Once a mark is accepted it's just its pins, so
after `roll 7/`, `change 1 6` leaves `63`. To keep the spare, type `change frame 1 6/`. The sheet
always shows marks, closed up as on paper.

In `PINS...`, one word may hold several rolls, with a character for each: `X`, `x`, `/`, `-` or a
digit from 1 to 9. Words needn't follow the frames, so `roll X 7/ 81`, `roll X7/81` and
`roll X 7 / 8 1` are the same five rolls, and `11` is two rolls of one pin. A `-` at the front is
a miss too, so `-581` is the frames `-5` and `81`. The words `0` and `10` are one roll each, and
so is a number with a `+`, such as `+7`. Any other word, such as `7/q`, is unreadable.
`change ROLL PINS` and `insert ROLL PINS` take just one roll, so there `07` is seven.

Two kinds of word in `PINS...` are refused, since they could be read in two ways:

- Any word with a 0 in it but `0` and `10`, such as `05`, `90`, `X10` or `+10`. Write a miss as `-`.
- A `-` between two digits from 1 to 9, as in `7-2`, if that's the whole word. Write `72`, or `7- 2`
  if the `-` is a miss. In every other word of marks, such as `7-2/`, `9-81` or `X-2`, it's a miss.

Three limits remain. `10` is always ten pins, so a 1 and a miss is written `1-`. `X-` is a strike
and then a miss, never a strike with a blank box. And `7--` and `--5` are three rolls each, since
nothing tells a separating dash from a miss.

## The library

bowling.stet is all that a caller imports. In your own project, run `stet add DIR local/bowling`,
where DIR is this folder. This program enters a game, and corrects it by roll and by frame:

```stet
import local/bowling { Game }

fn main() {
  var game = Game.of([10, 8, 1])  // or Game.new()
  game.apply(:roll(10))
  game.apply(:change(1, 7)) catch refusal { Console.print("refused: {refusal}") }
  game.apply_all([:change(1, 7), :insert(2, 3)])

  game.apply_marked([:roll(:pins(6)), :roll(:spare)])
  earlier = game
  game.apply_frames([:change(1, [:strike]), :remove(2)])
  Console.print("changed: {game.frames_changed_since(earlier)}")

  for frame in game.frames() {
    Console.print(frame.marks().map(mark => "{mark}").join(" "))
    match frame.score {
      :pending => Console.print("pending")
      :settled(points, total) => Console.print("{points}, for a total of {total}")
    }
  }
}
```

`stet run` prints:

```text
refused: roll 2 (frame 1, ball 2) would knock down 8 pins with only 3 standing
changed: [1, 2, 3, 4]
X
26, for a total of 26
X
20, for a total of 46
6 /
pending
```

`apply_marked` is `apply_all` with a `Mark` for each count of pins: `:strike`, `:spare` or
`:pins(n)`, where `:pins(0)` is written `-`. `game.rolls` has the rolls, and `game.next_turn()` is
the roll that's due, or none once the game is over.

## What's proved

`stet prove` checks that these hold for every call to the library, against the rules of bowling as
src/rulebook.stet states them:

- A game is always one that could really be bowled. An edit by roll is accepted exactly when the
  roll that it names is there and the result is such a game, with no misplaced `X` or `/`.
- A correction by frame is accepted exactly when the frames that it names are there, and it leaves
  ten at most, each possible in its place and only the last unfinished. Each frame that it gives
  then has exactly the rolls given, and each other frame exactly its own.
- A new game has no rolls. An accepted edit changes the rolls just as asked, and a refused one
  changes nothing.
- A refusal's reason is true, and so is every number in it. It names the first roll or frame that
  was asked for and isn't there. If they're all there, it names the first one that's impossible or
  has a misplaced mark, and says what's wrong with it.
- An `X` or a `/` knocks down all the pins that are standing. Entering a game's marks into a new game
  gives the same rolls.
- The changed frames are exactly those whose pins differ, in order.
- Each frame has the rolls, points and running total that the rules give, and is pending exactly
  while a roll that it counts is missing.
- Scores depend only on the rolls, and any game can be entered a roll at a time. So a corrected game
  scores the same as one entered correctly from the start.
- No frame scores over 30 and no game over 300. A finished game has nothing pending, and bowling on
  never changes a score that has settled.
- There's no next turn exactly when the game has all its rolls. Otherwise it has the right roll
  number, frame, ball and standing pins: a roll is accepted exactly when it knocks down from none to
  all of those pins, and it lands in that frame as that ball.
- No call panics.

These hold for every line that the command answers (`respond` in src/main.stet), against the
commands as src/grammar.stet states them:

- A line is accepted exactly when it can be read, it doesn't mix frame commands with the others, and
  the library accepts its edits. It then makes just the edits that were typed, in order.
- In `PINS...`, a word that's read has exactly one roll for each character, unless it's `10` or a
  number with a `+`. A number from 0 to 10 is never split into several rolls.
- A word of marks there is read as just those marks, however long it is, unless it's like `7-2`,
  which is always refused. Putting spaces between the rolls of a word that's read doesn't change how
  the line is read.
- Each accepted line that has a command gets a sheet of the game as it now stands. The changed
  frames come with it exactly when the line has a change, insert or remove.
- The sheet has a row for each frame that has begun, with the right frame number, roll numbers,
  marks, score and total. The last two say "pending" exactly while the frame is waiting for a roll.
- Typing a frame's entry from the Pins column gives just that frame's marks.
- A refused line changes nothing, and its reason is true. The reason is the first command that can't
  be read, and within its `PINS...` the first such word, or else that the line mixes the two kinds
  of command, or else the library's reason.
- No line makes `respond` panic.

These proofs cover the rows and reasons that the program works out. That the printed text shows them
faithfully is only tested, as the next section says.

The proofs take the rulebook and the grammar to be right, and rely on Stet's own libraries. None of
these rules is checked at run time in place of a proof.

## What's only tested

`stet test --scripts` runs the tests. Two jobs have tests and no proof:

- The wording and the layout are only tested. That covers each reason's message, the sheet's
  "Changed frames" line and last line, and that every row is printed with its columns lined up.
- The loop in `main` is only tested. It splits the input into lines, keeps the game between them,
  prints each answer, numbers the lines in messages, and chooses the exit code.

src/model.tests is a plain model that keeps its own score and writes its own sheets and messages.
Both jobs are compared with it, on games and on sessions of the whole command that are drawn at
random. src/against_model.tests also compares the library with it, on every tenth frame and on drawn
corrections, by roll and by frame.

src/sessions/ has examples of the command, grouped by rule. It also tests, on drawn games, that the
marks can be copied from a printed sheet and typed back in.

test/run.sh tries the built program on long input, and on input and output that fail. It checks that
a million edits in one correction, of rolls or of frames, are answered quickly, wherever they fall,
as is a word of two million rolls. test/package.sh uses the library from another project.
