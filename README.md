# bowl

A ten-pin bowling library that rescores a game when earlier rolls are changed, inserted or removed,
with a small command that drives it. A frame that's still waiting for a roll shows as pending.

## The command

`stet build` writes it to tmp/main. It keeps one game, reads lines from standard input, and prints
the score sheet after each line that it accepts. Nothing is saved.

| Command | What it does |
|-|-|
| `roll PINS...` | Enters the next rolls |
| `change ROLL PINS` | Corrects an earlier roll |
| `insert ROLL PINS` | Adds a roll that was missed, which becomes number ROLL |
| `remove ROLL` | Takes a roll out |

ROLL counts from 1 through the whole game, as in the sheet's Rolls column. Commands that are joined
by `;` are one correction: they're made in order, and only the end result has to be a possible game.
Here the first strike was really 7 and 3:

```text
$ printf 'roll 10 8 1 10\nchange 1 7\nchange 1 7; insert 2 3\n' | tmp/main
Frame  Rolls  Pins    Score    Total
    1  1      10         19       19
    2  2-3    8 1         9       28
    3  4      10    pending  pending
Next is roll 5 (frame 4, ball 1), with 10 standing.

bowl: line 2 refused: roll 2 (frame 1, ball 2) would knock down 8 pins with only 3 standing
Frame  Rolls  Pins    Score    Total
    1  1-2    7 3        18       18
    2  3-4    8 1         9       27
    3  5      10    pending  pending
Next is roll 6 (frame 4, ball 1), with 10 standing.
```

A refused line changes nothing. Its reason goes to standard error, and the game goes on. The exit
code is 1 if any line was refused, and 2 for a bad argument or if input or output failed.

## The library

src/bowling.stet is all that a caller imports. From another file in src/:

```stet
import ./bowling { Game }

fn main() {
  var game = Game.of([10, 8, 1])  // or Game.new()
  game.apply(:roll(10))
  game.apply(:change(1, 7)) catch refusal { Console.print("refused: {refusal}") }
  game.apply_all([:change(1, 7), :insert(2, 3)])

  for frame in game.frames() {
    match frame.score {
      :pending => Console.print("pending")
      :settled(points, total) => Console.print("{points}, for a total of {total}")
    }
  }
}
```

`game.rolls` has the rolls, and `game.next_turn()` is the roll that's due, or none once the game is
over.

## What's proved

These hold for every call to the library, against the rules as src/rulebook.stet states them:

- A game is always one that could really be bowled. An edit is accepted exactly when the roll that
  it names is there and the result is such a game.
- An accepted edit changes the rolls just as asked, and a refused one changes nothing.
- Each frame has the rolls, points and running total that the rules give, and is pending exactly
  while a roll that it counts is missing.
- Scores depend only on the rolls, and any game can be entered a roll at a time. So a corrected game
  scores the same as one entered correctly from the start.
- No frame scores over 30 and no game over 300. A finished game has nothing pending, and bowling on
  never changes a score that has settled.
- There's no next turn exactly when the game has all its rolls.
- No call panics.

## What's only tested

- Which reason a refusal gives, and the next turn's frame, ball and standing pins. These, and the
  scores, are compared with a plain model on every tenth frame and on generated corrections.
- The command: reading lines, the sheet's layout, the messages and the exit codes. It's proved only
  that a line which it refuses leaves the game as it was.
