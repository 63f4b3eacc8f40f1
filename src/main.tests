// These tests run the real main on a simulated machine.
import server/scenarios { CommandResult, run_command }
import ../bowling { FrameEdit, MarkedEdit }
import ./model { Ball, FrameStep, MarkedStep, Played }

fn with_tool(scene: fn()) { scenarios.run(main, autostart: false, scene) }

// Expects the command to print just this, and to exit with 1 if it refuses any line.
fn expect_session(input: Str, stdout: Str, stderr: Str = "") {
  exit_code: u8 = if stderr.is_empty() { 0 } else { 1 }
  with_tool(() => {
    expect run_command("", input: input) == CommandResult { exit_code, stdout, stderr }
  })
}

// What the command prints after lines that leave the game with each of these lists of rolls.
fn sheets(games: [List<Int>]) -> Text { games.map(rolls => "{model.sheet_for(rolls)}\n").join("") }

fn corrected_sheet(earlier: [Int], rolls: [Int]) -> Text {
  "{model.sheet_for(rolls, copy earlier)}\n"
}

test "the sheet is printed after each line that has a command" with scenarios {
  expect_session(
    input: "roll 10 8 1\r\n\nchange 1 7; insert 2 3\nremove 4",
    stdout: sheets([[10, 8, 1]])
      + corrected_sheet([10, 8, 1], [7, 3, 8, 1])
      + corrected_sheet([7, 3, 8, 1], [7, 3, 8]),
  )
}

test "with no input, nothing is printed" with scenarios { expect_session(input: "", stdout: "") }

test "a refused line gives its reason and changes nothing, and the game goes on" with scenarios {
  expect_session(
    input: "roll 6\n\nroll 4 7 4\nroll 1; undo\nremove 2\nroll 3\n",
    stdout: sheets([[6], [6, 3]]),
    stderr: """
      bowl: line 3 refused: roll 4 (frame 2, ball 2) would knock down 4 pins with only 3 standing
      bowl: line 4 refused: expected roll, change, insert or remove
      bowl: line 5 refused: there's no roll 2 in a game of 1 roll

      """,
  )
}

// Each of these begins with a command that's fine, and that mustn't be made.
table Typo        | line: Str                 | reason: Str {
  unknown         | "roll 0; undo"            | "expected roll, change, insert or remove"
  in_roll         | "roll 0; roll 1 Y"        | "expected: roll PINS..."
  in_change       | "roll 0; change 1"        | "expected: change ROLL PINS"
  in_insert       | "roll 0; insert 1 2 3"    | "expected: insert ROLL PINS"
  in_remove       | "roll 0; remove"          | "expected: remove ROLL"
  in_change_frame | "roll 0; change frame 1"  | "expected: change frame N PINS..."
  in_insert_frame | "roll 0; insert frame X"  | "expected: insert frame N PINS..."
  in_remove_frame | "roll 0; remove frame"    | "expected: remove frame N"
  stray_zero      | "roll 0; roll 1 05"       | "only the words 0 and 10 may have a 0 in them: write a miss as -"
  unclear_dash    | "roll 0; roll 1 5-3"      | "a word like 7-2 is unclear: write 72, or 7- 2 if the - is a miss"
  mixed           | "roll 0; remove frame 99" | "commands by frame and by roll can't be mixed in one line"
}

type Line =
  | blank
  | mistyped(Typo)
  | correction(MarkedStep, MarkedStep?)
  | by_frame(FrameStep, List<FrameStep>)

// What's been typed so far, and what the model says that the command does with it.
data Session {
  input: Text = "",
  lines: Int = 0,
  rolls: List<Int> = [],
  stdout: Text = "",
  stderr: Text = "",
}

fn Session.type_line(edit self, line: Str) {
  @input.add("{line}\n")
  @lines += 1
}

fn Session.refuse(edit self, reason: Str) { @stderr.add("bowl: line {@lines} refused: {reason}\n") }

fn Session.type_edits(edit self, steps: [MarkedEdit]) {
  @type_line(model.typed(steps))
  if steps.any(step => step is :roll(mark) and model.needs_stray_zero(mark)) {
    @refuse(Typo.stray_zero.reason)
    return
  }

  earlier = @rolls
  @rolls = model.corrected_in_marks(@rolls, steps) catch refusal {
    @refuse(model.wording_of(refusal))
    return
  }

  is_correction = steps.any(step => step is :change(_, _) | :insert(_, _) | :remove(_))
  @stdout.add(if is_correction { corrected_sheet(earlier, @rolls) } else { sheets([@rolls]) })
}

fn Session.type_frame_edits(edit self, steps: [FrameEdit]) {
  @type_line(model.typed_by_frame(steps))
  if steps.any(
    step => step is :change(_, marks) | :insert(_, marks) and marks.any(model.needs_stray_zero)
  ) {
    @refuse(Typo.stray_zero.reason)
    return
  }

  earlier = @rolls
  @rolls = model.corrected_by_frame(@rolls, steps) catch refusal {
    @refuse(model.frame_wording_of(refusal))
    return
  }

  @stdout.add(corrected_sheet(earlier, @rolls))
}

test "a drawn session gets the model's sheets, reasons and exit code" (
  balls: [Ball; 21],
  unbowled: Played,
  lines: List<Line>,
) with scenarios {
  // Bowl most of a game first, since random edits alone would seldom name a roll that's there.
  var session = Session {}
  rolls = model.whole_game(balls)
  for pins in rolls[..rolls.size - unbowled] { session.type_edits([:roll(:pins(pins))]) }

  for line in lines {
    match line {
      :blank => session.type_line("")
      :mistyped(typo) => {
        session.type_line(typo.line)
        session.refuse(typo.reason)
      }
      :correction(only, none) => session.type_edits([model.as_marked_edit(only)])
      :correction(first, some(second)) =>
        session.type_edits([model.as_marked_edit(first), model.as_marked_edit(second)])
      :by_frame(first, rest) =>
        session.type_frame_edits([model.as_frame_edit(first)] + rest.map(model.as_frame_edit))
    }
  }

  expect_session(session.input, session.stdout, session.stderr)
}

test "the help lists the commands, and there are no other arguments" with scenarios {
  with_tool(() => {
    help = run_command("--help").stdout
    for words in [
      "change ROLL PINS",
      "change frame N PINS...",
      "insert frame N PINS...",
      "remove frame N",
      "X or x is a strike",
      "one word may hold several rolls",
      "-581 is four",
      "No other word may have a 0 in it",
      "A word like 7-2 is refused",
      "remove 1; remove 1 takes out the first two",
      "can't be mixed",
      "Changed frames",
    ] {
      expect help.contains(words)
    }

    expect run_command("game.txt").exit_code == 2
  })
}

test "joined commands number the rolls as the help's example says" with scenarios {
  expect_session(
    input: "roll 1 2 3 4\nremove 1; remove 1\n",
    stdout: sheets([[1, 2, 3, 4]]) + corrected_sheet([1, 2, 3, 4], [3, 4]),
  )
}

fn expect_sheet_to_read_back(rolls: [Int]) {
  rows = sheet.render(Game.of(rolls)).lines()
  marks = rows[1..rows.size - 1].map(row => row.words().list()[2])

  var game = Game.new()
  _ = respond(edit game, "roll {marks.join(" ")}")
  expect game.rolls == rolls
}

test "typing the sheet's marks into a new game gives the same game" (balls: [Ball; 21]) {
  rolls = model.whole_game(balls)
  for count in 1..=rolls.size { expect_sheet_to_read_back(rolls[..count]) }
}

test "so does a sheet with any frame that begins with a gutter ball" {
  expect_sheet_to_read_back(List.filled(each(0, 9), 10) + [0, each(0..11)])
}

// Returns the sheet or the reason that a line is answered with, and the rolls that it leaves.
fn outcome(rolls: [Int], line: Str) -> (Text, List<Int>) {
  var game = Game.of(rolls)
  answer = respond(edit game, line) catch refused { refused.reason }
  (answer, game.rolls)
}

test "a word of up to three rolls is answered as they are with spaces, unless it's like 7-2" {
  rolls = each(List<Int>(), [7], List.filled(9, 10) + [3])
  command = each("roll", "insert frame 1", "change frame 10")
  characters = ["X", "x", "/", "-", "1", "5", "9"]
  for first in characters {
    for second in characters {
      for third in characters.map(character => copy character) + [""] {
        word = "{first}{second}{third}"
        spaced = outcome(rolls, "{command} {first} {second} {third}")
        is_unclear = second == "-" and first.to_int() is not none and third.to_int() is not none
        expect outcome(rolls, "{command} {word}")
          == if is_unclear { (Text(Typo.unclear_dash.reason), rolls) } else { spaced }
      }
    }
  }
}

// However a frame is written, the game gets just its two balls, or else stays as it was.
fn expect_frame_or_refusal(written: Str, balls: [Int]) {
  for command in ["roll", "insert frame 2", "insert frame 2 X; change frame 2"] {
    (_, rolls) = outcome([10], "{command} {written}")
    if rolls != [10] { expect rolls[1..] == balls }
  }
}

test "a frame that's written as two numbers is those two balls, whatever is between them" {
  separators = List
    .filled_by(128, code => Char(u8(code)))
    .filter(character => character is not '0'..='9' | 'X' | 'x' | '/')  // These can only be rolls.
    .map(character => "{character}")

  for first in 0..=9 {
    for second in 0..=10 - first {
      for between in separators + [""] {
        written = "{first}{between}{second}"
        expect_frame_or_refusal(written, if written == "10" { [10] } else { [first, second] })
      }
    }
  }
}

// Returns the changed frames that the last of these lines is answered with, if it lists any.
fn changed_by(lines: [Str]) -> Text? {
  var game = Game.new(), output = ""
  for line in lines { output = respond(edit game, line) }
  (_, rest) = output.cut_text("Changed frames: ")
  copy (try rest).cut('\n').0
}

test "a line with any change, insert or remove lists the frames that differ from before it" {
  expect changed_by(["roll 7 2", "roll 4; roll 4"]) is none
  expect changed_by(["roll 7 2", "insert 3 4"]) == "2."
  expect changed_by(["roll 7 2", "roll X 4; change 1 6"]) == "1, 2, 3."
  expect changed_by(["roll 7 2 X", "remove 3"]) == "2."
  expect changed_by(["roll 7 3", "change 2 /"]) == "none."

  // The strike's score changes, but its pins don't.
  expect changed_by(["roll X 7 2", "change 3 1"]) == "2."
}

test "any line is answered or refused" (line: List<u8>) {
  var game = Game.of([10, 3])
  _ = respond(edit game, line) catch refused {
    expect not refused.reason.is_empty() and game.rolls == [10, 3]
    return
  }
}

test "marks and numbers are both shown as marks" with scenarios {
  expect_session(
    input: """
      roll X 7 / 9 - 0 10 x

      """,
    stdout: """
      Frame  Rolls  Pins    Score    Total
          1  1      X          20       20
          2  2-3    7/         19       39
          3  4-5    9-          9       48
          4  6-7    -/         20       68
          5  8      X     pending  pending
      Next is roll 9 (frame 6, ball 1), with 10 standing.


      """,
  )
}

test "changing a frame leaves the later ones alone" with scenarios {
  expect_session(
    input: """
      roll 7 2 4 4 3 3
      change frame 1 X
      change frame 1 9 /
      change frame 1 9 1

      """,
    stdout: """
      Frame  Rolls  Pins  Score  Total
          1  1-2    72        9      9
          2  3-4    44        8     17
          3  5-6    33        6     23
      Next is roll 7 (frame 4, ball 1), with 10 standing.

      Frame  Rolls  Pins  Score  Total
          1  1      X        18     18
          2  2-3    44        8     26
          3  4-5    33        6     32
      Changed frames: 1.
      Next is roll 6 (frame 4, ball 1), with 10 standing.

      Frame  Rolls  Pins  Score  Total
          1  1-2    9/       14     14
          2  3-4    44        8     22
          3  5-6    33        6     28
      Changed frames: 1.
      Next is roll 7 (frame 4, ball 1), with 10 standing.

      Frame  Rolls  Pins  Score  Total
          1  1-2    9/       14     14
          2  3-4    44        8     22
          3  5-6    33        6     28
      Changed frames: none.
      Next is roll 7 (frame 4, ball 1), with 10 standing.


      """,
  )
}

test "changing a roll to a strike regroups the later frames, and lists them" with scenarios {
  expect_session(
    input: """
      roll 7 2 4 4 3 3
      change 1 X

      """,
    stdout: """
      Frame  Rolls  Pins  Score  Total
          1  1-2    72        9      9
          2  3-4    44        8     17
          3  5-6    33        6     23
      Next is roll 7 (frame 4, ball 1), with 10 standing.

      Frame  Rolls  Pins    Score    Total
          1  1      X          16       16
          2  2-3    24          6       22
          3  4-5    43          7       29
          4  6      3     pending  pending
      Changed frames: 1, 2, 3, 4.
      Next is roll 7 (frame 4, ball 2), with 7 standing.


      """,
  )
}

test "a mark is judged where it lands, and is then just its pins" with scenarios {
  expect_session(
    input: """
      roll 7 /
      change 1 6
      roll - X
      change 1 X; insert 2 8; change 3 /

      """,
    stdout: """
      Frame  Rolls  Pins    Score    Total
          1  1-2    7/    pending  pending
      Next is roll 3 (frame 2, ball 1), with 10 standing.

      Frame  Rolls  Pins  Score  Total
          1  1-2    63        9      9
      Changed frames: 1.
      Next is roll 3 (frame 2, ball 1), with 10 standing.

      Frame  Rolls  Pins    Score    Total
          1  1      X          20       20
          2  2-3    8/    pending  pending
      Changed frames: 1, 2.
      Next is roll 4 (frame 3, ball 1), with 10 standing.


      """,
    stderr: """
      bowl: line 3 refused: roll 4 (frame 2, ball 2) can't be X, which is only for the first ball at a fresh rack

      """,
  )
}

test "a frame has to have begun, and only the last may be unfinished" with scenarios {
  expect_session(
    input: """
      roll X 8 1 7
      change frame 2 8
      change frame 1 X 3 4
      insert frame 4 X
      change frame 4 X
      insert frame 2 6 /
      remove frame 1

      """,
    stdout: """
      Frame  Rolls  Pins    Score    Total
          1  1      X          19       19
          2  2-3    81          9       28
          3  4      7     pending  pending
      Next is roll 5 (frame 3, ball 2), with 3 standing.

      Frame  Rolls  Pins    Score    Total
          1  1      X          20       20
          2  2-3    6/         18       38
          3  4-5    81          9       47
          4  6      7     pending  pending
      Changed frames: 2, 3, 4.
      Next is roll 7 (frame 4, ball 2), with 3 standing.

      Frame  Rolls  Pins    Score    Total
          1  1-2    6/         18       18
          2  3-4    81          9       27
          3  5      7     pending  pending
      Changed frames: 1, 2, 3, 4.
      Next is roll 6 (frame 3, ball 2), with 3 standing.


      """,
    stderr: """
      bowl: line 2 refused: frame 2 would be unfinished, but only the last frame may be
      bowl: line 3 refused: frame 1 would have too many rolls, since it's over before ball 2
      bowl: line 4 refused: frame 3 would be unfinished, but only the last frame may be
      bowl: line 5 refused: there's no frame 4 in a game of 3 frames

      """,
  )
}

test "a tenth with bonus rolls can't end up as the ninth" with scenarios {
  expect_session(
    input: """
      roll 9 - X X X X X X X X X - /
      remove frame 1
      remove frame 1; insert frame 3 9 -
      insert frame 1 X

      """,
    stdout: """
      Frame  Rolls  Pins  Score  Total
          1  1-2    9-        9      9
          2  3      X        30     39
          3  4      X        30     69
          4  5      X        30     99
          5  6      X        30    129
          6  7      X        30    159
          7  8      X        30    189
          8  9      X        30    219
          9  10     X        20    239
         10  11-13  X-/      20    259
      The game is over.

      Frame  Rolls  Pins  Score  Total
          1  1      X        29     29
          2  2      X        19     48
          3  3-4    9-        9     57
          4  5      X        30     87
          5  6      X        30    117
          6  7      X        30    147
          7  8      X        30    177
          8  9      X        30    207
          9  10     X        20    227
         10  11-13  X-/      20    247
      Changed frames: 1, 3.
      The game is over.


      """,
    stderr: """
      bowl: line 2 refused: frame 9 would have too many rolls, since it's over before ball 2
      bowl: line 4 refused: frame 10 would be unfinished, but only the last frame may be

      """,
  )
}

test "a ninth of X may become the tenth, and then waits for two more rolls" with scenarios {
  expect_session(
    input: """
      roll X X X X X X X X X
      insert frame 1 7 2
      change frame 10 7 / /
      change frame 10 7 / X

      """,
    stdout: """
      Frame  Rolls  Pins    Score    Total
          1  1      X          30       30
          2  2      X          30       60
          3  3      X          30       90
          4  4      X          30      120
          5  5      X          30      150
          6  6      X          30      180
          7  7      X          30      210
          8  8      X     pending  pending
          9  9      X     pending  pending
      Next is roll 10 (frame 10, ball 1), with 10 standing.

      Frame  Rolls  Pins    Score    Total
          1  1-2    72          9        9
          2  3      X          30       39
          3  4      X          30       69
          4  5      X          30       99
          5  6      X          30      129
          6  7      X          30      159
          7  8      X          30      189
          8  9      X          30      219
          9  10     X     pending  pending
         10  11     X     pending  pending
      Changed frames: 1, 10.
      Next is roll 12 (frame 10, ball 2), with 10 standing.

      Frame  Rolls  Pins  Score  Total
          1  1-2    72        9      9
          2  3      X        30     39
          3  4      X        30     69
          4  5      X        30     99
          5  6      X        30    129
          6  7      X        30    159
          7  8      X        30    189
          8  9      X        27    216
          9  10     X        20    236
         10  11-13  7/X      20    256
      Changed frames: 10.
      The game is over.


      """,
    stderr: """
      bowl: line 3 refused: frame 10 (ball 3) can't be /, which is only for the second ball at a rack

      """,
  )
}

test "frame commands can't be mixed with the others" with scenarios {
  expect_session(
    input: """
      roll 7 2
      change frame 1 X; roll 5
      remove frame 1

      """,
    stdout: """
      Frame  Rolls  Pins  Score  Total
          1  1-2    72        9      9
      Next is roll 3 (frame 2, ball 1), with 10 standing.

      Frame  Rolls  Pins  Score  Total
      Changed frames: 1.
      Next is roll 1 (frame 1, ball 1), with 10 standing.


      """,
    stderr: """
      bowl: line 2 refused: commands by frame and by roll can't be mixed in one line

      """,
  )
}

// The tests below are the owner's examples of closed-up marks.
test "closed-up marks are shown as they're typed" with scenarios {
  expect_session(
    input: """
      roll X 7/ 81 9- -- -/ x

      """,
    stdout: """
      Frame  Rolls  Pins    Score    Total
          1  1      X          20       20
          2  2-3    7/         18       38
          3  4-5    81          9       47
          4  6-7    9-          9       56
          5  8-9    --          0       56
          6  10-11  -/         20       76
          7  12     X     pending  pending
      Next is roll 13 (frame 8, ball 1), with 10 standing.


      """,
  )
}

test "words needn't follow the frames, but 07 is unreadable" with scenarios {
  expect_session(
    input: """
      roll X7/81
      roll 11
      roll 10 07 +2

      """,
    stdout: """
      Frame  Rolls  Pins  Score  Total
          1  1      X        20     20
          2  2-3    7/       18     38
          3  4-5    81        9     47
      Next is roll 6 (frame 4, ball 1), with 10 standing.

      Frame  Rolls  Pins  Score  Total
          1  1      X        20     20
          2  2-3    7/       18     38
          3  4-5    81        9     47
          4  6-7    11        2     49
      Next is roll 8 (frame 5, ball 1), with 10 standing.


      """,
    stderr: """
      bowl: line 3 refused: only the words 0 and 10 may have a 0 in them: write a miss as -

      """,
  )
}

test "the tenth frame can be one word" with scenarios {
  expect_session(
    input: """
      roll XXXXXXXXX X7/
      change frame 10 9/X
      change frame 10 X-/
      change frame 10 X81

      """,
    stdout: """
      Frame  Rolls  Pins  Score  Total
          1  1      X        30     30
          2  2      X        30     60
          3  3      X        30     90
          4  4      X        30    120
          5  5      X        30    150
          6  6      X        30    180
          7  7      X        30    210
          8  8      X        30    240
          9  9      X        27    267
         10  10-12  X7/      20    287
      The game is over.

      Frame  Rolls  Pins  Score  Total
          1  1      X        30     30
          2  2      X        30     60
          3  3      X        30     90
          4  4      X        30    120
          5  5      X        30    150
          6  6      X        30    180
          7  7      X        30    210
          8  8      X        29    239
          9  9      X        20    259
         10  10-12  9/X      20    279
      Changed frames: 10.
      The game is over.

      Frame  Rolls  Pins  Score  Total
          1  1      X        30     30
          2  2      X        30     60
          3  3      X        30     90
          4  4      X        30    120
          5  5      X        30    150
          6  6      X        30    180
          7  7      X        30    210
          8  8      X        30    240
          9  9      X        20    260
         10  10-12  X-/      20    280
      Changed frames: 10.
      The game is over.

      Frame  Rolls  Pins  Score  Total
          1  1      X        30     30
          2  2      X        30     60
          3  3      X        30     90
          4  4      X        30    120
          5  5      X        30    150
          6  6      X        30    180
          7  7      X        30    210
          8  8      X        30    240
          9  9      X        28    268
         10  10-12  X81      19    287
      Changed frames: 10.
      The game is over.


      """,
  )
}

test "frame commands take closed-up marks" with scenarios {
  expect_session(
    input: """
      roll 72 44
      insert frame 2 6/; change frame 1 9-
      change frame 1 X7/

      """,
    stdout: """
      Frame  Rolls  Pins  Score  Total
          1  1-2    72        9      9
          2  3-4    44        8     17
      Next is roll 5 (frame 3, ball 1), with 10 standing.

      Frame  Rolls  Pins  Score  Total
          1  1-2    9-        9      9
          2  3-4    6/       14     23
          3  5-6    44        8     31
      Changed frames: 1, 2, 3.
      Next is roll 7 (frame 4, ball 1), with 10 standing.


      """,
    stderr: """
      bowl: line 3 refused: frame 1 would have too many rolls, since it's over before ball 2

      """,
  )
}

test "a closed-up word is refused by its first impossible roll" with scenarios {
  expect_session(
    input: """
      roll 72
      roll 9-85
      roll 9-8/

      """,
    stdout: """
      Frame  Rolls  Pins  Score  Total
          1  1-2    72        9      9
      Next is roll 3 (frame 2, ball 1), with 10 standing.

      Frame  Rolls  Pins    Score    Total
          1  1-2    72          9        9
          2  3-4    9-          9       18
          3  5-6    8/    pending  pending
      Next is roll 7 (frame 4, ball 1), with 10 standing.


      """,
    stderr: """
      bowl: line 2 refused: roll 6 (frame 3, ball 2) would knock down 5 pins with only 2 standing

      """,
  )
}

test "any other word is unreadable" with scenarios {
  expect_session(
    input: """
      roll X0
      roll X10
      roll 7/q
      roll 70
      roll 7-

      """,
    stdout: """
      Frame  Rolls  Pins  Score  Total
          1  1-2    7-        7      7
      Next is roll 3 (frame 2, ball 1), with 10 standing.


      """,
    stderr: """
      bowl: line 1 refused: only the words 0 and 10 may have a 0 in them: write a miss as -
      bowl: line 2 refused: only the words 0 and 10 may have a 0 in them: write a miss as -
      bowl: line 3 refused: expected: roll PINS...
      bowl: line 4 refused: only the words 0 and 10 may have a 0 in them: write a miss as -

      """,
  )
}

test "a change by roll still takes one roll" with scenarios {
  expect_session(
    input: """
      roll 12 34 54 32 1- 23
      change 11 7/
      change 11 11
      change 11 7

      """,
    stdout: """
      Frame  Rolls  Pins  Score  Total
          1  1-2    12        3      3
          2  3-4    34        7     10
          3  5-6    54        9     19
          4  7-8    32        5     24
          5  9-10   1-        1     25
          6  11-12  23        5     30
      Next is roll 13 (frame 7, ball 1), with 10 standing.

      Frame  Rolls  Pins    Score    Total
          1  1-2    12          3        3
          2  3-4    34          7       10
          3  5-6    54          9       19
          4  7-8    32          5       24
          5  9-10   1-          1       25
          6  11-12  7/    pending  pending
      Changed frames: 6.
      Next is roll 13 (frame 7, ball 1), with 10 standing.


      """,
    stderr: """
      bowl: line 2 refused: expected: change ROLL PINS
      bowl: line 3 refused: roll 11 (frame 6, ball 1) would knock down 11 pins with only 10 standing

      """,
  )
}

// The tests below are the owner's examples of pins that could be read in two ways.
test "a dash between two balls is refused" with scenarios {
  expect_session(
    input: """
      roll 7-2 8-1
      roll 5-3
      roll 72 81

      """,
    stdout: """
      Frame  Rolls  Pins  Score  Total
          1  1-2    72        9      9
          2  3-4    81        9     18
      Next is roll 5 (frame 3, ball 1), with 10 standing.


      """,
    stderr: """
      bowl: line 1 refused: a word like 7-2 is unclear: write 72, or 7- 2 if the - is a miss
      bowl: line 2 refused: a word like 7-2 is unclear: write 72, or 7- 2 if the - is a miss

      """,
  )
}

test "in every other word of marks, a dash is a miss" with scenarios {
  expect_session(
    input: """
      roll 7-2/ 9-81 7- 2
      roll 3 XXX X-2

      """,
    stdout: """
      Frame  Rolls  Pins    Score    Total
          1  1-2    7-          7        7
          2  3-4    2/         19       26
          3  5-6    9-          9       35
          4  7-8    81          9       44
          5  9-10   7-          7       51
          6  11     2     pending  pending
      Next is roll 12 (frame 6, ball 2), with 8 standing.

      Frame  Rolls  Pins  Score  Total
          1  1-2    7-        7      7
          2  3-4    2/       19     26
          3  5-6    9-        9     35
          4  7-8    81        9     44
          5  9-10   7-        7     51
          6  11-12  23        5     56
          7  13     X        30     86
          8  14     X        30    116
          9  15     X        20    136
         10  16-18  X-2      12    148
      The game is over.


      """,
  )
}

test "a frame command refuses that dash too, ahead of a later unreadable word" with scenarios {
  expect_session(
    input: """
      roll 72
      change frame 1 7-2 05

      """,
    stdout: """
      Frame  Rolls  Pins  Score  Total
          1  1-2    72        9      9
      Next is roll 3 (frame 2, ball 1), with 10 standing.


      """,
    stderr: """
      bowl: line 2 refused: a word like 7-2 is unclear: write 72, or 7- 2 if the - is a miss

      """,
  )
}

test "marks may begin with a miss, but in a change by roll that's a minus sign" with scenarios {
  expect_session(
    input: """
      roll -581
      change 1 -5
      change frame 2 -9

      """,
    stdout: """
      Frame  Rolls  Pins  Score  Total
          1  1-2    -5        5      5
          2  3-4    81        9     14
      Next is roll 5 (frame 3, ball 1), with 10 standing.

      Frame  Rolls  Pins  Score  Total
          1  1-2    -5        5      5
          2  3-4    -9        9     14
      Changed frames: 2.
      Next is roll 5 (frame 3, ball 1), with 10 standing.


      """,
    stderr: """
      bowl: line 2 refused: roll 1 (frame 1, ball 1) can't knock down -5 pins

      """,
  )
}

test "marks that begin with a miss may be a whole game" with scenarios {
  expect_session(
    input: """
      roll -1111111111111111111

      """,
    stdout: """
      Frame  Rolls  Pins  Score  Total
          1  1-2    -1        1      1
          2  3-4    11        2      3
          3  5-6    11        2      5
          4  7-8    11        2      7
          5  9-10   11        2      9
          6  11-12  11        2     11
          7  13-14  11        2     13
          8  15-16  11        2     15
          9  17-18  11        2     17
         10  19-20  11        2     19
      The game is over.


      """,
  )
}

test "only the words 0 and 10 may have a 0 in them" with scenarios {
  expect_session(
    input: """
      roll 05 36
      roll 00
      roll -0
      roll +10
      roll -5 36 0 0 10

      """,
    stdout: """
      Frame  Rolls  Pins    Score    Total
          1  1-2    -5          5        5
          2  3-4    36          9       14
          3  5-6    --          0       14
          4  7      X     pending  pending
      Next is roll 8 (frame 5, ball 1), with 10 standing.


      """,
    stderr: """
      bowl: line 1 refused: only the words 0 and 10 may have a 0 in them: write a miss as -
      bowl: line 2 refused: only the words 0 and 10 may have a 0 in them: write a miss as -
      bowl: line 3 refused: only the words 0 and 10 may have a 0 in them: write a miss as -
      bowl: line 4 refused: only the words 0 and 10 may have a 0 in them: write a miss as -

      """,
  )
}

test "a 0 for a miss is refused wherever a word may hold several rolls, and only there"
    with scenarios {
  expect_session(
    input: """
      roll 72
      change frame 1 05
      insert frame 2 00
      roll 05; remove 3
      change 01 07; insert 3 00

      """,
    stdout: """
      Frame  Rolls  Pins  Score  Total
          1  1-2    72        9      9
      Next is roll 3 (frame 2, ball 1), with 10 standing.

      Frame  Rolls  Pins    Score    Total
          1  1-2    72          9        9
          2  3      -     pending  pending
      Changed frames: 2.
      Next is roll 4 (frame 2, ball 2), with 10 standing.


      """,
    stderr: """
      bowl: line 2 refused: only the words 0 and 10 may have a 0 in them: write a miss as -
      bowl: line 3 refused: only the words 0 and 10 may have a 0 in them: write a miss as -
      bowl: line 4 refused: only the words 0 and 10 may have a 0 in them: write a miss as -

      """,
  )
}

test "an earlier unreadable word gives the reason" with scenarios {
  expect_session(
    input: """
      roll 72
      roll 7/q 05

      """,
    stdout: """
      Frame  Rolls  Pins  Score  Total
          1  1-2    72        9      9
      Next is roll 3 (frame 2, ball 1), with 10 standing.


      """,
    stderr: """
      bowl: line 2 refused: expected: roll PINS...

      """,
  )
}
