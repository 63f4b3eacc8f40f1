// Tests how the command answers lines of any kind, and its arguments. A session runs the real main
// on a simulated machine. Each rule about marks, words or corrections has its tests in sessions/.
import server/scenarios { CommandResult, run_command }
import ./drawn { AnyMark, Ball, FrameStep, RollsLeft, Steps }
import ./model { Correction }
import ./typist

fn with_tool(scene: fn()) { scenarios.run(main, autostart: false, scene) }

// Expects the command to print just this, and to exit with 1 if it refuses any line.
pub fn expect_session(input: Str, stdout: Str, stderr: Str = "") {
  exit_code: u8 = if stderr.is_empty() { 0 } else { 1 }
  with_tool(() => {
    expect run_command("", input: input) == CommandResult { exit_code, stdout, stderr }
  })
}

// Returns the sheet or the reason that a line is answered with, and the rolls that it leaves.
pub fn outcome(rolls: [Int], line: Str) -> (Text, List<Int>) {
  var game = Game.of(rolls)
  answer = respond(edit game, line) catch refused { refused.reason }
  (answer, game.rolls)
}

// What the command prints after lines that leave the game with each of these lists of rolls.
pub fn sheets(games: [List<Int>]) -> Text {
  games.map(rolls => "{model.sheet_for(rolls)}\n").join("")
}

pub fn corrected_sheet(earlier: [Int], rolls: [Int]) -> Text {
  "{model.sheet_for(rolls, copy earlier)}\n"
}

test "the sheet is printed after each line that has a command" with scenarios {
  expect_session(
    input: "roll 10 8 1\r\n\nchange 1 7; insert 2 3\nremove 4",
    stdout: sheets([[10, 8, 1]])
      + corrected_sheet([10, 8, 1], [7, 3, 8, 1])
      + corrected_sheet([7, 3, 8, 1], [7, 3, 8]),
  )
}

test "with no input, nothing is printed" with scenarios { expect_session(input: "", stdout: "") }

// Returns the changed frames that the last of these lines is answered with, if it lists any.
fn changed_by(lines: [Str]) -> Text? {
  var game = Game.new(), output = ""
  for line in lines { output = respond(edit game, line) }
  (_, rest) = output.cut_text("Changed frames: ")
  copy (try rest).cut('\n').0
}

test "a line with any change, insert or remove lists the frames that differ from before it" {
  expect changed_by(["roll 7 2", "roll 4; roll 4"]) is none
  expect changed_by(["roll 7 2", "insert 3 4"]) == "2."
  expect changed_by(["roll 7 2", "roll X 4; change 1 6"]) == "1, 2, 3."
  expect changed_by(["roll 7 2 X", "remove 3"]) == "2."
  expect changed_by(["roll 7 3", "change 2 /"]) == "none."

  // The strike's score changes, but its pins don't.
  expect changed_by(["roll X 7 2", "change 3 1"]) == "2."
}

test "a refused line gives its reason and changes nothing, and the game goes on" with scenarios {
  expect_session(
    input: "roll 6\n\nroll 4 7 4\nroll 1; undo\nremove 2\nroll 3\n",
    stdout: sheets([[6], [6, 3]]),
    stderr: """
      bowl: line 3 refused: roll 4 (frame 2, ball 2) would knock down 4 pins with only 3 standing
      bowl: line 4 refused: expected roll, change, insert or remove
      bowl: line 5 refused: there's no roll 2 in a game of 1 roll

      """,
  )
}

test "empty commands are ignored, but their lines are counted" with scenarios {
  expect_session(
    input: "\nroll 6;\r\n ; \nROLL 3\nroll 3",
    stdout: """
      Frame  Rolls  Pins    Score    Total
          1  1      6     pending  pending
      Next is roll 2 (frame 1, ball 2), with 4 standing.

      Frame  Rolls  Pins  Score  Total
          1  1-2    63        9      9
      Next is roll 3 (frame 2, ball 1), with 10 standing.


      """,
    stderr: """
      bowl: line 4 refused: expected roll, change, insert or remove

      """,
  )
}

test "any line is answered or refused" (line: List<u8>) {
  var game = Game.of([10, 3])
  _ = respond(edit game, line) catch refused {
    expect not refused.reason.is_empty() and game.rolls == [10, 3]
    return
  }
}

// Each of these begins with a command that's fine, and that mustn't be made.
pub table Typo    | line: Str                    | reason: Str {
  unknown         | "roll 0; undo"               | "expected roll, change, insert or remove"
  in_roll         | "roll 0; roll 1 Y"           | "expected: roll PINS..."
  in_change       | "roll 0; change 1"           | "expected: change ROLL PINS"
  in_insert       | "roll 0; insert 1 2 3"       | "expected: insert ROLL PINS"
  in_remove       | "roll 0; remove"             | "expected: remove ROLL"
  in_change_frame | "roll 0; change frame 1"     | "expected: change frame N PINS..."
  in_insert_frame | "roll 0; insert frame X"     | "expected: insert frame N PINS..."
  in_remove_frame | "roll 0; remove frame"       | "expected: remove frame N"
  stray_zero      | "roll 0; roll 1 05"          | "only the words 0 and 10 may have a 0 in them: write a miss as -"
  zero_in_frame   | "roll 0; insert frame 1 -01" | "only the words 0 and 10 may have a 0 in them: write a miss as -"
  unclear_dash    | "roll 0; roll 1 5-3"         | "a word like 7-2 is unclear: write 72, or 7- 2 if the - is a miss"
  mixed           | "roll 0; remove frame 99"    | "commands by frame and by roll can't be mixed in one line"
}

type Line = blank | mistyped(Typo) | by_roll(Steps<AnyMark>) | by_frame(FrameStep, List<FrameStep>)

// What's been typed so far, and what the model says that the command does with it.
data Session {
  input: Text = "",
  lines: Int = 0,
  rolls: List<Int> = [],
  stdout: Text = "",
  stderr: Text = "",
}

fn Session.type_line(edit self, line: Str) {
  @input.add("{line}\n")
  @lines += 1
}

fn Session.refuse(edit self, reason: Str) { @stderr.add("bowl: line {@lines} refused: {reason}\n") }

fn Session.type_correction(edit self, correction: Correction) {
  // Only the library can be given a count that has no word, such as a new roll of -1.
  line = typist.line_for(correction) catch _ { return }
  @type_line(line)

  earlier = @rolls
  @rolls = model.corrected(@rolls, correction) catch reason {
    @refuse(model.wording_of(reason))
    return
  }

  only_rolls = correction is :in_marks(steps) and steps.all(step => step is :roll(_))
  @stdout.add(if only_rolls { sheets([@rolls]) } else { corrected_sheet(earlier, @rolls) })
}

test "a drawn session gets the model's sheets, reasons and exit code" (
  balls: [Ball; 21],
  rolls_left: RollsLeft,
  lines: List<Line>,
) with scenarios {
  // Bowl most of a game first, since random edits alone would seldom name a roll that's there.
  var session = Session {}
  for pins in drawn.game_so_far(balls, rolls_left) {
    session.type_correction(:in_marks([:roll(:pins(pins))]))
  }

  for line in lines {
    match line {
      :blank => session.type_line("")
      :mistyped(typo) => {
        session.type_line(typo.line)
        session.refuse(typo.reason)
      }
      :by_roll(steps) => session.type_correction(:in_marks(drawn.marked_edits(steps)))
      :by_frame(first, rest) =>
        session.type_correction(:by_frame(drawn.frame_edits([first] + rest)))
    }
  }

  expect_session(session.input, session.stdout, session.stderr)
}

test "the help gives the commands and their rules" with scenarios {
  with_tool(() => {
    help = run_command("--help").stdout
    for words in [
      "change ROLL PINS",
      "change frame N PINS...",
      "insert frame N PINS...",
      "remove frame N",
      "X or x is a strike",
      "one word may hold several rolls",
      "-581 is four",
      "No other word may have a 0 in it",
      "A word like 7-2 is refused",
      "remove 1; remove 1 takes out the first two",
      "can't be mixed",
      "Changed frames",
    ] {
      expect help.contains(words)
    }
  })
}

test "a file's name is refused as an argument, with a pointer to the help" with scenarios {
  with_tool(() => {
    answer = run_command("game.txt")
    expect answer.exit_code == 2 and answer.stdout == ""
    expect answer.stderr.contains("--help")
  })
}
