// Where X, / and - may be typed, and how the sheet shows them.
import server/scenarios
import ../../bowling { Game }
import ../drawn { Ball }
import ../main { expect_session, outcome }
import ../sheet

test "marks and numbers are both shown as marks" with scenarios {
  expect_session(
    input: """
      roll X 7 / 9 - 0 10 x

      """,
    stdout: """
      Frame  Rolls  Pins    Score    Total
          1  1      X          20       20
          2  2-3    7/         19       39
          3  4-5    9-          9       48
          4  6-7    -/         20       68
          5  8      X     pending  pending
      Next is roll 9 (frame 6, ball 1), with 10 standing.


      """,
  )
}

test "a mark is judged where it lands, and is then just its pins" with scenarios {
  expect_session(
    input: """
      roll 7 /
      change 1 6
      roll - X
      change 1 X; insert 2 8; change 3 /

      """,
    stdout: """
      Frame  Rolls  Pins    Score    Total
          1  1-2    7/    pending  pending
      Next is roll 3 (frame 2, ball 1), with 10 standing.

      Frame  Rolls  Pins  Score  Total
          1  1-2    63        9      9
      Changed frames: 1.
      Next is roll 3 (frame 2, ball 1), with 10 standing.

      Frame  Rolls  Pins    Score    Total
          1  1      X          20       20
          2  2-3    8/    pending  pending
      Changed frames: 1, 2.
      Next is roll 4 (frame 3, ball 1), with 10 standing.


      """,
    stderr: """
      bowl: line 3 refused: roll 4 (frame 2, ball 2) can't be X, which is only for the first ball at a fresh rack

      """,
  )
}

test "a mark is judged in the game that the whole line leaves" with scenarios {
  expect_session(
    input: """
      roll 7 /; change 1 6
      insert 3 4
      roll X; remove 4

      """,
    stdout: """
      Frame  Rolls  Pins    Score    Total
          1  1-2    6/    pending  pending
      Changed frames: 1.
      Next is roll 3 (frame 2, ball 1), with 10 standing.

      Frame  Rolls  Pins    Score    Total
          1  1-2    6/         14       14
          2  3      4     pending  pending
      Changed frames: 2.
      Next is roll 4 (frame 2, ball 2), with 6 standing.

      Frame  Rolls  Pins    Score    Total
          1  1-2    6/         14       14
          2  3      4     pending  pending
      Changed frames: none.
      Next is roll 4 (frame 2, ball 2), with 6 standing.


      """,
  )
}

fn expect_sheet_to_read_back(rolls: [Int]) {
  rows = sheet.render(Game.of(rolls)).lines()
  marks = rows[1..rows.size - 1].map(row => row.words().list()[2])

  (_, entered) = outcome([], "roll {marks.join(" ")}")
  expect entered == rolls
}

test "typing the sheet's marks into a new game gives the same game" (balls: [Ball; 21]) {
  rolls = drawn.whole_game(balls)
  for count in 1..=rolls.size { expect_sheet_to_read_back(rolls[..count]) }
}

test "any frame that begins with a miss can be typed back from the sheet" {
  expect_sheet_to_read_back(List.filled(each(0, 9), 10) + [0, each(0..11)])
}
