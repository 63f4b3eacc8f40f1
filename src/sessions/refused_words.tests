// A word in PINS... is refused if it could be read in two ways, like 05 and 7-2, or in none.
import server/scenarios
import ../main { expect_session, outcome }

test "only the words 0 and 10 may have a 0 in them" with scenarios {
  expect_session(
    input: """
      roll 05 36
      roll 00
      roll -0
      roll +10
      roll -5 36 0 0 10

      """,
    stdout: """
      Frame  Rolls  Pins    Score    Total
          1  1-2    -5          5        5
          2  3-4    36          9       14
          3  5-6    --          0       14
          4  7      X     pending  pending
      Next is roll 8 (frame 5, ball 1), with 10 standing.


      """,
    stderr: """
      bowl: line 1 refused: only the words 0 and 10 may have a 0 in them: write a miss as -
      bowl: line 2 refused: only the words 0 and 10 may have a 0 in them: write a miss as -
      bowl: line 3 refused: only the words 0 and 10 may have a 0 in them: write a miss as -
      bowl: line 4 refused: only the words 0 and 10 may have a 0 in them: write a miss as -

      """,
  )
}

test "a word with a stray 0 is refused for that, and 7/q with the command's usage" with scenarios {
  expect_session(
    input: """
      roll X0
      roll X10
      roll 7/q
      roll 70
      roll 7-

      """,
    stdout: """
      Frame  Rolls  Pins  Score  Total
          1  1-2    7-        7      7
      Next is roll 3 (frame 2, ball 1), with 10 standing.


      """,
    stderr: """
      bowl: line 1 refused: only the words 0 and 10 may have a 0 in them: write a miss as -
      bowl: line 2 refused: only the words 0 and 10 may have a 0 in them: write a miss as -
      bowl: line 3 refused: expected: roll PINS...
      bowl: line 4 refused: only the words 0 and 10 may have a 0 in them: write a miss as -

      """,
  )
}

test "a 0 for a miss is refused wherever a word may hold several rolls, and only there"
    with scenarios {
  expect_session(
    input: """
      roll 72
      change frame 1 05
      insert frame 2 00
      roll 05; remove 3
      change 01 07; insert 3 00

      """,
    stdout: """
      Frame  Rolls  Pins  Score  Total
          1  1-2    72        9      9
      Next is roll 3 (frame 2, ball 1), with 10 standing.

      Frame  Rolls  Pins    Score    Total
          1  1-2    72          9        9
          2  3      -     pending  pending
      Changed frames: 2.
      Next is roll 4 (frame 2, ball 2), with 10 standing.


      """,
    stderr: """
      bowl: line 2 refused: only the words 0 and 10 may have a 0 in them: write a miss as -
      bowl: line 3 refused: only the words 0 and 10 may have a 0 in them: write a miss as -
      bowl: line 4 refused: only the words 0 and 10 may have a 0 in them: write a miss as -

      """,
  )
}

// The tests below are the owner's examples of pins that could be read in two ways.
test "a dash between two balls is refused" with scenarios {
  expect_session(
    input: """
      roll 7-2 8-1
      roll 5-3
      roll 72 81

      """,
    stdout: """
      Frame  Rolls  Pins  Score  Total
          1  1-2    72        9      9
          2  3-4    81        9     18
      Next is roll 5 (frame 3, ball 1), with 10 standing.


      """,
    stderr: """
      bowl: line 1 refused: a word like 7-2 is unclear: write 72, or 7- 2 if the - is a miss
      bowl: line 2 refused: a word like 7-2 is unclear: write 72, or 7- 2 if the - is a miss

      """,
  )
}

test "a dash is a miss in any word of marks that isn't like 7-2" with scenarios {
  expect_session(
    input: """
      roll 7-2/ 9-81 7- 2
      roll 3 XXX X-2

      """,
    stdout: """
      Frame  Rolls  Pins    Score    Total
          1  1-2    7-          7        7
          2  3-4    2/         19       26
          3  5-6    9-          9       35
          4  7-8    81          9       44
          5  9-10   7-          7       51
          6  11     2     pending  pending
      Next is roll 12 (frame 6, ball 2), with 8 standing.

      Frame  Rolls  Pins  Score  Total
          1  1-2    7-        7      7
          2  3-4    2/       19     26
          3  5-6    9-        9     35
          4  7-8    81        9     44
          5  9-10   7-        7     51
          6  11-12  23        5     56
          7  13     X        30     86
          8  14     X        30    116
          9  15     X        20    136
         10  16-18  X-2      12    148
      The game is over.


      """,
  )
}

test "7-- and --5 aren't refused, and are three rolls each" with scenarios {
  expect_session(
    input: """
      roll 7-- 8 --5

      """,
    stdout: """
      Frame  Rolls  Pins    Score    Total
          1  1-2    7-          7        7
          2  3-4    -8          8       15
          3  5-6    --          0       15
          4  7      5     pending  pending
      Next is roll 8 (frame 4, ball 2), with 5 standing.


      """,
  )
}

// However a frame is written, the game gets just its two balls, or else stays as it was.
fn expect_frame_or_refusal(written: Str, balls: [Int]) {
  for command in ["roll", "insert frame 2", "insert frame 2 X; change frame 2"] {
    (_, rolls) = outcome([10], "{command} {written}")
    if rolls != [10] { expect rolls[1..] == balls }
  }
}

test "a frame that's written as two numbers is those two balls, whatever is between them" {
  separators = List
    .filled_by(128, code => Char(u8(code)))
    .filter(character => character is not '0'..='9' | 'X' | 'x' | '/')  // These can only be rolls.
    .map(character => "{character}")

  for first in 0..=9 {
    for second in 0..=10 - first {
      for between in separators + [""] {
        written = "{first}{between}{second}"
        expect_frame_or_refusal(written, if written == "10" { [10] } else { [first, second] })
      }
    }
  }
}

test "a frame command refuses a word like 7-2, ahead of a later unreadable word" with scenarios {
  expect_session(
    input: """
      roll 72
      change frame 1 7-2 05

      """,
    stdout: """
      Frame  Rolls  Pins  Score  Total
          1  1-2    72        9      9
      Next is roll 3 (frame 2, ball 1), with 10 standing.


      """,
    stderr: """
      bowl: line 2 refused: a word like 7-2 is unclear: write 72, or 7- 2 if the - is a miss

      """,
  )
}

test "an earlier unreadable word gives the reason" with scenarios {
  expect_session(
    input: """
      roll 72
      roll 7/q 05

      """,
    stdout: """
      Frame  Rolls  Pins  Score  Total
          1  1-2    72        9      9
      Next is roll 3 (frame 2, ball 1), with 10 standing.


      """,
    stderr: """
      bowl: line 2 refused: expected: roll PINS...

      """,
  )
}
