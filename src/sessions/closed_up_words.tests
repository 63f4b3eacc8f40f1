// In PINS..., and nowhere else, one word may hold several rolls.
import server/scenarios
import ../main { Typo, expect_session, outcome }

// The tests below are the owner's examples of closed-up marks.
test "closed-up marks are shown as they're typed" with scenarios {
  expect_session(
    input: """
      roll X 7/ 81 9- -- -/ x

      """,
    stdout: """
      Frame  Rolls  Pins    Score    Total
          1  1      X          20       20
          2  2-3    7/         18       38
          3  4-5    81          9       47
          4  6-7    9-          9       56
          5  8-9    --          0       56
          6  10-11  -/         20       76
          7  12     X     pending  pending
      Next is roll 13 (frame 8, ball 1), with 10 standing.


      """,
  )
}

test "words needn't follow the frames, but 07 is unreadable" with scenarios {
  expect_session(
    input: """
      roll X7/81
      roll 11
      roll 10 07 +2

      """,
    stdout: """
      Frame  Rolls  Pins  Score  Total
          1  1      X        20     20
          2  2-3    7/       18     38
          3  4-5    81        9     47
      Next is roll 6 (frame 4, ball 1), with 10 standing.

      Frame  Rolls  Pins  Score  Total
          1  1      X        20     20
          2  2-3    7/       18     38
          3  4-5    81        9     47
          4  6-7    11        2     49
      Next is roll 8 (frame 5, ball 1), with 10 standing.


      """,
    stderr: """
      bowl: line 3 refused: only the words 0 and 10 may have a 0 in them: write a miss as -

      """,
  )
}

test "the tenth frame can be one word" with scenarios {
  expect_session(
    input: """
      roll XXXXXXXXX X7/
      change frame 10 9/X
      change frame 10 X-/
      change frame 10 X81

      """,
    stdout: """
      Frame  Rolls  Pins  Score  Total
          1  1      X        30     30
          2  2      X        30     60
          3  3      X        30     90
          4  4      X        30    120
          5  5      X        30    150
          6  6      X        30    180
          7  7      X        30    210
          8  8      X        30    240
          9  9      X        27    267
         10  10-12  X7/      20    287
      The game is over.

      Frame  Rolls  Pins  Score  Total
          1  1      X        30     30
          2  2      X        30     60
          3  3      X        30     90
          4  4      X        30    120
          5  5      X        30    150
          6  6      X        30    180
          7  7      X        30    210
          8  8      X        29    239
          9  9      X        20    259
         10  10-12  9/X      20    279
      Changed frames: 10.
      The game is over.

      Frame  Rolls  Pins  Score  Total
          1  1      X        30     30
          2  2      X        30     60
          3  3      X        30     90
          4  4      X        30    120
          5  5      X        30    150
          6  6      X        30    180
          7  7      X        30    210
          8  8      X        30    240
          9  9      X        20    260
         10  10-12  X-/      20    280
      Changed frames: 10.
      The game is over.

      Frame  Rolls  Pins  Score  Total
          1  1      X        30     30
          2  2      X        30     60
          3  3      X        30     90
          4  4      X        30    120
          5  5      X        30    150
          6  6      X        30    180
          7  7      X        30    210
          8  8      X        30    240
          9  9      X        28    268
         10  10-12  X81      19    287
      Changed frames: 10.
      The game is over.


      """,
  )
}

test "marks that begin with a miss may be a whole game" with scenarios {
  expect_session(
    input: """
      roll -1111111111111111111

      """,
    stdout: """
      Frame  Rolls  Pins  Score  Total
          1  1-2    -1        1      1
          2  3-4    11        2      3
          3  5-6    11        2      5
          4  7-8    11        2      7
          5  9-10   11        2      9
          6  11-12  11        2     11
          7  13-14  11        2     13
          8  15-16  11        2     15
          9  17-18  11        2     17
         10  19-20  11        2     19
      The game is over.


      """,
  )
}

test "frame commands take closed-up marks" with scenarios {
  expect_session(
    input: """
      roll 72 44
      insert frame 2 6/; change frame 1 9-
      change frame 1 X7/

      """,
    stdout: """
      Frame  Rolls  Pins  Score  Total
          1  1-2    72        9      9
          2  3-4    44        8     17
      Next is roll 5 (frame 3, ball 1), with 10 standing.

      Frame  Rolls  Pins  Score  Total
          1  1-2    9-        9      9
          2  3-4    6/       14     23
          3  5-6    44        8     31
      Changed frames: 1, 2, 3.
      Next is roll 7 (frame 4, ball 1), with 10 standing.


      """,
    stderr: """
      bowl: line 3 refused: frame 1 would have too many rolls, since it's over before ball 2

      """,
  )
}

test "a closed-up word is refused by its first impossible roll" with scenarios {
  expect_session(
    input: """
      roll 72
      roll 9-85
      roll 9-8/

      """,
    stdout: """
      Frame  Rolls  Pins  Score  Total
          1  1-2    72        9      9
      Next is roll 3 (frame 2, ball 1), with 10 standing.

      Frame  Rolls  Pins    Score    Total
          1  1-2    72          9        9
          2  3-4    9-          9       18
          3  5-6    8/    pending  pending
      Next is roll 7 (frame 4, ball 1), with 10 standing.


      """,
    stderr: """
      bowl: line 2 refused: roll 6 (frame 3, ball 2) would knock down 5 pins with only 2 standing

      """,
  )
}

test "a word of up to three rolls is answered as they are with spaces, unless it's like 7-2" {
  rolls = each(List<Int>(), [7], List.filled(9, 10) + [3])
  command = each("roll", "insert frame 1", "change frame 10")
  characters = ["X", "x", "/", "-", "1", "5", "9"]
  for first in characters {
    for second in characters {
      for third in characters.map(character => copy character) + [""] {
        word = "{first}{second}{third}"
        spaced = outcome(rolls, "{command} {first} {second} {third}")
        is_unclear = second == "-" and first.to_int() is not none and third.to_int() is not none
        expect outcome(rolls, "{command} {word}")
          == if is_unclear { (Text(Typo.unclear_dash.reason), rolls) } else { spaced }
      }
    }
  }
}

test "a change by roll takes just one roll" with scenarios {
  expect_session(
    input: """
      roll 12 34 54 32 1- 23
      change 11 7/
      change 11 11
      change 11 7

      """,
    stdout: """
      Frame  Rolls  Pins  Score  Total
          1  1-2    12        3      3
          2  3-4    34        7     10
          3  5-6    54        9     19
          4  7-8    32        5     24
          5  9-10   1-        1     25
          6  11-12  23        5     30
      Next is roll 13 (frame 7, ball 1), with 10 standing.

      Frame  Rolls  Pins    Score    Total
          1  1-2    12          3        3
          2  3-4    34          7       10
          3  5-6    54          9       19
          4  7-8    32          5       24
          5  9-10   1-          1       25
          6  11-12  7/    pending  pending
      Changed frames: 6.
      Next is roll 13 (frame 7, ball 1), with 10 standing.


      """,
    stderr: """
      bowl: line 2 refused: expected: change ROLL PINS
      bowl: line 3 refused: roll 11 (frame 6, ball 1) would knock down 11 pins with only 10 standing

      """,
  )
}

test "marks may begin with a miss, but in a change by roll that's a minus sign" with scenarios {
  expect_session(
    input: """
      roll -581
      change 1 -5
      change frame 2 -9

      """,
    stdout: """
      Frame  Rolls  Pins  Score  Total
          1  1-2    -5        5      5
          2  3-4    81        9     14
      Next is roll 5 (frame 3, ball 1), with 10 standing.

      Frame  Rolls  Pins  Score  Total
          1  1-2    -5        5      5
          2  3-4    -9        9     14
      Changed frames: 2.
      Next is roll 5 (frame 3, ball 1), with 10 standing.


      """,
    stderr: """
      bowl: line 2 refused: roll 1 (frame 1, ball 1) can't knock down -5 pins

      """,
  )
}
