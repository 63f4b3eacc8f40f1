// Corrections by roll, which may move later rolls into other frames.
import server/scenarios
import ../main { corrected_sheet, expect_session, sheets }

test "changing a roll to a strike regroups the later frames, and lists them" with scenarios {
  expect_session(
    input: """
      roll 7 2 4 4 3 3
      change 1 X

      """,
    stdout: """
      Frame  Rolls  Pins  Score  Total
          1  1-2    72        9      9
          2  3-4    44        8     17
          3  5-6    33        6     23
      Next is roll 7 (frame 4, ball 1), with 10 standing.

      Frame  Rolls  Pins    Score    Total
          1  1      X          16       16
          2  2-3    24          6       22
          3  4-5    43          7       29
          4  6      3     pending  pending
      Changed frames: 1, 2, 3, 4.
      Next is roll 7 (frame 4, ball 2), with 7 standing.


      """,
  )
}

test "joined commands number the rolls as the help's example says" with scenarios {
  expect_session(
    input: "roll 1 2 3 4\nremove 1; remove 1\n",
    stdout: sheets([[1, 2, 3, 4]]) + corrected_sheet([1, 2, 3, 4], [3, 4]),
  )
}

test "joined removes may empty the game, but each has to name a roll that's there" with scenarios {
  expect_session(
    input: """
      roll 12 34
      remove 1; remove 1
      remove 3
      remove 2; remove 1

      """,
    stdout: """
      Frame  Rolls  Pins  Score  Total
          1  1-2    12        3      3
          2  3-4    34        7     10
      Next is roll 5 (frame 3, ball 1), with 10 standing.

      Frame  Rolls  Pins  Score  Total
          1  1-2    34        7      7
      Changed frames: 1, 2.
      Next is roll 3 (frame 2, ball 1), with 10 standing.

      Frame  Rolls  Pins  Score  Total
      Changed frames: 1.
      Next is roll 1 (frame 1, ball 1), with 10 standing.


      """,
    stderr: """
      bowl: line 3 refused: there's no roll 3 in a game of 2 rolls

      """,
  )
}

test "a change that leaves an unearned third roll has to take it out too" with scenarios {
  expect_session(
    input: """
      roll XXXXXXXXX 7/5
      change 11 2
      change 11 2; remove 12
      change 11 /

      """,
    stdout: """
      Frame  Rolls  Pins  Score  Total
          1  1      X        30     30
          2  2      X        30     60
          3  3      X        30     90
          4  4      X        30    120
          5  5      X        30    150
          6  6      X        30    180
          7  7      X        30    210
          8  8      X        27    237
          9  9      X        20    257
         10  10-12  7/5      15    272
      The game is over.

      Frame  Rolls  Pins  Score  Total
          1  1      X        30     30
          2  2      X        30     60
          3  3      X        30     90
          4  4      X        30    120
          5  5      X        30    150
          6  6      X        30    180
          7  7      X        30    210
          8  8      X        27    237
          9  9      X        19    256
         10  10-11  72        9    265
      Changed frames: 10.
      The game is over.

      Frame  Rolls  Pins    Score    Total
          1  1      X          30       30
          2  2      X          30       60
          3  3      X          30       90
          4  4      X          30      120
          5  5      X          30      150
          6  6      X          30      180
          7  7      X          30      210
          8  8      X          27      237
          9  9      X          20      257
         10  10-11  7/    pending  pending
      Changed frames: 10.
      Next is roll 12 (frame 10, ball 3), with 10 standing.


      """,
    stderr: """
      bowl: line 2 refused: roll 12 would be a third roll in the tenth frame, which has no strike or spare

      """,
  )
}

test "a missing roll gives the reason, ahead of an earlier impossible one" with scenarios {
  expect_session(
    input: """
      roll 72
      roll 99; remove 5

      """,
    stdout: """
      Frame  Rolls  Pins  Score  Total
          1  1-2    72        9      9
      Next is roll 3 (frame 2, ball 1), with 10 standing.


      """,
    stderr: """
      bowl: line 2 refused: there's no roll 5 in a game of 4 rolls

      """,
  )
}
