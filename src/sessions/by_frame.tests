// Corrections by frame, which never move a roll into another frame.
import server/scenarios
import ../main { expect_session }

test "changing a frame leaves the later ones alone" with scenarios {
  expect_session(
    input: """
      roll 7 2 4 4 3 3
      change frame 1 X
      change frame 1 9 /
      change frame 1 9 1

      """,
    stdout: """
      Frame  Rolls  Pins  Score  Total
          1  1-2    72        9      9
          2  3-4    44        8     17
          3  5-6    33        6     23
      Next is roll 7 (frame 4, ball 1), with 10 standing.

      Frame  Rolls  Pins  Score  Total
          1  1      X        18     18
          2  2-3    44        8     26
          3  4-5    33        6     32
      Changed frames: 1.
      Next is roll 6 (frame 4, ball 1), with 10 standing.

      Frame  Rolls  Pins  Score  Total
          1  1-2    9/       14     14
          2  3-4    44        8     22
          3  5-6    33        6     28
      Changed frames: 1.
      Next is roll 7 (frame 4, ball 1), with 10 standing.

      Frame  Rolls  Pins  Score  Total
          1  1-2    9/       14     14
          2  3-4    44        8     22
          3  5-6    33        6     28
      Changed frames: none.
      Next is roll 7 (frame 4, ball 1), with 10 standing.


      """,
  )
}

test "a frame has to have begun, and only the last may be unfinished" with scenarios {
  expect_session(
    input: """
      roll X 8 1 7
      change frame 2 8
      change frame 1 X 3 4
      insert frame 4 X
      change frame 4 X
      insert frame 2 6 /
      remove frame 1

      """,
    stdout: """
      Frame  Rolls  Pins    Score    Total
          1  1      X          19       19
          2  2-3    81          9       28
          3  4      7     pending  pending
      Next is roll 5 (frame 3, ball 2), with 3 standing.

      Frame  Rolls  Pins    Score    Total
          1  1      X          20       20
          2  2-3    6/         18       38
          3  4-5    81          9       47
          4  6      7     pending  pending
      Changed frames: 2, 3, 4.
      Next is roll 7 (frame 4, ball 2), with 3 standing.

      Frame  Rolls  Pins    Score    Total
          1  1-2    6/         18       18
          2  3-4    81          9       27
          3  5      7     pending  pending
      Changed frames: 1, 2, 3, 4.
      Next is roll 6 (frame 3, ball 2), with 3 standing.


      """,
    stderr: """
      bowl: line 2 refused: frame 2 would be unfinished, but only the last frame may be
      bowl: line 3 refused: frame 1 would have too many rolls, since it's over before ball 2
      bowl: line 4 refused: frame 3 would be unfinished, but only the last frame may be
      bowl: line 5 refused: there's no frame 4 in a game of 3 frames

      """,
  )
}

test "a tenth with bonus rolls can't end up as the ninth" with scenarios {
  expect_session(
    input: """
      roll 9 - X X X X X X X X X - /
      remove frame 1
      remove frame 1; insert frame 3 9 -
      insert frame 1 X

      """,
    stdout: """
      Frame  Rolls  Pins  Score  Total
          1  1-2    9-        9      9
          2  3      X        30     39
          3  4      X        30     69
          4  5      X        30     99
          5  6      X        30    129
          6  7      X        30    159
          7  8      X        30    189
          8  9      X        30    219
          9  10     X        20    239
         10  11-13  X-/      20    259
      The game is over.

      Frame  Rolls  Pins  Score  Total
          1  1      X        29     29
          2  2      X        19     48
          3  3-4    9-        9     57
          4  5      X        30     87
          5  6      X        30    117
          6  7      X        30    147
          7  8      X        30    177
          8  9      X        30    207
          9  10     X        20    227
         10  11-13  X-/      20    247
      Changed frames: 1, 3.
      The game is over.


      """,
    stderr: """
      bowl: line 2 refused: frame 9 would have too many rolls, since it's over before ball 2
      bowl: line 4 refused: frame 10 would be unfinished, but only the last frame may be

      """,
  )
}

test "a ninth of X may become the tenth, and then waits for two more rolls" with scenarios {
  expect_session(
    input: """
      roll X X X X X X X X X
      insert frame 1 7 2
      change frame 10 7 / /
      change frame 10 7 / X

      """,
    stdout: """
      Frame  Rolls  Pins    Score    Total
          1  1      X          30       30
          2  2      X          30       60
          3  3      X          30       90
          4  4      X          30      120
          5  5      X          30      150
          6  6      X          30      180
          7  7      X          30      210
          8  8      X     pending  pending
          9  9      X     pending  pending
      Next is roll 10 (frame 10, ball 1), with 10 standing.

      Frame  Rolls  Pins    Score    Total
          1  1-2    72          9        9
          2  3      X          30       39
          3  4      X          30       69
          4  5      X          30       99
          5  6      X          30      129
          6  7      X          30      159
          7  8      X          30      189
          8  9      X          30      219
          9  10     X     pending  pending
         10  11     X     pending  pending
      Changed frames: 1, 10.
      Next is roll 12 (frame 10, ball 2), with 10 standing.

      Frame  Rolls  Pins  Score  Total
          1  1-2    72        9      9
          2  3      X        30     39
          3  4      X        30     69
          4  5      X        30     99
          5  6      X        30    129
          6  7      X        30    159
          7  8      X        30    189
          8  9      X        27    216
          9  10     X        20    236
         10  11-13  7/X      20    256
      Changed frames: 10.
      The game is over.


      """,
    stderr: """
      bowl: line 3 refused: frame 10 (ball 3) can't be /, which is only for the second ball at a rack

      """,
  )
}

test "an eleventh frame is refused, unless the same line removes one" with scenarios {
  expect_session(
    input: """
      roll 44 44 44 44 44 44 44 44 44 44
      insert frame 1 72
      insert frame 1 72; remove frame 11

      """,
    stdout: """
      Frame  Rolls  Pins  Score  Total
          1  1-2    44        8      8
          2  3-4    44        8     16
          3  5-6    44        8     24
          4  7-8    44        8     32
          5  9-10   44        8     40
          6  11-12  44        8     48
          7  13-14  44        8     56
          8  15-16  44        8     64
          9  17-18  44        8     72
         10  19-20  44        8     80
      The game is over.

      Frame  Rolls  Pins  Score  Total
          1  1-2    72        9      9
          2  3-4    44        8     17
          3  5-6    44        8     25
          4  7-8    44        8     33
          5  9-10   44        8     41
          6  11-12  44        8     49
          7  13-14  44        8     57
          8  15-16  44        8     65
          9  17-18  44        8     73
         10  19-20  44        8     81
      Changed frames: 1.
      The game is over.


      """,
    stderr: """
      bowl: line 2 refused: frame 11 would be one too many, since a game has ten

      """,
  )
}

test "frame commands can't be mixed with the others" with scenarios {
  expect_session(
    input: """
      roll 7 2
      change frame 1 X; roll 5
      remove frame 1

      """,
    stdout: """
      Frame  Rolls  Pins  Score  Total
          1  1-2    72        9      9
      Next is roll 3 (frame 2, ball 1), with 10 standing.

      Frame  Rolls  Pins  Score  Total
      Changed frames: 1.
      Next is roll 1 (frame 1, ball 1), with 10 standing.


      """,
    stderr: """
      bowl: line 2 refused: commands by frame and by roll can't be mixed in one line

      """,
  )
}
