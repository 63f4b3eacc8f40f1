// Corrections by roll, which may move later rolls into other frames.
import server/scenarios
import ../main { corrected_sheet, expect_session, sheets }

test "changing a roll to a strike regroups the later frames, and lists them" with scenarios {
  expect_session(
    input: """
      roll 7 2 4 4 3 3
      change 1 X

      """,
    stdout: """
      Frame  Rolls  Pins  Score  Total
          1  1-2    72        9      9
          2  3-4    44        8     17
          3  5-6    33        6     23
      Next is roll 7 (frame 4, ball 1), with 10 standing.

      Frame  Rolls  Pins    Score    Total
          1  1      X          16       16
          2  2-3    24          6       22
          3  4-5    43          7       29
          4  6      3     pending  pending
      Changed frames: 1, 2, 3, 4.
      Next is roll 7 (frame 4, ball 2), with 7 standing.


      """,
  )
}

test "joined commands number the rolls as the help's example says" with scenarios {
  expect_session(
    input: "roll 1 2 3 4\nremove 1; remove 1\n",
    stdout: sheets([[1, 2, 3, 4]]) + corrected_sheet([1, 2, 3, 4], [3, 4]),
  )
}
