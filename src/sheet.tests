import ./drawn { Ball }
import ./model

test "a frame that's waiting shows as pending, and so does its total" {
  expect render(Game.of([10, 7, 3, 10, 4])) == """
    Frame  Rolls  Pins    Score    Total
        1  1      X          20       20
        2  2-3    7/         20       40
        3  4      X     pending  pending
        4  5      4     pending  pending
    Next is roll 6 (frame 4, ball 2), with 6 standing.

    """
}

test "a finished game shows all ten frames" {
  expect render(Game.of([10, 7, 3, 9, 0, 10, 0, 8, 8, 2, 0, 6, 10, 10, 10, 8, 1])) == """
    Frame  Rolls  Pins  Score  Total
        1  1      X        20     20
        2  2-3    7/       19     39
        3  4-5    9-        9     48
        4  6      X        18     66
        5  7-8    -8        8     74
        6  9-10   8/       10     84
        7  11-12  -6        6     90
        8  13     X        30    120
        9  14     X        28    148
       10  15-17  X81      19    167
    The game is over.

    """
}

test "a game with no rolls has only the headings" {
  expect render(Game.new()) == """
    Frame  Rolls  Pins  Score  Total
    Next is roll 1 (frame 1, ball 1), with 10 standing.

    """
}

fn expect_model_sheet_after_each(rolls: [Int]) {
  for count in 0..=rolls.size {
    expect render(Game.of(rolls[..count])) == model.sheet_for(rolls[..count])
  }
}

test "a drawn game prints the model's sheet after every roll" (balls: [Ball; 21]) {
  expect_model_sheet_after_each(drawn.whole_game(balls))
}

test "so do the lowest, highest and longest games" {
  expect_model_sheet_after_each(each(List.filled(20, 0), List.filled(12, 10), List.filled(21, 5)))
  expect_model_sheet_after_each(List.filled(18, 0) + [10, 10, 10])
}
