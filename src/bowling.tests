// The running total of each frame that has begun, with "?" for one that's pending.
fn totals(game: Game) -> Text {
  game.frames()
    .map(frame => match frame.score {
      :pending => "?"
      :settled(_, total) => "{total}"
    })
    .join(" ")
}

fn totals_of(rolls: [Int]) -> Text { totals(Game.of(rolls)) }

test "well-known games have their well-known scores" {
  expect totals_of(List.filled(20, 0)) == "0 0 0 0 0 0 0 0 0 0"
  expect totals_of(List.filled(21, 5)) == "15 30 45 60 75 90 105 120 135 150"
  expect totals_of(List.filled(12, 10)) == "30 60 90 120 150 180 210 240 270 300"
  expect totals_of([10, 7, 3, 9, 0, 10, 0, 8, 8, 2, 0, 6, 10, 10, 10, 8, 1])
    == "20 39 48 66 74 84 90 120 148 167"
}

test "a frame is pending until the rolls that it counts are in" {
  expect totals(Game.new()) == ""
  expect totals_of([3]) == "?"
  expect totals_of([3, 4]) == "7"
  expect totals_of([3, 7]) == "?"
  expect totals_of([3, 7, 0]) == "10 ?"
  expect totals_of([10, 0]) == "? ?"
  expect totals_of([10, 0, 0]) == "10 10"
  expect totals_of([10, 10, 4]) == "24 ? ?"
}

test "ten pins on the second ball are a spare" { expect totals_of([0, 10, 3, 4]) == "13 20" }

test "the tenth frame holds its own bonus rolls" {
  eight_strikes = List.filled(8, 10)
  expect totals_of(eight_strikes + [10, 10]).ends_with("240 ? ?")
  expect totals_of(eight_strikes + [10, 10, 7]).ends_with("240 267 ?")
  expect Game.of(eight_strikes + [10, 10, 7, 2]).frames()[9]
    == Frame { first_roll: 10, rolls: [10, 7, 2], score: :settled(19, 286) }
}

test "a game knows which roll is due" {
  expect Game.of([10, 6]).next_turn() == Turn { roll: 3, frame: 2, ball: 2, standing: 4 }
  expect Game.of(List.filled(12, 10)).next_turn() is none
}

test "there's no game with impossible rolls" { expect Game.of([6, 5]) fails :too_many_pins(_, 5) }
