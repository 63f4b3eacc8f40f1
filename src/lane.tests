// Nine frames of gutter balls, and then these rolls.
fn in_tenth(rolls: [Int]) -> List<Int> { List.filled(18, 0) + rolls }

fn reason(rolls: [Int]) -> Text {
  _ = turn_after(rolls) catch e { return "{e}" }
  "possible"
}

test "a frame has two rolls, unless the first is a strike" {
  expect turn_after([]) == Turn { roll: 1, frame: 1, ball: 1, standing: 10 }
  expect turn_after([3]) == Turn { roll: 2, frame: 1, ball: 2, standing: 7 }
  expect turn_after([3, 4]) == Turn { roll: 3, frame: 2, ball: 1, standing: 10 }
  expect turn_after([0, 10]) == Turn { roll: 3, frame: 2, ball: 1, standing: 10 }
  expect turn_after([10]) == Turn { roll: 2, frame: 2, ball: 1, standing: 10 }
}

test "the tenth frame's pins are reset whenever all are down" {
  expect turn_after(in_tenth([10])) == Turn { roll: 20, frame: 10, ball: 2, standing: 10 }
  expect turn_after(in_tenth([10, 10])) == Turn { roll: 21, frame: 10, ball: 3, standing: 10 }
  expect turn_after(in_tenth([10, 4])) == Turn { roll: 21, frame: 10, ball: 3, standing: 6 }
  expect turn_after(in_tenth([6, 4])) == Turn { roll: 21, frame: 10, ball: 3, standing: 10 }
  expect turn_after(in_tenth([0, 10])) == Turn { roll: 21, frame: 10, ball: 3, standing: 10 }
}

test "the game ends after two rolls in the tenth, or three with a strike or a spare" {
  expect turn_after(in_tenth([5, 4])) is none
  expect turn_after(in_tenth([6, 4, 10])) is none
  expect turn_after(in_tenth([10, 0, 10])) is none
  expect turn_after(List.filled(12, 10)) is none
}

test "the reason names the first roll that can't have happened" {
  expect reason([-1]) == "roll 1 (frame 1, ball 1) can't knock down -1 pins"
  expect reason([11]) == "roll 1 (frame 1, ball 1) would knock down 11 pins with only 10 standing"
  expect reason([10, 7, 4, 11])
    == "roll 3 (frame 2, ball 2) would knock down 4 pins with only 3 standing"
  expect reason(in_tenth([10, 6, 5]))
    == "roll 21 (frame 10, ball 3) would knock down 5 pins with only 4 standing"
  expect reason(in_tenth([5, 4, 0]))
    == "roll 21 would be a third roll in the tenth frame, which has no strike or spare"
  expect reason(List.filled(13, 10)) == "roll 13 would be a fourth roll in the tenth frame"
}

test "the largest and smallest numbers are refused" {
  expect turn_after([5, Int.max_value()]) fails :too_many_pins(_, _)
  expect turn_after([5, Int.min_value()]) fails :negative_pins(_, _)
}
