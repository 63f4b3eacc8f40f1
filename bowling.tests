// The running total of each frame that has begun, with "?" for one that's pending.
fn totals(game: Game) -> Text {
  game.frames()
    .map(frame => match frame.score {
      :pending => "?"
      :settled(_, total) => "{total}"
    })
    .join(" ")
}

fn totals_of(rolls: [Int]) -> Text { totals(Game.of(rolls)) }

test "well-known games have their well-known scores" {
  expect totals_of(List.filled(20, 0)) == "0 0 0 0 0 0 0 0 0 0"
  expect totals_of(List.filled(21, 5)) == "15 30 45 60 75 90 105 120 135 150"
  expect totals_of(List.filled(12, 10)) == "30 60 90 120 150 180 210 240 270 300"
  expect totals_of([10, 7, 3, 9, 0, 10, 0, 8, 8, 2, 0, 6, 10, 10, 10, 8, 1])
    == "20 39 48 66 74 84 90 120 148 167"
}

test "a frame is pending until the rolls that it counts are in" {
  expect totals(Game.new()) == ""
  expect totals_of([3]) == "?"
  expect totals_of([3, 4]) == "7"
  expect totals_of([3, 7]) == "?"
  expect totals_of([3, 7, 0]) == "10 ?"
  expect totals_of([10, 0]) == "? ?"
  expect totals_of([10, 0, 0]) == "10 10"
  expect totals_of([10, 10, 4]) == "24 ? ?"
}

test "ten pins on the second ball are a spare" { expect totals_of([0, 10, 3, 4]) == "13 20" }

test "the tenth frame holds its own bonus rolls" {
  eight_strikes = List.filled(8, 10)
  expect totals_of(eight_strikes + [10, 10]).ends_with("240 ? ?")
  expect totals_of(eight_strikes + [10, 10, 7]).ends_with("240 267 ?")
  expect Game.of(eight_strikes + [10, 10, 7, 2]).frames()[9]
    == Frame { first_roll: 10, rolls: [10, 7, 2], score: :settled(19, 286) }
}

test "a game knows which roll is due" {
  expect Game.of([10, 6]).next_turn() == Turn { roll: 3, frame: 2, ball: 2, standing: 4 }
  expect Game.of(List.filled(12, 10)).next_turn() is none
}

test "there's no game with impossible rolls" { expect Game.of([6, 5]) fails :too_many_pins(_, 5) }

// Makes an edit that has to be refused and to change nothing, and returns the reason.
fn refusal(rolls: [Int], step: Edit) -> Text {
  var game = Game.of(rolls)
  game.apply(step) catch e {
    expect game.rolls == rolls
    return "{e}"
  }

  "accepted"
}

test "rolls are entered one at a time" {
  var game = Game.new()
  for pins in [10, 7, 3, 4] { game.apply(:roll(pins)) }
  expect totals(game) == "20 34 ?"
}

test "changing a roll rescores the frames before and after it" {
  var game = Game.of([10, 7, 2, 4, 4])
  expect totals(game) == "19 28 36"
  game.apply(:change(3, 3))
  expect totals(game) == "20 34 42"
}

test "later rolls move between frames" {
  var game = Game.of([10, 2, 3, 4, 5])
  game.apply(:change(1, 1))
  expect game.frames().map(frame => frame.rolls) == [[1, 2], [3, 4], [5]]
  game.apply(:insert(3, 10))
  expect totals(game) == "3 20 27 ?"
  expect game.apply(:remove(1)) fails :impossible(:too_many_pins(_, 10))
  game.apply(:remove(4))
  expect totals(game) == "3 22 31"
}

test "a correction can reopen a finished game" {
  var game = Game.of(List.filled(19, 0) + [9])
  game.apply(:change(20, 10))
  expect totals(game).ends_with("0 ?")
  expect game.next_turn() == Turn { roll: 21, frame: 10, ball: 3, standing: 10 }
}

test "an edit that leaves an unearned third roll is refused" {
  reason = "roll 21 would be a third roll in the tenth frame, which has no strike or spare"
  expect refusal(List.filled(21, 5), :change(20, 4)) == reason
  expect refusal(List.filled(20, 4), :insert(1, 4)) == reason
  expect refusal(List.filled(20, 4), :roll(4)) == reason
}

test "an edit has to name a roll that's there" {
  expect refusal([], :remove(1)) == "there's no roll 1 in a game of 0 rolls"
  expect refusal([3], :change(2, 1)) == "there's no roll 2 in a game of 1 roll"
  expect refusal([3], :insert(3, 1)) == "there's no roll 3 in a game of 1 roll"
  expect refusal([3], :insert(2, 1)) == "accepted"

  roll = each(Int.min_value(), -1, 0, Int.max_value())
  expect refusal([3, 4], each(Edit.change(roll, 1), :insert(roll, 1), :remove(roll)))
    == "there's no roll {roll} in a game of 2 rolls"
}

test "two edits that are each impossible can be made together" {
  // The first frame was really 7 and 3.
  rolls: List<Int> = [10] + List.filled(18, 4)
  expect Game.of(rolls).next_turn() is none
  expect refusal(rolls, :change(1, 7)).contains("only 3 standing")
  expect refusal(rolls, :insert(2, 3)).contains("third roll")

  var game = Game.of(rolls)
  game.apply_all([:change(1, 7), :insert(2, 3)])
  expect totals(game) == "14 22 30 38 46 54 62 70 78 86"
}

test "if one of several edits is refused, none is made" {
  var game = Game.of([3, 4])
  expect game.apply_all([:remove(1), :change(2, 0)]) fails :no_such_roll(NoSuchRoll {
    roll: 2,
    count: 1,
  })

  expect game.apply_all([:roll(6), :roll(5)]) fails :impossible(:too_many_pins(_, 5))
  expect game.rolls == [3, 4]
}

test "partway through a correction, there may be more rolls than any game has" {
  var game = Game.new()
  padding = List.filled(30, Edit.insert(1, 0))
  game.apply_all([Edit.roll(3), :roll(4)] + padding + List.filled(30, Edit.remove(1)))
  expect game.rolls == [3, 4]

  expect game.apply_all(padding + [Edit.remove(33)]) fails :no_such_roll(NoSuchRoll {
    roll: 33,
    count: 32,
  })

  expect game.apply_all(List.filled(30, Edit.insert(1, 5))) fails :impossible(:fourth_roll(22))
}

// Enters marks after nine strikes, and returns the tenth frame's pins or the reason for refusing.
fn tenth_from(marks: [Mark]) -> Text {
  var game = Game.of(List.filled(9, 10))
  game.apply_marked(marks.map(mark => MarkedEdit.roll(mark))) catch e { return "{e}" }
  "{game.rolls[9..]}"
}

test "a mark is judged by its rack, which the tenth frame resets whenever all are down" {
  expect tenth_from([:strike, :strike, :strike]) == "[10, 10, 10]"
  expect tenth_from([:strike, :pins(0), :spare]) == "[10, 0, 10]"
  expect tenth_from([:pins(7), :spare, :strike]) == "[7, 3, 10]"
  expect tenth_from([:pins(0), :strike])
    == "roll 11 (frame 10, ball 2) can't be X, which is only for the first ball at a fresh rack"
  expect tenth_from([:pins(7), :spare, :spare])
    == "roll 12 (frame 10, ball 3) can't be /, which is only for the second ball at a rack"
  expect tenth_from([:pins(7), :pins(2), each(Mark.strike, :spare)])
    == "roll 12 would be a third roll in the tenth frame, which has no strike or spare"
}

test "a mark is judged in the game that all the edits leave, and is then just its pins" {
  var game = Game.new()
  game.apply_marked([:roll(:spare), :insert(1, :pins(8)), :change(1, :pins(7))])
  expect game.rolls == [7, 3]
  game.apply_marked([:change(1, :pins(6))])
  expect game.rolls == [6, 3]
  game.apply_marked([:roll(:spare), :remove(3)])
  expect game.rolls == [6, 3]
}

test "a spare after the largest or smallest number isn't what's refused" {
  var game = Game.new()
  pins = each(Int.min_value(), Int.max_value())
  expect game.apply_marked([:roll(:pins(pins)), :roll(:spare)]) fails :impossible(_)
}
