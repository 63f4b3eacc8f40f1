import ../bowling { Game }

// Returns each frame's rolls after these edits, or else the reason for refusing them.
fn outcome(rolls: [Int], steps: [FrameEdit]) -> Text {
  var game = Game.of(rolls)
  game.apply_frames(steps) catch e {
    expect game.rolls == rolls
    return "{e}"
  }

  "{game.frames().map(frame => frame.rolls)}"
}

test "a frame is changed, inserted or removed, and the others keep their rolls" {
  rolls = [7, 2, 4, 4, 3]
  expect outcome(rolls, [:change(1, [:strike])]) == "[[10], [4, 4], [3]]"
  expect outcome(rolls, [:insert(2, [:pins(6), :spare])]) == "[[7, 2], [6, 4], [4, 4], [3]]"
  expect outcome(rolls, [:remove(2)]) == "[[7, 2], [3]]"
  expect outcome([], [:insert(1, [:pins(3)])]) == "[[3]]"
}

test "an edit has to name a frame that has begun" {
  expect outcome([10], [:change(2, [:strike])]) == "there's no frame 2 in a game of 1 frame"
  expect outcome([10], [:insert(3, [:strike])]) == "there's no frame 3 in a game of 1 frame"
  expect outcome([10], [:change(1, []), :remove(1), :remove(1)])
    == "there's no frame 1 in a game of 0 frames"

  frame = each(Int.min_value(), -1, 0, Int.max_value())
  expect outcome([10, 10], [each(FrameEdit.change(frame, []), :insert(frame, []), :remove(frame))])
    == "there's no frame {frame} in a game of 2 frames"
}

fn with_second_frame(marks: List<Mark>) -> Text { outcome([10, 10, 10], [:change(2, marks)]) }

test with_second_frame {
  []                   => "frame 2 would have no rolls"
  [:pins(8)]           => "frame 2 would be unfinished, but only the last frame may be"
  [:strike, :pins(0)]  => "frame 2 would have too many rolls, since it's over before ball 2"
  [:spare]             => "frame 2 (ball 1) can't be /, which is only for the second ball at a rack"
  [:pins(-1)]          => "frame 2 (ball 1) can't knock down -1 pins"
  [:pins(7), :pins(4)] => "frame 2 (ball 2) would knock down 4 pins with only 3 standing"
}

test "a frame is judged in its new place" {
  nine_strikes = List.filled(9, 10)
  expect outcome(nine_strikes + [10, 7, 2], [:remove(1)])
    == "frame 9 would have too many rolls, since it's over before ball 2"
  expect outcome(nine_strikes, [:insert(1, [:strike])]).ends_with("[10], [10]]")
  expect outcome(nine_strikes + [3], [:insert(1, [:strike])])
    == "frame 10 would be unfinished, but only the last frame may be"
  expect outcome(List.filled(20, 4), [:insert(each(1, 11), [:pins(3), :pins(4)])])
    == "frame 11 would be one too many, since a game has ten"
}

test "partway through a correction, there may be wrong frames and more than any game has" {
  padding = List.filled(30, FrameEdit.insert(1, [:spare]))
  expect outcome(
    [3, 4],
    padding + [FrameEdit.change(31, [:strike])] + List.filled(30, FrameEdit.remove(1)),
  ) == "[[10]]"
}
