// Compares the library with the model.
import ../bowling { Game, Mark }
import ./drawn { AnyMark, AnyPins, Ball, FrameStep, Pins, RollsLeft, Steps }
import ./model { Correction, Reason }

data Refused { reason: Reason, wording: Text }

fn apply(edit game: Game, correction: Correction) fails Refused {
  match correction {
    :in_pins(steps) => game.apply_all(steps) catch e {
      fail Refused { reason: :by_roll(model.as_marked_refusal(e)), wording: "{e}" }
    }
    :in_marks(steps) => game.apply_marked(steps) catch e {
      fail Refused { reason: :by_roll(e), wording: "{e}" }
    }
    :by_frame(steps) => game.apply_frames(steps) catch e {
      fail Refused { reason: :by_frame(e), wording: "{e}" }
    }
  }
}

// Makes a correction in both, and expects the same refusal, if any, and then the same game.
fn compare(edit game: Game, correction: Correction) {
  var wanted_refusal: Refused? = none
  wanted = model.corrected(game.rolls, correction) catch reason {
    wanted_refusal = Refused { reason, wording: model.wording_of(reason) }
    copy game.rolls
  }

  var refusal: Refused? = none
  apply(edit game, correction) catch e { refusal = e }

  expect refusal == wanted_refusal
  expect game.rolls == wanted
  expect game.frames() == model.frames_for(wanted)
  expect game.next_turn() == model.turn_after(wanted)
}

test "every tenth frame agrees with the model, after each kind of ninth" {
  ninth = each(List.filled(1, 10), [6, 4], [3, 4])
  for first in -1..=11 {
    for second in -1..=11 {
      for third in -1..=11 {
        var game = Game.of(List.filled(8, 10) + ninth)
        for pins in [first, second, third, 0] { compare(edit game, :in_pins([:roll(pins)])) }
      }
    }
  }
}

test "a corrected game agrees with the model, and with one entered from the start" (
  balls: [Pins; 21],
  corrections: List<Steps<AnyPins>>,
) {
  // Bowl a whole game first, since random edits alone would seldom reach the tenth frame.
  var game = Game.new()
  for ball in balls {
    turn = game.next_turn() else break
    compare(edit game, :in_pins([:roll(min(ball, turn.standing))]))
  }

  for steps in corrections {
    compare(edit game, :in_pins(drawn.pin_edits(steps)))

    var fresh = Game.new()
    for pins in game.rolls { fresh.apply(:roll(pins)) }
    expect fresh.frames() == game.frames()
  }
}

const telling_marks: List<Mark> = [
  :strike,
  :spare,
  :pins(-1),
  :pins(0),
  :pins(3),
  :pins(7),
  :pins(10),
]

test "marks agree with the model, from the ninth frame to past the game's end" {
  bowled = List.filled(8, 10) + each(List<Int>(), [0], [10], [3, 4])
  for first in telling_marks {
    for second in telling_marks {
      for third in telling_marks {
        for fourth in telling_marks {
          var game = Game.of(bowled)
          compare(edit game, :in_marks([:roll(first), :roll(second), :roll(third), :roll(fourth)]))
        }
      }
    }
  }
}

test "a game that's corrected in marks agrees with the model" (
  balls: [Ball; 21],
  rolls_left: RollsLeft,
  corrections: List<Steps<AnyMark>>,
) {
  var game = Game.of(drawn.game_so_far(balls, rolls_left))
  for steps in corrections { compare(edit game, :in_marks(drawn.marked_edits(steps))) }
}

test "frames of up to four marks agree with the model, in and around the tenth" {
  bowled = each(List.filled(9, 10), List.filled(12, 10), List.filled(19, 4))
  frame = each(9, 10, 11)
  var frames: List<List<Mark>> = [[]]
  for _ in 0..=4 {
    for marks in frames {
      var game = Game.of(bowled)
      compare(edit game, :by_frame([:change(frame, marks)]))
      game = Game.of(bowled)
      compare(edit game, :by_frame([:insert(frame, marks)]))
    }

    frames = frames.flat_map(marks => telling_marks.map(mark => marks + [mark]))
  }
}

test "a game that's corrected by frame agrees with the model" (
  balls: [Ball; 21],
  rolls_left: RollsLeft,
  corrections: List<(FrameStep, FrameStep?)>,
) {
  var game = Game.of(drawn.game_so_far(balls, rolls_left))
  for (first, second) in corrections {
    compare(edit game, :by_frame(drawn.frame_edits(drawn.one_or_two(first, second))))
  }
}
