// Compares the library with the model.
import ../bowling { Edit, FrameEdit, FrameRefusal, Game, Mark, MarkedEdit, MarkedRefusal, Refusal }
import ./drawn { Ball, FrameStep, MarkedStep, Played, Step }
import ./model

// Makes the edits in both, and expects the same refusal or the same game.
fn compare(edit game: Game, steps: [Edit]) {
  var wanted = copy game.rolls
  var wanted_refusal: Refusal? = none
  wanted = model.corrected(game.rolls, steps) catch e {
    wanted_refusal = e
    wanted
  }

  var refusal: Refusal? = none
  game.apply_all(steps) catch e { refusal = e }

  expect refusal == wanted_refusal
  expect refusal.map(reason => "{reason}")
    == wanted_refusal.map(reason => model.wording_of(model.as_marked_refusal(reason)))
  expect game.rolls == wanted
  expect game.frames() == model.frames_for(wanted)
  expect game.next_turn() == model.turn_after(wanted)
}

test "every tenth frame agrees with the model, after each kind of ninth" {
  ninth = each(List.filled(1, 10), [6, 4], [3, 4])
  for first in -1..=11 {
    for second in -1..=11 {
      for third in -1..=11 {
        var game = Game.of(List.filled(8, 10) + ninth)
        for pins in [first, second, third, 0] { compare(edit game, [:roll(pins)]) }
      }
    }
  }
}

test "a corrected game agrees with the model, and with one entered from the start" (
  balls: [Played; 21],
  corrections: List<(Step, Step?)>,
) {
  // Bowl a whole game first, since random edits alone would seldom reach the tenth frame.
  var game = Game.new()
  for ball in balls {
    turn = game.next_turn() else break
    compare(edit game, [:roll(min(ball, turn.standing))])
  }

  for (first, second) in corrections {
    var steps: List<Edit> = [drawn.as_edit(first)]
    if second is some(step) { steps.push(drawn.as_edit(step)) }
    compare(edit game, steps)

    var fresh = Game.new()
    for pins in game.rolls { fresh.apply(:roll(pins)) }
    expect fresh.frames() == game.frames()
  }
}

fn compare_in_marks(edit game: Game, steps: [MarkedEdit]) {
  var wanted_refusal: MarkedRefusal? = none
  wanted = model.corrected_in_marks(game.rolls, steps) catch e {
    wanted_refusal = e
    copy game.rolls
  }

  var refusal: MarkedRefusal? = none
  game.apply_marked(steps) catch e { refusal = e }

  expect refusal == wanted_refusal
  expect refusal.map(reason => "{reason}") == wanted_refusal.map(reason => model.wording_of(reason))
  expect game.rolls == wanted
}

const telling_marks: List<Mark> = [
  :strike,
  :spare,
  :pins(-1),
  :pins(0),
  :pins(3),
  :pins(7),
  :pins(10),
]

test "marks agree with the model, from the ninth frame to past the game's end" {
  bowled = List.filled(8, 10) + each(List<Int>(), [0], [10], [3, 4])
  for first in telling_marks {
    for second in telling_marks {
      for third in telling_marks {
        for fourth in telling_marks {
          var game = Game.of(bowled)
          compare_in_marks(edit game, [:roll(first), :roll(second), :roll(third), :roll(fourth)])
        }
      }
    }
  }
}

test "a game that's corrected in marks agrees with the model" (
  balls: [Ball; 21],
  unbowled: Played,
  corrections: List<(MarkedStep, MarkedStep?)>,
) {
  rolls = drawn.whole_game(balls)
  var game = Game.of(rolls[..rolls.size - unbowled])
  for (first, second) in corrections {
    var steps: List<MarkedEdit> = [drawn.as_marked_edit(first)]
    if second is some(step) { steps.push(drawn.as_marked_edit(step)) }
    compare_in_marks(edit game, steps)
  }
}

fn compare_by_frame(edit game: Game, steps: [FrameEdit]) {
  var wanted_refusal: FrameRefusal? = none
  wanted = model.corrected_by_frame(game.rolls, steps) catch e {
    wanted_refusal = e
    copy game.rolls
  }

  var refusal: FrameRefusal? = none
  game.apply_frames(steps) catch e { refusal = e }

  expect refusal == wanted_refusal
  expect refusal.map(reason => "{reason}")
    == wanted_refusal.map(reason => model.frame_wording_of(reason))
  expect game.rolls == wanted
}

test "frames of up to four marks agree with the model, in and around the tenth" {
  bowled = each(List.filled(9, 10), List.filled(12, 10), List.filled(19, 4))
  frame = each(9, 10, 11)
  var frames: List<List<Mark>> = [[]]
  for _ in 0..=4 {
    for marks in frames {
      var game = Game.of(bowled)
      compare_by_frame(edit game, [:change(frame, marks)])
      game = Game.of(bowled)
      compare_by_frame(edit game, [:insert(frame, marks)])
    }

    frames = frames.flat_map(marks => telling_marks.map(mark => marks + [mark]))
  }
}

test "a game that's corrected by frame agrees with the model" (
  balls: [Ball; 21],
  unbowled: Played,
  corrections: List<(FrameStep, FrameStep?)>,
) {
  rolls = drawn.whole_game(balls)
  var game = Game.of(rolls[..rolls.size - unbowled])
  for (first, second) in corrections {
    var steps: List<FrameEdit> = [drawn.as_frame_edit(first)]
    if second is some(step) { steps.push(drawn.as_frame_edit(step)) }
    compare_by_frame(edit game, steps)
  }
}
