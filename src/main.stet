// The command, which keeps one game for as long as its input lasts.
import cli
import io
import system
import ../bowling { Frame, Game }
import ./by_frame
import ./by_roll
import ./commands
import ./grammar
import ./notation
import ./rulebook
import ./sheet

// Scores a game of ten-pin bowling. It reads these commands from standard input, and prints the
// score sheet after each line:
//
//   roll PINS...            enter the next rolls
//   change ROLL PINS        correct an earlier roll
//   insert ROLL PINS        add a roll that was missed, which becomes number ROLL
//   remove ROLL             take a roll out
//   change frame N PINS...  replace all the rolls of frame N
//   insert frame N PINS...  add a frame that was missed, which becomes number N
//   remove frame N          take a frame out
//
// PINS is a number or a mark. X or x is a strike, which has to be the first ball at a fresh rack.
// / is a spare, which has to be the second ball at a rack, and - is no pins. The tenth frame gets a
// fresh rack whenever all ten are down. A mark is judged where it lands in the game that the whole
// line leaves, and from then on it's just its pins.
//
// In PINS..., one word may hold several rolls, with a character for each: X, x, /, - or a digit
// from 1 to 9. So roll X 7/ 81 enters five rolls, as does roll X7/81, and 11 is two rolls of one
// pin. A - at the front is a miss too, so -581 is four rolls. The words 0 and 10 are one roll each,
// and so is a number like +7. No other word may have a 0 in it: write a miss as -, as in -5 or 1-.
// A word like 7-2 is refused: write 72, or 7- 2 if the - is a miss.
// change ROLL PINS and insert ROLL PINS take just one roll.
//
// ROLL is a roll's number on the sheet. Commands that are joined by ; are made as one correction,
// and each numbers the rolls as the one before it left them. So after a remove or an insert, later
// rolls have new numbers: remove 1; remove 1 takes out the first two. An edit by roll may move
// later rolls into other frames.
//
// An edit by frame never does. N is a frame that has begun, or for an insert, may be one past the
// last. Afterwards there must be ten frames at most, each possible in its place, and only the last
// may be unfinished. Frame commands can be joined by ; too, and each numbers the frames as the one
// before it left them. They can't be mixed with the other four in one line.
//
// After any change, insert or remove, the sheet's "Changed frames" line lists each frame whose pins
// differ from before, including any that appeared or disappeared.
// A line that's refused changes nothing.
data Options {}

Options is cli.Cli

type Refused { reason: Text }

// Whether the rolls or frames that a request names are there, and the result is a possible game.
spec fn is_acceptable(request: grammar.Request, rolls: [Int], frames: [Frame]) -> Bool {
  match request {
    :blank => true
    :by_roll(steps) => by_roll.after_edits(notation.as_marks(rolls), steps) is some(marks)
      and rulebook.is_possible_as_marked(marks)
    :by_frame(steps) =>
      by_frame.after_edits(frames, steps) is some(wanted) and rulebook.are_good_frames(wanted)
  }
}

// Whether `later` has just the rolls that a request asks for.
spec fn is_outcome(later: [Int], request: grammar.Request, rolls: [Int], frames: [Frame]) -> Bool {
  match request {
    :blank => later == rolls
    :by_roll(steps) => by_roll.after_edits(notation.as_marks(rolls), steps) is some(marks)
      and later == rulebook.pins_of(marks)
    :by_frame(steps) =>
      by_frame.after_edits(frames, steps) is some(wanted) and rulebook.has_frames(later, wanted)
  }
}

// Makes a line's edits, and returns what to print.
fn respond(edit game: Game, line: [u8]) -> Text fails Refused {
  spec frames = (old game).frames()
  spec asked = grammar.line_request(line)

  claim never panics

  // Every line that asks for a possible game is accepted, and gets just that game.
  claim succeeds == (asked returns wanted and is_acceptable(wanted, old game.rolls, frames))
  claim if succeeds { is_outcome(game.rolls, asked, old game.rolls, frames) }

  // The sheet is of the game as it now is, and only a line with no commands goes without one. It
  // lists the changed frames if the line has any change, insert or remove.
  claim if succeeds {
    result == match asked {
      :blank => ""
      :by_roll(steps) if (every step in steps { step is :roll(_) }) => "{sheet.render(game)}\n"
      :by_roll(_) | :by_frame(_) => "{sheet.render(game, game.frames_changed_since(old game))}\n"
    }
  }

  // A line that's refused changes nothing, and is told what's really wrong with it.
  claim if fails { identical(game, old game) }
  claim if fails refused and asked fails problem { refused.reason == problem.message }
  claim if fails refused and asked returns :by_roll(steps) {
    any refusal: bowling.MarkedRefusal {
      bowling.is_true_marked_refusal(refusal, game.rolls, steps)
        and refused.reason == refusal.text()
    }
  }

  claim if fails refused and asked returns :by_frame(steps) {
    any refusal: bowling.FrameRefusal {
      by_frame.is_true_refusal(refusal, frames, steps) and refused.reason == refusal.text()
    }
  }

  request = commands.parse(line) catch e { fail Refused { reason: e.message } }
  match request {
    :blank => ""
    :by_roll(steps) => {
      earlier = game
      game.apply_marked(steps) catch e { fail Refused { reason: e.text() } }
      only_rolls = steps.all(step => step is :roll(_))
      if only_rolls { plain_sheet(game) } else { sheet_with_changes(game, earlier) }
    }
    :by_frame(steps) => {
      earlier = game
      game.apply_frames(steps) catch e { fail Refused { reason: e.text() } }
      sheet_with_changes(game, earlier)
    }
  }
}

fn plain_sheet(game: Game) -> Text { "{sheet.render(game)}\n" }

fn sheet_with_changes(game: Game, earlier: Game) -> Text {
  "{sheet.render(game, game.frames_changed_since(earlier))}\n"
}

fn report(exit_code: u8, message: Str) -> u8 {
  io.report(exit_code, "bowl: {system.unquoted_line(message)}")
}

fn main() -> u8 {
  _ = cli.read<Options>("bowl") catch e { return cli.report(e) }
  var game = Game.new(), line_number = 0, exit_code: u8 = 0
  io.stdin().each_line(line => {
    line_number += 1
    output = respond(edit game, line) catch refused {
      exit_code = report(1, "line {line_number} refused: {refused.reason}")
      return
    }

    io.write_stdout(output)
  }) catch e {
    return report(2, "{e}")
  }

  exit_code
}
