// The command, which keeps one game for as long as its input lasts.
import cli
import io
import system
import ../bowling { Game, Mark }
import ./commands
import ./edits
import ./grammar
import ./notation
import ./rulebook
import ./sheet

// Scores a game of ten-pin bowling. It reads these commands from standard input, and prints the
// score sheet after each line:
//
//   roll PINS...      enter the next rolls
//   change ROLL PINS  correct an earlier roll
//   insert ROLL PINS  add a roll that was missed, which becomes number ROLL
//   remove ROLL       take a roll out
//
// PINS is a number or a mark. X or x is a strike, which has to be the first ball at a fresh rack.
// / is a spare, which has to be the second ball at a rack, and - is no pins. The tenth frame gets a
// fresh rack whenever all ten are down. A mark is judged where it lands in the game that the whole
// line leaves, and from then on it's just its pins.
//
// ROLL is a roll's number on the sheet. Commands that are joined by ; are made as one correction,
// and each numbers the rolls as the one before it left them. So after a remove or an insert, later
// rolls have new numbers: remove 1; remove 1 takes out the first two.
//
// After any change, insert or remove, the sheet's "Changed frames" line lists each frame whose pins
// differ from before, including any that appeared or disappeared.
// A line that's refused changes nothing.
data Options {}

Options is cli.Cli

type Refused { reason: Text }

// The rolls that a line asks for. It's none if the line can't be read or names a missing roll.
spec fn after_line(rolls: [Int], line: [u8]) -> [Mark]? {
  edits.after_edits(notation.as_marks(rolls), grammar.line_edits(line) catch _ { return none })
}

// Makes a line's edits, and returns what to print.
fn respond(edit game: Game, line: [u8]) -> Text fails Refused {
  spec wanted = after_line(old game.rolls, line)

  claim never panics

  // Every line that asks for a possible game is accepted, and gets just that game.
  claim succeeds == (wanted is some(marks) and rulebook.is_possible_as_marked(marks))
  claim if succeeds {
    wanted is some(marks) and game.rolls == rulebook.pins_of(marks)
  }

  // The sheet is of the game as it now is, and only a line with no commands goes without one. It
  // lists the changed frames if the line has any change, insert or remove.
  claim if succeeds {
    steps = grammar.line_edits(line)
    is_correction = any step in steps { step is not :roll(_) }
    result
      == if steps.is_empty() {
        ""
      } else if is_correction {
        "{sheet.render(game, game.frames_changed_since(old game))}\n"
      } else {
        "{sheet.render(game)}\n"
      }
  }

  // A line that's refused changes nothing, and is told what's really wrong with it.
  claim if fails { identical(game, old game) }
  claim if fails refused and grammar.line_edits(line) fails problem {
    refused.reason == problem.message
  }

  claim if fails refused and grammar.line_edits(line) returns steps {
    any refusal: bowling.MarkedRefusal {
      bowling.is_true_marked_refusal(refusal, game.rolls, steps)
        and refused.reason == refusal.text()
    }
  }

  steps = commands.parse(line) catch e { fail Refused { reason: e.message } }
  if steps.is_empty() { return "" }
  earlier = game
  game.apply_marked(steps) catch e { fail Refused { reason: e.text() } }
  if steps.all(step => step is :roll(_)) { return "{sheet.render(game)}\n" }
  "{sheet.render(game, game.frames_changed_since(earlier))}\n"
}

fn report(exit_code: u8, message: Str) -> u8 {
  io.report(exit_code, "bowl: {system.unquoted_line(message)}")
}

fn main() -> u8 {
  _ = cli.read<Options>("bowl") catch e { return cli.report(e) }
  var game = Game.new(), line_number = 0, exit_code: u8 = 0
  io.stdin().each_line(line => {
    line_number += 1
    output = respond(edit game, line) catch refused {
      exit_code = report(1, "line {line_number} refused: {refused.reason}")
      return
    }

    io.write_stdout(output)
  }) catch e {
    return report(2, "{e}")
  }

  exit_code
}
