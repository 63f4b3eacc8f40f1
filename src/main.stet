// The command, which keeps one game for as long as its input lasts.
import cli
import io
import system
import ./bowling { Game }
import ./commands
import ./sheet

// Scores a game of ten-pin bowling. It reads these commands from standard input, and prints the
// score sheet after each line:
//
//   roll PINS...      enter the next rolls
//   change ROLL PINS  correct an earlier roll
//   insert ROLL PINS  add a roll that was missed, which becomes number ROLL
//   remove ROLL       take a roll out
//
// ROLL is a roll's number on the sheet. Commands that are joined by ; are made as one correction.
// A line that's refused changes nothing.
data Options {}

Options is cli.Cli

type Refused { reason: Text }

// Makes a line's edits, and returns what to print.
fn respond(edit game: Game, line: [u8]) -> Text fails Refused {
  // A line that's refused changes nothing.
  claim if fails { identical(game, old game) }

  steps = commands.parse(line) catch e { fail Refused { reason: e.message } }
  if steps.is_empty() { return "" }
  game.apply_all(steps) catch e { fail Refused { reason: e.text() } }
  "{sheet.render(game)}\n"
}

fn report(exit_code: u8, message: Str) -> u8 {
  io.report(exit_code, "bowl: {system.unquoted_line(message)}")
}

fn main() -> u8 {
  _ = cli.read<Options>("bowl") catch e { return cli.report(e) }
  var game = Game.new(), line_number = 0, exit_code: u8 = 0
  io.stdin().each_line(line => {
    line_number += 1
    output = respond(edit game, line) catch refused {
      exit_code = report(1, "line {line_number} refused: {refused.reason}")
      return
    }

    io.write_stdout(output)
  }) catch e {
    return report(2, "{e}")
  }

  exit_code
}
