// These tests run the real main on a simulated machine.
import server/scenarios { CommandResult, run_command }

fn with_tool(scene: fn()) { scenarios.run(main, autostart: false, scene) }

// What the command prints after lines that leave the game with each of these lists of rolls.
fn sheets(games: [List<Int>]) -> Text {
  games.map(rolls => "{sheet.render(Game.of(rolls))}\n").join("")
}

test "the sheet is printed after each line that has a command" with scenarios {
  with_tool(() => {
    expect run_command("", input: "roll 10 8 1\r\n\nchange 1 7; insert 2 3\nremove 4")
      == CommandResult { stdout: sheets([[10, 8, 1], [7, 3, 8, 1], [7, 3, 8]]) }
    expect run_command("", input: "") == CommandResult {}
  })
}

test "a refused line gives its reason and changes nothing, and the game goes on" with scenarios {
  with_tool(() => {
    expect run_command("", input: "roll 6\n\nroll 4 7 4\nroll 1; undo\nremove 2\nroll 3\n")
      == CommandResult {
        exit_code: 1,
        stdout: sheets([[6], [6, 3]]),
        stderr: """
          bowl: line 3 refused: roll 4 (frame 2, ball 2) would knock down 4 pins with only 3 standing
          bowl: line 4 refused: expected roll, change, insert or remove
          bowl: line 5 refused: there's no roll 2 in a game of 1 roll

          """,
      }
  })
}

test "the help lists the commands, and there are no other arguments" with scenarios {
  with_tool(() => {
    expect run_command("--help").stdout.contains("change ROLL PINS")
    expect run_command("game.txt").exit_code == 2
  })
}

test "any line is answered or refused" (line: List<u8>) {
  var game = Game.of([10, 3])
  _ = respond(edit game, line) catch refused {
    expect not refused.reason.is_empty() and game.rolls == [10, 3]
    return
  }
}
