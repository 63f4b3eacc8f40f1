// Lays a game out as text, with the roll numbers that a correction needs.
import unicode
import ./bowling { Frame, Game }

// Returns a row for each frame that has begun, and then a line that says what comes next.
pub fn render(game: Game) -> Text {
  var rows: List<List<Text>> = [["Frame", "Rolls", "Pins", "Score", "Total"]]
  for index, frame in game.frames() { rows.push(row(index + 1, frame)) }

  status = if game.next_turn() is some(turn) {
    "Next is {turn.place()}, with {turn.standing} standing."
  } else {
    "The game is over."
  }

  "{unicode.format_table(rows, [:right, :left, :left, :right, :right])}{status}\n"
}

fn row(number: Int, frame: Frame) -> List<Text> {
  last_roll = frame.first_roll + frame.rolls.size - 1
  span = if frame.rolls.size == 1 { "{last_roll}" } else { "{frame.first_roll}-{last_roll}" }
  pins = frame.rolls.map(count => "{count}").join(" ")
  match frame.score {
    :pending => ["{number}", span, pins, "pending", "pending"]
    :settled(points, total) => ["{number}", span, pins, "{points}", "{total}"]
  }
}
