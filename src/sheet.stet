// Lays a game out as text, with the roll numbers that a correction needs.
import unicode
import ../bowling { Frame, Game }
import ./grammar
import ./rulebook

// Returns a row for each frame that has begun, and then a line that says what comes next. After a
// correction, `changed` has the frames to list between them.
pub fn render(game: Game, changed: List<Int>? = none) -> Text {
  var sheet = unicode.format_table(cells(game), [:right, :left, :left, :right, :right])
  if changed is some(numbers) { sheet.add("Changed frames: {listed(numbers)}.\n") }
  "{sheet}{status(game)}\n"
}

fn listed(numbers: [Int]) -> Text {
  if numbers.is_empty() { "none" } else { numbers.map(number => "{number}").join(", ") }
}

// Whether a frame's row shows the roll numbers, pins, score and total that the rules give it.
spec fn is_true_row(shown: [Text], frame: Int, rolls: [Int]) -> Bool {
  start = rulebook.frame_start(rolls, frame)
  end = min(rulebook.frame_end(rolls, frame), rolls.size)
  is_settled = rulebook.is_settled(rolls, frame)
  shown is [number, span, pins, score, total]
    and 0 <= start < end
    and number == "{frame}"
    and span == (if end == start + 1 { "{end}" } else { "{start + 1}-{end}" })
    and lists_marks(pins, rolls[start..end])
    and score == (if is_settled { "{rulebook.points(rolls, frame)}" } else { "pending" })
    and total == (if is_settled { "{rulebook.running_total(rolls, frame)}" } else { "pending" })
}

spec fn lists_marks(shown: Str, rolls: [Int]) -> Bool {
  match rolls {
    [_] => shown == mark_at(rolls, 0)
    [_, _] => shown == mark_at(rolls, 0) + mark_at(rolls, 1)
    [_, _, _] => shown == mark_at(rolls, 0) + mark_at(rolls, 1) + mark_at(rolls, 2)
    else => false
  }
}

spec fn mark_at(rolls: [Int], at: Int) -> [u8] {
  require 0 <= at < rolls.size

  if rolls[at] == rulebook.pins_left(rolls[..at]) {
    return if rulebook.is_second_ball_next(rolls[..at]) { "/" } else { "X" }
  }

  if rolls[at] == 0 { "-" } else { signed_decimal(rolls[at]) }
}

// Returns the headings, and then the frames' rows.
fn cells(game: Game) -> List<List<Text>> {
  claim result.size == 1 + game.frames().size
  claim result[0] == ["Frame", "Rolls", "Pins", "Score", "Total"]
  claim every frame in 1..result.size { is_true_row(result[frame], frame, game.rolls) }

  var rows: List<List<Text>> = [["Frame", "Rolls", "Pins", "Score", "Total"]]
  for index, frame in game.frames() { rows.push(row(index + 1, frame)) }
  rows
}

fn status(game: Game) -> Text {
  if game.next_turn() is some(turn) {
    "Next is {turn.place()}, with {turn.standing} standing."
  } else {
    "The game is over."
  }
}

fn row(number: Int, frame: Frame) -> List<Text> {
  last_roll = frame.first_roll + frame.rolls.size - 1
  span = if frame.rolls.size == 1 { "{last_roll}" } else { "{frame.first_roll}-{last_roll}" }
  pins = pins_cell(frame)
  match frame.score {
    :pending => ["{number}", span, pins, "pending", "pending"]
    :settled(points, total) => ["{number}", span, pins, "{points}", "{total}"]
  }
}

fn pins_cell(frame: Frame) -> Text {
  claim if 1 <= frame.rolls.size <= 3 { lists_marks(result, frame.rolls) }

  marks = frame.marks().map(mark => "{mark}")
  prove every at, mark in marks { mark == mark_at(frame.rolls, at) }
  marks.join("")
}

// Whatever a frame's Pins cell shows, the command reads it as just that frame's marks.
pub proof fn a_pins_cell_reads_back(game: Game, index: Int) {
  require 0 <= index < game.frames().size
  claim grammar.are_rolls([pins_cell(game.frames()[index])])
  claim grammar.word_marks(pins_cell(game.frames()[index])) == game.frames()[index].marks()
}
