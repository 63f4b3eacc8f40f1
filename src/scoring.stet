// Splits a game's rolls into frames, and scores them.
import ./lane { all_pins, last_frame }
import ./notation { Mark }
import ./rulebook

// `total` is the running total, up to and including this frame.
pub type Score = pending | settled(points: Int, total: Int)

// `rolls` are the frame's own, and `first_roll` is the number of the first of them in the game.
pub data Frame { first_roll: Int, rolls: List<Int>, score: Score }

// Returns the frame's rolls as a scorekeeper would write them.
pub fn Frame.marks(self) -> List<Mark> {
  claim rulebook.is_written_as(@rolls, result)

  notation.marks_for(@rolls)
}

// Whether `frames` has each frame that has begun, with the rolls and the score that the rules give.
pub spec fn is_score_sheet(frames: [Frame], rolls: [Int]) -> Bool {
  frames.size <= 10
    and (frames.size == 10 or rulebook.frame_start(rolls, frames.size + 1) >= rolls.size)
    and every index, frame in frames { is_scored(frame, index + 1, rolls) }
}

spec fn is_scored(frame: Frame, number: Int, rolls: [Int]) -> Bool {
  start = rulebook.frame_start(rolls, number)
  end = min(rulebook.frame_end(rolls, number), rolls.size)
  0 <= start < end
    and frame.first_roll == start + 1
    and frame.rolls == rolls[start..end]
    and match frame.score {
      :pending => not rulebook.is_settled(rolls, number)
      :settled(points, total) => rulebook.is_settled(rolls, number)
        and points == rulebook.points(rolls, number)
        and total == rulebook.running_total(rolls, number)
    }
}

// Returns the points of the frame that `rest` begins with, or none while it waits for a roll.
// With their bonuses, a strike and a spare both come to three rolls in a row.
fn points_from(rest: [Int]) -> Int? {
  proved require every pins in rest { 0 <= pins <= all_pins }

  match rest {
    [first, second, ..] if first + second < all_pins => first + second
    [first, second, third, ..] => first + second + third
    else => none
  }
}

// Returns the frames that have begun.
pub fn frames(rolls: [Int]) -> List<Frame> {
  proved require rulebook.is_possible(rolls)
  claim is_score_sheet(result, rolls)

  var sheet = List<Frame>(), start = 0, total = 0
  while start < rolls.size {
    invariant sheet.size <= 10 and 0 <= start <= rolls.size
    invariant start == min(rulebook.frame_start(rolls, sheet.size + 1), rolls.size)
      or sheet.size == 10
    invariant if sheet.size == 10 { start == rolls.size }
    invariant if start + 2 <= rolls.size { total == rulebook.running_total(rolls, sheet.size) }
    invariant 0 <= total <= 30 * sheet.size
    invariant every index, frame in sheet { is_scored(frame, index + 1, rolls) }

    number = sheet.size + 1
    room = if number == last_frame { 3 } else if rolls[start] == all_pins { 1 } else { 2 }
    own_rolls = rolls[start..].first_items(room)

    // A frame can't settle before an earlier one does, so a settled total never leaves one out.
    var score = Score.pending
    if points_from(rolls[start..]) is some(points) {
      total += points
      score = :settled(points, total)
    }

    sheet.push(Frame { first_roll: start + 1, rolls: own_rolls, score })
    start += own_rolls.size
  }

  sheet
}

// Whether `numbers` lists, in order, just the frames whose pins differ between two games.
pub spec fn are_changed_frames(numbers: [Int], earlier: [Int], later: [Int]) -> Bool {
  numbers == range_list(1, 11).filter(frame => has_changed(earlier, later, frame))
}

spec fn has_changed(earlier: [Int], later: [Int], frame: Int) -> Bool {
  rulebook.frame_rolls(earlier, frame) != rulebook.frame_rolls(later, frame)
}

// Returns the numbers of the frames whose pins differ, or that only one of the games has begun.
pub fn changed_frames(earlier: [Int], later: [Int]) -> List<Int> {
  proved require rulebook.is_possible(earlier) and rulebook.is_possible(later)
  claim are_changed_frames(result, earlier, later)

  before = frames(earlier)
  after = frames(later)
  var numbers = List<Int>()
  for index in 0..last_frame {
    invariant numbers
      == range_list(1, index + 1).filter(frame => has_changed(earlier, later, frame))

    prove rolls_in(before, index) == rulebook.frame_rolls(earlier, index + 1)
    prove rolls_in(after, index) == rulebook.frame_rolls(later, index + 1)
    if rolls_in(before, index) != rolls_in(after, index) { numbers.push(index + 1) }
  }

  numbers
}

fn rolls_in(sheet: [Frame], index: Size) -> [Int] {
  if index < sheet.size { sheet[index].rolls } else { [] }
}
