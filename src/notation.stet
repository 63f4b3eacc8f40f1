// A scorekeeper's marks, and the pins that they stand for.
import ./lane { Impossible, Turn, all_pins }
import ./rulebook

// One roll, as it's written on paper. As text, these are a number or `-` for none, `X` and `/`.
pub type Mark = pins(Int) | strike | spare

Mark is Shown {
  fn text(self) -> Text {
    match self {
      :pins(0) => "-"
      :pins(count) => "{count}"
      :strike => "X"
      :spare => "/"
    }
  }
}

// Once a mark has been accepted, it's just its pins.
pub spec fn as_marks(rolls: [Int]) -> [Mark] { rolls.map(pins => Mark.pins(pins)) }

// Returns the pins that a spare would take after these rolls, or none if the next ball has a fresh
// rack. A rack lasts two balls unless the first clears it, so frames don't come into this.
fn left_for_spare(rolls: [Int]) -> Int? {
  claim (result is not none) == rulebook.is_second_ball_next(rolls)
  claim if result is some(left) { left == rulebook.pins_left(rolls) }

  var left: Int? = none
  for pins in rolls {
    left = if left is none and 0 <= pins < all_pins { all_pins - pins } else { none }
  }

  left
}

// Returns the marks that a scorekeeper would write for rolls that begin at a fresh rack.
pub fn marks_for(rolls: [Int]) -> List<Mark> {
  claim rulebook.is_written_as(rolls, result)

  List.filled_by(rolls.size, at => match left_for_spare(rolls[..at]) {
    none if rolls[at] == all_pins => Mark.strike
    some(left) if rolls[at] == left => :spare
    else => :pins(rolls[at])
  })
}

// Whether this mark may be written after these rolls, which begin at a fresh rack.
pub fn Mark.can_follow(self, rolls: [Int]) -> Bool {
  claim result == rulebook.is_in_place(self, rolls)

  match self {
    :pins(_) => true
    :strike => left_for_spare(rolls) is none
    :spare => left_for_spare(rolls) is not none
  }
}

// Returns the pins that this mark stands for, after these rolls.
pub fn Mark.pins_after(self, rolls: [Int]) -> Int {
  if self is :pins(count) { count } else { left_for_spare(rolls) else all_pins }
}

// Says why a strike or a spare is out of place, to follow the words that name its ball.
pub fn Mark.why_misplaced(self) -> Text {
  place = if self is :strike { "first ball at a fresh rack" } else { "second ball at a rack" }
  "can't be {self}, which is only for the {place}"
}

// A strike or a spare that was written for a turn that can't have one.
pub data MisplacedMark { turn: Turn, mark: Mark }

MisplacedMark is Shown {
  fn text(self) -> Text { "{@turn.place()} {@mark.why_misplaced()}" }
}

// Whether `reason` has a mark that's out of place and its turn, and nothing is wrong before it.
pub spec fn is_misplaced(reason: MisplacedMark, marks: [Mark]) -> Bool {
  at = reason.turn.roll - 1
  0 <= at < marks.size
    and reason.mark == marks[at]
    and rulebook.is_possible_as_marked(marks[..at])
    and lane.is_true_turn(reason.turn, rulebook.pins_of(marks[..at]))
    and not rulebook.is_in_place(reason.mark, rulebook.pins_of(marks[..at]))
}

// Whether `reason` is true of the pins that these marks stand for, and no earlier mark is
// misplaced.
pub spec fn is_impossible(reason: Impossible, marks: [Mark]) -> Bool {
  lane.is_true_reason(reason, rulebook.pins_of(marks))
    and rulebook.are_in_place(marks[..lane.roll_named(reason) - 1])
}

// Returns the rolls of the game that these marks are, or fails at the first that can't be in one.
pub fn rolls_for(marks: [Mark]) -> List<Int> fails Impossible | MisplacedMark {
  claim succeeds == rulebook.is_possible_as_marked(marks)
  claim if succeeds { result == rulebook.pins_of(marks) }
  claim if fails Impossible(reason) { is_impossible(reason, marks) }
  claim if fails MisplacedMark(reason) { is_misplaced(reason, marks) }

  var rolls = List<Int>()
  spec var in_place = 0
  for at, mark in marks {
    invariant rolls == rulebook.pins_of(marks[..at])
    invariant 0 <= in_place <= at and rulebook.are_in_place(marks[..in_place])
    invariant in_place == at or not rulebook.is_possible(rolls[..in_place + 1])

    proof earlier_marks_keep_their_pins(marks, at)
    proof lane.later_rolls_change_no_reason(rolls, rulebook.pins_of(marks))
    proof lane.a_game_begins_with_a_game(rolls)
    proof lane.a_game_begins_with_a_game(rulebook.pins_of(marks))

    // A mark after the game's end has no turn, and is refused as an extra roll.
    if not mark.can_follow(rolls) and lane.turn_after(rolls) is some(turn) {
      fail MisplacedMark { turn, mark }
    }

    spec in_place = if in_place == at and rulebook.is_in_place(mark, rolls) {
      at + 1
    } else {
      in_place
    }

    rolls.push(mark.pins_after(rolls))
  }

  proof lane.a_game_begins_with_a_game(rolls)
  _ = lane.turn_after(rolls)
  rolls
}

pub proof fn earlier_marks_keep_their_pins(marks: [Mark], count: Int) {
  require 0 <= count <= marks.size
  claim rulebook.pins_of(marks[..count]) == rulebook.pins_of(marks)[..count]
}

// What's wrong with the first of some marks is still what's wrong with them, whatever follows.
pub proof fn later_marks_change_no_reason(prefix: [Mark], marks: [Mark]) {
  require prefix.is_prefix_of(marks)
  claim if rulebook.is_possible_as_marked(marks) { rulebook.is_possible_as_marked(prefix) }
  claim every reason: Impossible {
    if is_impossible(reason, prefix) { is_impossible(reason, marks) }
  }

  claim every reason: MisplacedMark {
    if is_misplaced(reason, prefix) { is_misplaced(reason, marks) }
  }

  earlier_marks_keep_their_pins(marks, prefix.size)
  lane.later_rolls_change_no_reason(rulebook.pins_of(prefix), rulebook.pins_of(marks))
  lane.a_game_begins_with_a_game(rulebook.pins_of(marks))
}
