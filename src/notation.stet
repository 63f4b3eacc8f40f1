// A scorekeeper's marks, and the pins that they stand for.
import ./lane { all_pins }
import ./rulebook

// One roll, as it's written on paper. As text, these are a number or `-` for none, `X` and `/`.
pub type Mark = pins(Int) | strike | spare

Mark is Shown {
  fn text(self) -> Text {
    match self {
      :pins(0) => "-"
      :pins(count) => "{count}"
      :strike => "X"
      :spare => "/"
    }
  }
}

// Returns the pins that a spare would take after these rolls, or none if the next ball has a fresh
// rack. A rack lasts two balls unless the first clears it, so frames don't come into this.
fn left_for_spare(rolls: [Int]) -> Int? {
  claim (result is not none) == rulebook.is_second_ball_next(rolls)
  claim if result is some(left) { left == rulebook.pins_left(rolls) }

  var left: Int? = none
  for pins in rolls {
    left = if left is none and 0 <= pins < all_pins { all_pins - pins } else { none }
  }

  left
}

// Returns the marks that a scorekeeper would write for rolls that begin at a fresh rack.
pub fn marks_for(rolls: [Int]) -> List<Mark> {
  claim rulebook.is_written_as(rolls, result)

  List.filled_by(rolls.size, at => match left_for_spare(rolls[..at]) {
    none if rolls[at] == all_pins => Mark.strike
    some(left) if rolls[at] == left => :spare
    else => :pins(rolls[at])
  })
}
