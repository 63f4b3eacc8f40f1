// Corrects a game a roll at a time. Later rolls keep their order, whichever frames they then fall
// in.
import ./lane { Impossible }
import ./list_edits { ListEdit, NoSuchItem }
import ./notation { MisplacedMark }

// Rolls are numbered from 1 through the whole game. An inserted roll gets the number that's given,
// which may be one past the last. `T` is a count of pins, or a mark.
pub type Edit<T> =
  | roll(pins: T)
  | change(roll: Int, pins: T)
  | insert(roll: Int, pins: T)
  | remove(roll: Int)

// `count` is how many rolls there were.
pub data NoSuchRoll { roll: Int, count: Int }

NoSuchRoll is Shown {
  fn text(self) -> Text {
    "there's no roll {@roll} in a game of {@count.with_noun("roll", "rolls")}"
  }
}

// Why an edit in marks was refused. As text, it's a reason that a scorekeeper can read.
pub type MarkedRefusal =
  | no_such_roll(NoSuchRoll)
  | impossible(Impossible)
  | misplaced(MisplacedMark)

MarkedRefusal is Shown {
  fn text(self) -> Text {
    match self {
      :no_such_roll(reason) => reason.text()
      :impossible(reason) => reason.text()
      :misplaced(reason) => reason.text()
    }
  }
}

// Why an edit in pins was refused. It has no mark to misplace, and otherwise reads the same.
pub type Refusal = no_such_roll(NoSuchRoll) | impossible(Impossible)

Refusal is Shown {
  fn text(self) -> Text { as_marked(self).text() }
}

table as_marked(refusal: Refusal) -> MarkedRefusal {
  :no_such_roll(reason) => :no_such_roll(reason)
  :impossible(reason)   => :impossible(reason)
}

// What several edits mean, for claims. It's none if an edit names a roll that isn't there.
pub spec fn after_edits<T: Copy>(rolls: [T], steps: [Edit<T>]) -> [T]? {
  list_edits.after_edits(rolls, as_list_edits(steps))
}

spec fn as_list_edits<T: Copy>(steps: [Edit<T>]) -> [ListEdit<T>] {
  steps.map(step => match step {
    :roll(pins) => ListEdit.append(pins)
    :change(roll, pins) => :change(roll, pins)
    :insert(roll, pins) => :insert(roll, pins)
    :remove(roll) => :remove(roll)
  })
}

// Whether `reason` names the first missing roll.
pub spec fn is_true_reason<T: Copy>(reason: NoSuchRoll, rolls: [T], steps: [Edit<T>]) -> Bool {
  missing = NoSuchItem { number: reason.roll, count: reason.count }
  list_edits.is_true_reason(missing, rolls, as_list_edits(steps))
}

// A game that has too many rolls goes wrong no later than the one after the most it could have.
const rolls_to_judge = lane.most_rolls + 1

// Returns as many of the rolls that the edits leave as it takes to judge them.
pub fn drafted<T: Equal + Copy>(rolls: [T], steps: [Edit<T>]) -> List<T> fails NoSuchRoll {
  claim succeeds == (after_edits(rolls, steps) is not none)
  claim if succeeds {
    after_edits(rolls, steps) is some(wanted)
      and result == wanted[..min(rolls_to_judge, wanted.size)]
  }

  claim if fails reason { is_true_reason(reason, rolls, steps) }

  list_edits.edited(rolls, steps, as_list_edit, limit: rolls_to_judge) catch e {
    fail NoSuchRoll { roll: e.number, count: e.count }
  }
}

fn as_list_edit<T: Copy>(step: Edit<T>) -> ListEdit<T> {
  match step {
    :roll(pins) => :append(pins)
    :change(roll, pins) => :change(roll, pins)
    :insert(roll, pins) => :insert(roll, pins)
    :remove(roll) => :remove(roll)
  }
}
