// The edits that can be made to a list of rolls. These know nothing of bowling, so a roll may be
// any `T`, such as a count of pins or a mark. A list of frames is edited in the same way.

// Rolls are numbered from 1 through the whole game. An inserted roll gets the number that's given,
// which may be one past the last.
pub type Edit<T> =
  | roll(pins: T)
  | change(roll: Int, pins: T)
  | insert(roll: Int, pins: T)
  | remove(roll: Int)

// `count` is how many rolls there were.
pub data NoSuchRoll { roll: Int, count: Int }

NoSuchRoll is Shown {
  fn text(self) -> Text {
    "there's no roll {@roll} in a game of {@count.with_noun("roll", "rolls")}"
  }
}

// What an edit means, for claims. It's none if the edit names a roll that isn't there.
pub spec fn after_edit<T: Copy>(rolls: [T], step: Edit<T>) -> [T]? {
  match step {
    :roll(pins) => rolls + [pins]
    :change(n, pins) if 1 <= n <= rolls.size => rolls[..n - 1] + [pins] + rolls[n..]
    :insert(n, pins) if 1 <= n <= rolls.size + 1 => rolls[..n - 1] + [pins] + rolls[n - 1..]
    :remove(n) if 1 <= n <= rolls.size => rolls[..n - 1] + rolls[n..]
    else => none
  }
}

// Whether `reason` has the roll that `step` names, which isn't there, and how many rolls there are.
pub spec fn is_missing<T: Copy>(reason: NoSuchRoll, rolls: [T], step: Edit<T>) -> Bool {
  step is :change(n, _) | :insert(n, _) | :remove(n)
    and reason.roll == n
    and reason.count == rolls.size
    and not (1 <= n <= rolls.size)
    and after_edit(rolls, step) is none
}

// Returns how many rolls there are after this edit, if there were `count` before it.
fn Edit.count_after(self, count: Size) -> Int fails NoSuchRoll {
  match self {
    :roll(_) => count + 1
    :change(roll, _) if 1 <= roll <= count => count
    :insert(roll, _) if 1 <= roll <= count + 1 => count + 1
    :remove(roll) if 1 <= roll <= count => count - 1
    :change(roll, _) | :insert(roll, _) | :remove(roll) => fail NoSuchRoll { roll, count }
  }
}

// What several edits mean, when each is made on the rolls that the one before it left.
pub spec fn after_edits<T: Copy>(rolls: [T], steps: [Edit<T>]) -> [T]? {
  last = steps.last() else return rolls
  after_edit(try after_edits(rolls, steps[..steps.size - 1]), last)
}

// Whether `reason` is true of the first edit that can't be made, on the rolls as it found them.
pub spec fn is_true_reason<T: Copy>(reason: NoSuchRoll, rolls: [T], steps: [Edit<T>]) -> Bool {
  any at, step in steps {
    after_edits(rolls, steps[..at]) is some(so_far) and is_missing(reason, so_far, step)
  }
}

// Returns the rolls that the edits leave, or the first `limit` of them if there are more.
//
// Making each edit on a list would shift the rolls after it, and a long correction would then take
// quadratic time. So this only counts the rolls, and then looks up where each one came from.
pub fn edited<T: Equal + Copy>(rolls: [T], steps: [Edit<T>], limit: Size) -> List<T>
    fails NoSuchRoll {
  claim succeeds == (after_edits(rolls, steps) is not none)
  claim if succeeds {
    after_edits(rolls, steps) is some(wanted) and result == wanted[..min(limit, wanted.size)]
  }

  claim if fails reason { is_true_reason(reason, rolls, steps) }

  var count = rolls.size
  for at, step in steps {
    invariant after_edits(rolls, steps[..at]) is some(so_far) and count == so_far.size

    count = step.count_after(count)
  }

  List.filled_by(min(limit, count), at => pins_after(rolls, steps, count, at + 1))
}

// Returns the pins of roll number `roll`, among the `count` that the edits leave. It follows that
// roll back through the edits, to the one that gave it its pins or else to its place in `rolls`.
fn pins_after<T: Equal + Copy>(rolls: [T], steps: [Edit<T>], count: Size, roll: Int) -> T {
  proved require after_edits(rolls, steps) is some(wanted) and 1 <= roll <= count == wanted.size
  claim after_edits(rolls, steps) is some(wanted) and result == wanted[roll - 1]

  var number = roll, last = Int(count)
  for at, step in reverse steps {
    invariant after_edits(rolls, steps[..at]) is some(so_far)
      and 1 <= number <= last == so_far.size
      and after_edits(rolls, steps) is some(wanted)
      and so_far[number - 1] == wanted[roll - 1]

    match step {
      :roll(pins) => {
        if number == last { return pins }
        last -= 1
      }
      :change(changed, pins) => if number == changed { return pins }
      :insert(inserted, pins) => {
        if number == inserted { return pins }
        if number > inserted { number -= 1 }
        last -= 1
      }
      :remove(removed) => {
        if number >= removed { number += 1 }
        last += 1
      }
    }
  }

  rolls[number - 1]
}
