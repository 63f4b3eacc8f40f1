// The edits that can be made to a list of rolls. These know nothing of bowling.

// Rolls are numbered from 1 through the whole game. An inserted roll gets the number that's given,
// which may be one past the last.
pub type Edit =
  | roll(pins: Int)
  | change(roll: Int, pins: Int)
  | insert(roll: Int, pins: Int)
  | remove(roll: Int)

// `count` is how many rolls there were.
pub data NoSuchRoll { roll: Int, count: Int }

NoSuchRoll is Shown {
  fn text(self) -> Text {
    "there's no roll {@roll} in a game of {@count.with_noun("roll", "rolls")}"
  }
}

// What an edit means, for claims. It's none if the edit names a roll that isn't there.
pub spec fn after_edit(rolls: [Int], step: Edit) -> [Int]? {
  match step {
    :roll(pins) => rolls + [pins]
    :change(n, pins) if 1 <= n <= rolls.size => rolls[..n - 1] + [pins] + rolls[n..]
    :insert(n, pins) if 1 <= n <= rolls.size + 1 => rolls[..n - 1] + [pins] + rolls[n - 1..]
    :remove(n) if 1 <= n <= rolls.size => rolls[..n - 1] + rolls[n..]
    else => none
  }
}

// Whether `reason` has the roll that `step` names, which isn't there, and how many rolls there are.
pub spec fn is_missing(reason: NoSuchRoll, rolls: [Int], step: Edit) -> Bool {
  step is :change(n, _) | :insert(n, _) | :remove(n)
    and reason.roll == n
    and reason.count == rolls.size
    and not (1 <= n <= rolls.size)
    and after_edit(rolls, step) is none
}

fn Edit.apply_to(self, edit rolls: List<Int>) fails NoSuchRoll {
  claim succeeds == (after_edit(old rolls, self) is not none)
  claim if succeeds {
    after_edit(old rolls, self) is some(wanted) and rolls == wanted
  }

  claim if fails reason { is_missing(reason, old rolls, self) }

  count = rolls.size
  match self {
    :roll(pins) => rolls.push(pins)
    :change(roll, pins) if 1 <= roll <= count => rolls[roll - 1] = pins
    :insert(roll, pins) if 1 <= roll <= count + 1 => rolls.insert(roll - 1, pins)
    :remove(roll) if 1 <= roll <= count => _ = rolls.remove(roll - 1)
    :change(roll, _) | :insert(roll, _) | :remove(roll) => fail NoSuchRoll { roll, count }
  }
}

// What several edits mean, when each is made on the rolls that the one before it left.
pub spec fn after_edits(rolls: [Int], steps: [Edit]) -> [Int]? {
  last = steps.last() else return rolls
  after_edit(try after_edits(rolls, steps[..steps.size - 1]), last)
}

// Whether `reason` is true of the first edit that can't be made, on the rolls as it found them.
pub spec fn is_true_reason(reason: NoSuchRoll, rolls: [Int], steps: [Edit]) -> Bool {
  any at, step in steps {
    after_edits(rolls, steps[..at]) is some(so_far) and is_missing(reason, so_far, step)
  }
}

// Returns a copy of the rolls with the edits made in order.
pub fn edited(rolls: [Int], steps: [Edit]) -> List<Int> fails NoSuchRoll {
  claim succeeds == (after_edits(rolls, steps) is not none)
  claim if succeeds {
    after_edits(rolls, steps) is some(wanted) and result == wanted
  }

  claim if fails reason { is_true_reason(reason, rolls, steps) }

  var draft = copy rolls
  for at, step in steps {
    invariant after_edits(rolls, steps[..at]) is some(so_far) and draft == so_far

    step.apply_to(edit draft)
  }

  draft
}
