// The edits that can be made to a numbered list. These know nothing of bowling, and corrections by
// roll and by frame are both made of them.

// Items are numbered from 1. An inserted item gets the number that's given, which may be one past
// the last.
pub type ListEdit<T> =
  | append(item: T)
  | change(number: Int, item: T)
  | insert(number: Int, item: T)
  | remove(number: Int)

// `count` is how many items there were.
pub data NoSuchItem { number: Int, count: Int }

// What an edit means, for claims. It's none if the edit names an item that isn't there.
pub spec fn after_edit<T: Copy>(items: [T], step: ListEdit<T>) -> [T]? {
  match step {
    :append(item) => items + [item]
    :change(n, item) if 1 <= n <= items.size => items[..n - 1] + [item] + items[n..]
    :insert(n, item) if 1 <= n <= items.size + 1 => items[..n - 1] + [item] + items[n - 1..]
    :remove(n) if 1 <= n <= items.size => items[..n - 1] + items[n..]
    else => none
  }
}

// Whether `reason` has the item that `step` names, which isn't there, and how many items there are.
pub spec fn is_missing<T: Copy>(reason: NoSuchItem, items: [T], step: ListEdit<T>) -> Bool {
  step is :change(n, _) | :insert(n, _) | :remove(n)
    and reason.number == n
    and reason.count == items.size
    and not (1 <= n <= items.size)
    and after_edit(items, step) is none
}

// Returns how many items there are after this edit, if there were `count` before it.
fn ListEdit.count_after(self, count: Size) -> Int fails NoSuchItem {
  match self {
    :append(_) => count + 1
    :change(number, _) if 1 <= number <= count => count
    :insert(number, _) if 1 <= number <= count + 1 => count + 1
    :remove(number) if 1 <= number <= count => count - 1
    :change(number, _) | :insert(number, _) | :remove(number) => fail NoSuchItem { number, count }
  }
}

// What several edits mean, when each is made on the items that the one before it left.
pub spec fn after_edits<T: Copy>(items: [T], steps: [ListEdit<T>]) -> [T]? {
  last = steps.last() else return items
  after_edit(try after_edits(items, steps[..steps.size - 1]), last)
}

// Whether `reason` is true of the first edit that can't be made, on the items as it found them.
pub spec fn is_true_reason<T: Copy>(reason: NoSuchItem, items: [T], steps: [ListEdit<T>]) -> Bool {
  any at, step in steps {
    after_edits(items, steps[..at]) is some(so_far) and is_missing(reason, so_far, step)
  }
}

// Returns the items that the steps leave, or the first `limit` of them if there are more. `as_edit`
// says what a step does to the list, so that a caller needn't copy all its steps to convert them.
//
// Making each edit on a list would shift the items after it, and a long correction would then take
// quadratic time. So this only counts the items, and then looks up where each one came from.
pub fn edited<T: Equal + Copy, Step>(
  items: [T],
  steps: [Step],
  as_edit: pure fn(Step) -> ListEdit<T>,
  limit: Size,
) -> List<T> fails NoSuchItem {
  spec edits = steps.map(as_edit)

  claim succeeds == (after_edits(items, edits) is not none)
  claim if succeeds {
    after_edits(items, edits) is some(wanted) and result == wanted[..min(limit, wanted.size)]
  }

  claim if fails reason { is_true_reason(reason, items, edits) }

  var count = items.size
  for at, step in steps {
    invariant after_edits(items, edits[..at]) is some(so_far) and count == so_far.size

    count = as_edit(step).count_after(count)
  }

  List.filled_by(min(limit, count), at => edited_item(items, steps, as_edit, count, at + 1))
}

// Returns the item that ends up as `final_number`, among the `count` that the steps leave. It
// follows that item back through the steps, to the one that gave it or else to its place in
// `items`.
fn edited_item<T: Equal + Copy, Step>(
  items: [T],
  steps: [Step],
  as_edit: pure fn(Step) -> ListEdit<T>,
  count: Size,
  final_number: Int,
) -> T {
  spec edits = steps.map(as_edit)

  proved require after_edits(items, edits) is some(wanted)
    and 1 <= final_number <= count == wanted.size
  claim after_edits(items, edits) is some(wanted) and result == wanted[final_number - 1]

  var number = final_number, last = Int(count)
  for at, step in reverse steps {
    invariant after_edits(items, edits[..at]) is some(so_far)
      and 1 <= number <= last == so_far.size
      and after_edits(items, edits) is some(wanted)
      and so_far[number - 1] == wanted[final_number - 1]

    match as_edit(step) {
      :append(item) => {
        if number == last { return item }
        last -= 1
      }
      :change(changed, item) => if number == changed { return item }
      :insert(inserted, item) => {
        if number == inserted { return item }
        if number > inserted { number -= 1 }
        last -= 1
      }
      :remove(removed) => {
        if number >= removed { number += 1 }
        last += 1
      }
    }
  }

  items[number - 1]
}
