// Types edits as commands, for the tests of the parser and of the command.
import ../bowling { FrameEdit, Mark, MarkedEdit }

// The line that a scorekeeper would type for these edits.
pub fn typed(steps: [MarkedEdit]) -> Text {
  steps
    .map(step => match step {
      :roll(pins) => "roll {typed_unsplit(pins)}"
      :change(roll, pins) => "change {roll} {typed_mark(pins)}"
      :insert(roll, pins) => "insert {roll} {typed_mark(pins)}"
      :remove(roll) => "remove {roll}"
    })
    .join("; ")
}

pub fn typed_by_frame(steps: [FrameEdit]) -> Text {
  steps
    .map(step => match step {
      :change(frame, marks) => "change frame {frame} {marks.map(typed_unsplit).join(" ")}"
      :insert(frame, marks) => "insert frame {frame} {marks.map(typed_unsplit).join(" ")}"
      :remove(frame) => "remove frame {frame}"
    })
    .join("; ")
}

fn typed_mark(mark: Mark) -> Text {
  match mark {
    :pins(count) => "{count}"
    :strike => "X"
    :spare => "/"
  }
}

// Whether a mark can't be typed where a word may hold several rolls. No possible roll is like that.
pub fn needs_stray_zero(mark: Mark) -> Bool {
  word = typed_unsplit(mark)
  word.has('0') and not ["0", "10"].has(word)
}

// Where a word may hold several rolls, it takes a + or a 0 to keep 11 or -1 from being split.
fn typed_unsplit(mark: Mark) -> Text {
  match mark {
    :pins(count) if count > 10 => "+{count}"
    :pins(count) if count < 0 => "{count}".replace("-", "-0")
    else => typed_mark(mark)
  }
}
