// Types corrections as commands, for the tests of the parser and of the command.
import ../bowling { FrameEdit, Mark, MarkedEdit }
import ./model { Correction }

// No word in PINS... stands for this count. No possible roll is like that.
pub data NoWord { count: Int }

// The line that a scorekeeper would type for a correction.
pub fn line_for(correction: Correction) -> Text fails NoWord {
  match correction {
    :in_pins(_) => panic("the command's edits by roll are always in marks")
    :in_marks(steps) => steps.map(roll_command).join("; ")
    :by_frame(steps) => steps.map(frame_command).join("; ")
  }
}

fn roll_command(step: MarkedEdit) -> Text fails NoWord {
  match step {
    :roll(pins) => "roll {pins_word(pins)}"
    :change(roll, pins) => "change {roll} {mark_or_number(pins)}"
    :insert(roll, pins) => "insert {roll} {mark_or_number(pins)}"
    :remove(roll) => "remove {roll}"
  }
}

fn frame_command(step: FrameEdit) -> Text fails NoWord {
  match step {
    :change(frame, marks) => "change frame {frame} {marks.map(pins_word).join(" ")}"
    :insert(frame, marks) => "insert frame {frame} {marks.map(pins_word).join(" ")}"
    :remove(frame) => "remove frame {frame}"
  }
}

// The word for one roll in PINS..., where it takes a + to keep 11 from being two rolls.
fn pins_word(mark: Mark) -> Text fails NoWord {
  match mark {
    :strike | :spare | :pins(0..=10) => mark_or_number(mark)
    :pins(count) if count > 10 and not "{count}".has('0') => "+{count}"
    :pins(count) => fail NoWord { count }
  }
}

fn mark_or_number(mark: Mark) -> Text {
  match mark {
    :pins(count) => "{count}"
    :strike => "X"
    :spare => "/"
  }
}
