// Corrects a game a whole frame at a time. Each frame is judged by itself in its new place before
// the frames are joined, so that no roll can slide from one into another.
import ./lane { last_frame }
import ./list_edits { ListEdit, NoSuchItem }
import ./notation { Mark }
import ./rulebook
import ./scoring { Frame }

// Frames are numbered from 1. An inserted frame gets the number that's given, which may be one past
// the last that has begun.
pub type FrameEdit =
  | change(frame: Int, marks: List<Mark>)
  | insert(frame: Int, marks: List<Mark>)
  | remove(frame: Int)

// What's wrong with a frame in its place. `ball` counts within the frame, from 1.
pub type Fault =
  | past_last_frame
  | no_rolls
  | extra_roll(ball: Int)
  | misplaced(ball: Int, mark: Mark)
  | negative_pins(ball: Int, pins: Int)
  | too_many_pins(ball: Int, pins: Int, standing: Int)
  | unfinished

// Why a correction by frame was refused. `count` is how many frames there were.
pub type FrameRefusal =
  | no_such_frame(frame: Int, count: Int)
  | wrong_frame(frame: Int, fault: Fault)

FrameRefusal is Shown {
  fn text(self) -> Text {
    match self {
      :no_such_frame(frame, count) =>
        "there's no frame {frame} in a game of {count.with_noun("frame", "frames")}"
      :wrong_frame(frame, fault) => "frame {frame} {fault.wording()}"
    }
  }
}

fn Fault.wording(self) -> Text {
  match self {
    :past_last_frame => "would be one too many, since a game has ten"
    :no_rolls => "would have no rolls"
    :extra_roll(ball) => "would have too many rolls, since it's over before ball {ball}"
    :misplaced(ball, mark) => "(ball {ball}) {mark.why_misplaced()}"
    :negative_pins(ball, pins) => lane.why_negative("(ball {ball})", pins)
    :too_many_pins(ball, pins, standing) => lane.why_too_many("(ball {ball})", pins, standing)
    :unfinished => "would be unfinished, but only the last frame may be"
  }
}

// What several edits mean, for claims. It's none if an edit names a frame that isn't there.
pub spec fn after_edits(frames: [Frame], steps: [FrameEdit]) -> [List<Mark>]? {
  list_edits.after_edits<[Mark]>(frame_marks(frames), as_list_edits(steps))
}

spec fn frame_marks(frames: [Frame]) -> [List<Mark>] {
  frames.map(frame => notation.as_marks(frame.rolls))
}

spec fn as_list_edits(steps: [FrameEdit]) -> [ListEdit<[Mark]>] {
  steps.map(step => match step {
    :change(frame, marks) => ListEdit<[Mark]>.change(frame, marks)
    :insert(frame, marks) => :insert(frame, marks)
    :remove(frame) => :remove(frame)
  })
}

// Whether `refusal` names the first missing frame, or else the first wrong one and its first fault.
pub spec fn is_true_refusal(refusal: FrameRefusal, frames: [Frame], steps: [FrameEdit]) -> Bool {
  match refusal {
    :no_such_frame(frame, count) => list_edits.is_true_reason<[Mark]>(
      NoSuchItem { number: frame, count },
      frame_marks(frames),
      as_list_edits(steps),
    )
    :wrong_frame(frame, fault) => after_edits(frames, steps) is some(wanted)
      and 1 <= frame <= wanted.size
      and (every earlier in 1..frame {
        rulebook.is_good_frame(wanted[earlier - 1], earlier, false)
      })
      and is_true_fault(fault, wanted[frame - 1], frame, frame == wanted.size)
  }
}

spec fn is_true_fault(fault: Fault, marks: [Mark], frame: Int, is_last: Bool) -> Bool {
  rolls = rulebook.pins_of(marks)
  match fault {
    :past_last_frame => frame > 10
    :no_rolls => marks.is_empty()
    :extra_roll(ball) => is_first_wrong(ball, marks, frame)
      and ball - 1 == rulebook.frame_length(rolls[..ball - 1], frame)
    :misplaced(ball, mark) => is_first_wrong(ball, marks, frame)
      and mark == marks[ball - 1]
      and not rulebook.is_in_place(mark, rolls[..ball - 1])
    :negative_pins(ball, pins) =>
      is_first_wrong(ball, marks, frame) and pins == rolls[ball - 1] and pins < 0
    :too_many_pins(ball, pins, standing) => is_first_wrong(ball, marks, frame)
      and pins == rolls[ball - 1]
      and standing == rulebook.standing(rolls, 0, ball - 1)
      and pins > standing
    :unfinished => not is_last and marks.size < rulebook.frame_length(rolls, frame)
  }
}

spec fn is_first_wrong(ball: Int, marks: [Mark], frame: Int) -> Bool {
  1 <= ball <= marks.size
    and rulebook.fits_frame(marks[..ball - 1], frame)
    and not rulebook.fits_frame(marks[..ball], frame)
}

// Returns the rolls of the game that the edits leave.
pub fn corrected(frames: [Frame], steps: [FrameEdit]) -> List<Int> fails FrameRefusal {
  spec wanted = after_edits(frames, steps)

  claim succeeds == (wanted is some(marks) and rulebook.are_good_frames(marks))
  claim if succeeds {
    rulebook.is_possible(result) and wanted is some(marks) and rulebook.has_frames(result, marks)
  }

  claim if fails refusal { is_true_refusal(refusal, frames, steps) }

  bowled = frames.map(frame => frame.rolls.map(pins => Mark.pins(pins)))

  // A game that has too many frames goes wrong no later than the eleventh.
  draft = list_edits.edited(
    bowled.map(marks => marks[..]),
    steps,
    step => step.as_list_edit(),
    limit: last_frame + 1,
  ) catch e {
    fail :no_such_frame(e.number, e.count)
  }

  var rolls = List<Int>()
  for index, marks in draft {
    invariant index <= 10 and is_joined(rolls, draft[..index])
    invariant every done in 0..index {
      rulebook.is_good_frame(draft[done], done + 1, done + 1 == draft.size)
    }

    invariant if index < draft.size { is_between_frames(rolls, index) }

    frame = index + 1
    own_rolls = rolls_of(marks, frame, is_last: frame == draft.size) catch fault {
      fail :wrong_frame(frame, fault)
    }

    proof one_more_frame(rolls, draft[..index], marks, frame == draft.size)
    rolls.extend(own_rolls)
  }

  rolls
}

fn FrameEdit.as_list_edit(self) -> ListEdit<[Mark]> {
  match self {
    :change(frame, marks) => :change(frame, marks)
    :insert(frame, marks) => :insert(frame, marks)
    :remove(frame) => :remove(frame)
  }
}

// Returns the rolls of one frame, if it can have these marks in its place.
fn rolls_of(marks: [Mark], frame: Int, is_last: Bool) -> List<Int> fails Fault {
  claim succeeds == rulebook.is_good_frame(marks, frame, is_last)
  claim if succeeds { result == rulebook.pins_of(marks) }
  claim if fails fault { is_true_fault(fault, marks, frame, is_last) }

  if frame > last_frame { fail :past_last_frame }
  if marks.is_empty() { fail :no_rolls }

  var rolls = List<Int>()
  for at, mark in marks {
    invariant rolls == rulebook.pins_of(marks[..at]) and rulebook.fits_frame(marks[..at], frame)

    proof notation.earlier_marks_keep_their_pins(marks, at)
    proof notation.earlier_marks_keep_their_pins(marks, at + 1)
    ball = at + 1
    standing = lane.pins_standing(frame, rolls) else fail :extra_roll(ball)
    if not mark.can_follow(rolls) { fail :misplaced(ball, mark) }

    pins = mark.pins_after(rolls)
    if pins < 0 { fail :negative_pins(ball, pins) }
    if pins > standing { fail :too_many_pins(ball, pins, standing) }
    rolls.push(pins)
  }

  if not is_last and lane.pins_standing(frame, rolls) is not none { fail :unfinished }
  rolls
}

spec fn is_joined(rolls: [Int], frames: [List<Mark>]) -> Bool {
  rulebook.is_possible(rolls) and rulebook.has_frames(rolls, frames)
}

// Whether `rolls` end just where the frame with this number does.
spec fn is_between_frames(rolls: [Int], finished: Int) -> Bool {
  finished >= 10 or rulebook.frame_start(rolls, finished + 1) == rolls.size
}

// A good frame that's added after finished ones takes just its own rolls, and leaves them theirs.
proof fn one_more_frame(rolls: [Int], frames: [List<Mark>], marks: List<Mark>, is_last: Bool) {
  require is_joined(rolls, frames) and is_between_frames(rolls, frames.size)
  require rulebook.is_good_frame(marks, frames.size + 1, is_last)
  claim is_joined(rolls + rulebook.pins_of(marks), frames + [marks])
  claim is_last or is_between_frames(rolls + rulebook.pins_of(marks), frames.size + 1)

  own = rulebook.pins_of(marks)
  longer = rolls + own
  number = frames.size + 1
  prove every frame in 1..=number {
    rulebook.frame_start(rolls, frame) <= rolls.size
      and rulebook.frame_start(longer, frame) == rulebook.frame_start(rolls, frame)
  }

  prove every frame in number + 1..=10 { rulebook.frame_start(longer, frame) >= longer.size }
  prove every frame in 1..number {
    rulebook.frame_rolls(longer, frame) == rulebook.frame_rolls(rolls, frame)
  }

  // The new frame has just its own rolls.
  prove rulebook.frame_rolls(longer, number) == own
  prove every frame in 1..=10 {
    rulebook.fits_rack(longer, rulebook.frame_start(longer, frame))
  }
}
