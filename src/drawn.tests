// The games and edits that tests draw at random.
import ../bowling { Edit, FrameEdit, Mark, MarkedEdit, Refusal }
import ./model

// A drawn ball. `clear` knocks down all that's standing, so that strikes and spares are common.
pub type Ball = clear | leave_some(Played)

// The rolls of a whole game, which takes as many of these balls as it needs.
pub fn whole_game(balls: [Ball; 21]) -> List<Int> fails Refusal {
  var rolls = List<Int>()
  for ball in balls {
    turn = model.turn_after(rolls) else break
    rolls.push(if ball is :leave_some(count) { count % turn.standing } else { turn.standing })
  }

  rolls
}

// These reach one past each end of what's allowed.
type AnyPins = Int where -1 <= it <= 11
type AnyRoll = Int where 0 <= it <= 23
pub type Played = Int where 0 <= it <= 10

pub type Step =
  | roll(AnyPins)
  | change(AnyRoll, AnyPins)
  | insert(AnyRoll, AnyPins)
  | remove(AnyRoll)

pub table as_edit(step: Step) -> Edit {
  :roll(pins)         => :roll(pins)
  :change(roll, pins) => :change(roll, pins)
  :insert(roll, pins) => :insert(roll, pins)
  :remove(roll)       => :remove(roll)
}

pub type AnyMark = pins(AnyPins) | strike | spare

pub table as_mark(mark: AnyMark) -> Mark {
  :pins(count) => :pins(count)
  :strike      => :strike
  :spare       => :spare
}

pub type MarkedStep =
  | roll(AnyMark)
  | change(AnyRoll, AnyMark)
  | insert(AnyRoll, AnyMark)
  | remove(AnyRoll)

pub fn as_marked_edit(step: MarkedStep) -> MarkedEdit {
  match step {
    :roll(mark) => :roll(as_mark(mark))
    :change(roll, mark) => :change(roll, as_mark(mark))
    :insert(roll, mark) => :insert(roll, as_mark(mark))
    :remove(roll) => :remove(roll)
  }
}

type AnyFrame = Int where 0 <= it <= 12
type FirstBall = Int where 0 <= it <= 9

// Most of these are good frames, since marks that were drawn freely would seldom be accepted.
pub type DrawnFrame =
  | strike
  | spare(FirstBall)
  | open(FirstBall, FirstBall)
  | free(AnyMark, List<AnyMark>)

pub type FrameStep = change(AnyFrame, DrawnFrame) | insert(AnyFrame, DrawnFrame) | remove(AnyFrame)

fn as_marks(frame: DrawnFrame) -> List<Mark> {
  match frame {
    :strike => [:strike]
    :spare(first) => [:pins(first), :spare]
    :open(first, second) => [:pins(first), :pins(second % (10 - first))]
    :free(first, rest) => [as_mark(first)] + rest.map(mark => as_mark(mark))
  }
}

pub fn as_frame_edit(step: FrameStep) -> FrameEdit {
  match step {
    :change(frame, drawn) => :change(frame, as_marks(drawn))
    :insert(frame, drawn) => :insert(frame, as_marks(drawn))
    :remove(frame) => :remove(frame)
  }
}
