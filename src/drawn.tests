// The games and corrections that tests draw at random.
import ../bowling { FrameEdit, Mark, MarkedEdit, Refusal }
import ./by_roll { Edit }
import ./model

pub type Pins = Int where 0 <= it <= 10
type FirstBall = Int where 0 <= it <= 9

// These reach one past each end of what's allowed.
pub type AnyPins = Int where -1 <= it <= 11
type AnyRoll = Int where 0 <= it <= 23
type AnyFrame = Int where 0 <= it <= 12

// `clear` knocks down all that's standing, so that strikes and spares are common.
pub type Ball = clear | leave_some(Pins)

// The rolls of a whole game, which takes as many of these balls as it needs.
pub fn whole_game(balls: [Ball; 21]) -> List<Int> fails Refusal {
  var rolls = List<Int>()
  for ball in balls {
    turn = model.turn_after(rolls) else break
    rolls.push(if ball is :leave_some(count) { count % turn.standing } else { turn.standing })
  }

  rolls
}

// How many of a game's rolls are still to be bowled. The shortest game has eleven.
pub type RollsLeft = Int where 0 <= it <= 10

pub fn game_so_far(balls: [Ball; 21], rolls_left: RollsLeft) -> List<Int> fails Refusal {
  rolls = whole_game(balls)
  rolls[..rolls.size - rolls_left]
}

pub type AnyMark = pins(AnyPins) | strike | spare

table as_mark(mark: AnyMark) -> Mark {
  :pins(count) => :pins(count)
  :strike      => :strike
  :spare       => :spare
}

// An edit by roll, of `AnyPins` or `AnyMark`.
pub type Step<T> = roll(T) | change(AnyRoll, T) | insert(AnyRoll, T) | remove(AnyRoll)

// A correction has just one step or two, since a longer one would seldom be accepted.
pub data Steps<T> { first: Step<T>, second: Step<T>? }

pub fn pin_edits(steps: Steps<AnyPins>) -> List<Edit<Int>> { as_edits(steps, pins => Int(pins)) }

pub fn marked_edits(steps: Steps<AnyMark>) -> List<MarkedEdit> { as_edits(steps, as_mark) }

fn as_edits<T: Copy, U: Copy + Owned>(steps: Steps<T>, convert: fn(T) -> U) -> List<Edit<U>> {
  one_or_two(steps.first, steps.second).map(step => match step {
    :roll(pins) => Edit.roll(convert(pins))
    :change(roll, pins) => :change(roll, convert(pins))
    :insert(roll, pins) => :insert(roll, convert(pins))
    :remove(roll) => :remove(roll)
  })
}

pub fn one_or_two<T: Copy>(first: T, second: T?) -> List<T> {
  if second is some(other) { [first, other] } else { [first] }
}

// Most of these are good frames, since marks that were drawn freely would seldom be accepted.
pub type DrawnFrame =
  | strike
  | spare(FirstBall)
  | open(FirstBall, FirstBall)
  | free(AnyMark, List<AnyMark>)

fn as_marks(frame: DrawnFrame) -> List<Mark> {
  match frame {
    :strike => [:strike]
    :spare(first) => [:pins(first), :spare]
    :open(first, second) => [:pins(first), :pins(second % (10 - first))]
    :free(first, rest) => [as_mark(first)] + rest.map(mark => as_mark(mark))
  }
}

pub type FrameStep = change(AnyFrame, DrawnFrame) | insert(AnyFrame, DrawnFrame) | remove(AnyFrame)

pub fn frame_edits(steps: [FrameStep]) -> List<FrameEdit> {
  steps.map(step => match step {
    :change(frame, drawn) => FrameEdit.change(frame, as_marks(drawn))
    :insert(frame, drawn) => :insert(frame, as_marks(drawn))
    :remove(frame) => :remove(frame)
  })
}
