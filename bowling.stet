// Records a game of ten-pin bowling, and scores it as its rolls are entered and corrected. This is
// the only module that a caller needs.

pub module

must not panic

import ./src/by_frame
import ./src/by_roll
import ./src/lane
import ./src/notation
import ./src/rulebook
import ./src/scoring

pub type Edit = by_roll.Edit<Int>
pub type MarkedEdit = by_roll.Edit<Mark>
pub type FrameEdit = by_frame.FrameEdit
pub type Mark = notation.Mark
pub type Frame = scoring.Frame
pub type Score = scoring.Score
pub type Turn = lane.Turn
pub type Refusal = by_roll.Refusal
pub type MarkedRefusal = by_roll.MarkedRefusal
pub type Impossible = lane.Impossible
pub type NoSuchRoll = by_roll.NoSuchRoll
pub type MisplacedMark = notation.MisplacedMark
pub type FrameRefusal = by_frame.FrameRefusal
pub type Fault = by_frame.Fault

// A game keeps only its rolls. Frames and scores are worked out when they're asked for, so they
// can't depend on how the rolls came to be.
pub type Game { pub readonly rolls: List<Int> }
  // The game on record is one that could really be bowled.
  claim rulebook.is_possible(@rolls)

pub fn Game.new() -> Game {
  claim result.rolls.is_empty()

  Game { rolls: [] }
}

// Returns the game that has these rolls, which needn't be finished.
pub fn Game.of(rolls: [Int]) -> Game fails Impossible {
  claim succeeds == rulebook.is_possible(rolls)
  claim if succeeds { result.rolls == rolls }
  claim if fails reason { lane.is_true_reason(reason, rolls) }

  _ = lane.turn_after(rolls)
  Game { rolls }
}

// Enters the next roll, or corrects an earlier one. Later rolls keep their order, and fall into
// whichever frames the rules now put them in.
pub fn Game.apply(edit self, step: Edit) fails Refusal {
  spec wanted = by_roll.after_edits(old @rolls, [step])

  claim succeeds == (wanted is some(rolls) and rulebook.is_possible(rolls))
  claim if succeeds { wanted is some(rolls) and @rolls == rolls }
  claim if fails { identical(self, old self) }
  claim if fails refusal { is_true_refusal(refusal, old @rolls, [step]) }

  @apply_all([step])
}

// Makes several edits as one, so that only the game at the end of them has to be possible. Each
// edit numbers the rolls as the one before it left them.
pub fn Game.apply_all(edit self, steps: [Edit]) fails Refusal {
  spec wanted = by_roll.after_edits(old @rolls, steps)

  claim succeeds == (wanted is some(rolls) and rulebook.is_possible(rolls))
  claim if succeeds { wanted is some(rolls) and @rolls == rolls }
  claim if fails { identical(self, old self) }
  claim if fails refusal { is_true_refusal(refusal, old @rolls, steps) }

  draft = by_roll.drafted(@rolls, steps) catch e { fail :no_such_roll(e) }
  proof lane.later_rolls_change_no_reason(draft, wanted else [])
  self = Game.of(draft) catch e { fail :impossible(e) }
}

// Does what `apply_all` does, with marks for pins. A mark is judged where it lands in the game that
// all the edits leave, and from then on it's just its pins.
pub fn Game.apply_marked(edit self, steps: [MarkedEdit]) fails MarkedRefusal {
  spec wanted = by_roll.after_edits(notation.as_marks(old @rolls), steps)

  claim succeeds == (wanted is some(marks) and rulebook.is_possible_as_marked(marks))
  claim if succeeds { wanted is some(marks) and @rolls == rulebook.pins_of(marks) }
  claim if fails { identical(self, old self) }
  claim if fails refusal { is_true_marked_refusal(refusal, old @rolls, steps) }

  marks = @rolls.map(pins => Mark.pins(pins))
  draft = by_roll.drafted(marks, steps) catch e { fail :no_such_roll(e) }
  proof notation.later_marks_change_no_reason(draft, wanted else [])
  @rolls = notation.rolls_for(draft) catch e {
    match e {
      Impossible(reason) => fail :impossible(reason)
      MisplacedMark(reason) => fail :misplaced(reason)
    }
  }
}

// Changes, inserts or removes whole frames, as one correction. Each edit numbers the frames as the
// one before it left them, and only the end result has to be possible. No roll moves from one frame
// into another.
pub fn Game.apply_frames(edit self, steps: [FrameEdit]) fails FrameRefusal {
  spec wanted = by_frame.after_edits((old self).frames(), steps)

  claim succeeds == (wanted is some(frames) and rulebook.are_good_frames(frames))
  claim if succeeds {
    wanted is some(frames) and rulebook.has_frames(@rolls, frames)
  }

  claim if fails { identical(self, old self) }
  claim if fails refusal {
    by_frame.is_true_refusal(refusal, (old self).frames(), steps)
  }

  @rolls = by_frame.corrected(@frames(), steps)
}

// Returns the frames that have begun, in order.
pub fn Game.frames(self) -> List<Frame> {
  claim scoring.is_score_sheet(result, @rolls)

  scoring.frames(@rolls)
}

// Returns, in order, the number of each frame whose pins aren't what they were in `earlier`. That
// includes frames that have appeared or disappeared.
pub fn Game.frames_changed_since(self, earlier: Game) -> List<Int> {
  claim scoring.are_changed_frames(result, earlier.rolls, @rolls)

  scoring.changed_frames(earlier.rolls, @rolls)
}

// Returns the roll that's due next, or none if the game is over.
pub fn Game.next_turn(self) -> Turn? {
  claim (result is none) == (@rolls.size == rulebook.game_length(@rolls))
  claim if result is some(turn) {
    turn.roll == @rolls.size + 1 and lane.is_true_turn(turn, @rolls)
  }

  lane.turn_after(@rolls) catch _ { never }
}

// Whether `refusal` says what's really wrong with making these edits to these rolls.
pub spec fn is_true_refusal(refusal: Refusal, rolls: [Int], steps: [Edit]) -> Bool {
  match refusal {
    :no_such_roll(reason) => by_roll.is_true_reason(reason, rolls, steps)
    :impossible(reason) =>
      by_roll.after_edits(rolls, steps) is some(wanted) and lane.is_true_reason(reason, wanted)
  }
}

// The same, for edits in marks.
pub spec fn is_true_marked_refusal(
  refusal: MarkedRefusal,
  rolls: [Int],
  steps: [MarkedEdit],
) -> Bool {
  wanted = by_roll.after_edits(notation.as_marks(rolls), steps)
  match refusal {
    :no_such_roll(reason) => by_roll.is_true_reason(reason, notation.as_marks(rolls), steps)
    :impossible(reason) => wanted is some(marks) and notation.is_impossible(reason, marks)
    :misplaced(reason) => wanted is some(marks) and notation.is_misplaced(reason, marks)
  }
}
