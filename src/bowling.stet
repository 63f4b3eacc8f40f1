// Records a game of ten-pin bowling and scores it. This is the only module that a caller needs.
import ./lane
import ./rulebook
import ./scoring

pub type Frame = scoring.Frame
pub type Score = scoring.Score
pub type Turn = lane.Turn
pub type Impossible = lane.Impossible

// A game keeps only its rolls. Frames and scores are worked out when they're asked for, so they
// can't depend on how the rolls came to be.
pub type Game { pub readonly rolls: List<Int> }
  // The game on record is one that could really be bowled.
  claim rulebook.is_possible(@rolls)

pub fn Game.new() -> Game { Game { rolls: [] } }

// Returns the game that has these rolls, which needn't be finished.
pub fn Game.of(rolls: [Int]) -> Game fails Impossible {
  claim succeeds == rulebook.is_possible(rolls)
  claim if succeeds { result.rolls == rolls }

  _ = lane.turn_after(rolls)
  Game { rolls }
}

// Returns the frames that have begun, in order.
pub fn Game.frames(self) -> List<Frame> {
  claim scoring.is_score_sheet(result, @rolls)

  scoring.frames(@rolls)
}

// Returns the roll that's due next, or none if the game is over.
pub fn Game.next_turn(self) -> Turn? {
  claim (result is none) == (@rolls.size == rulebook.game_length(@rolls))

  lane.turn_after(@rolls) catch _ { never }
}
