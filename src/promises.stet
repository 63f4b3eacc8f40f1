// What must never happen to a bowler, whatever the rulebook says. If a mistake in the rulebook were
// copied into the library, their claims would still agree, but these would be likely to fail.
import ../bowling { Game }
import ./rulebook

pub proof fn no_score_is_out_of_range(game: Game) {
  claim every index, frame in game.frames() {
    if frame.score is :settled(points, total) {
      frame.rolls.sum() <= points <= 30 and 0 <= points <= total <= 30 * (index + 1)
    }
  }

  prove every frame in 1..=10 {
    0
      <= rulebook.points(game.rolls, frame)
      <= rulebook.running_total(game.rolls, frame)
      <= 30 * frame
  }
}

pub proof fn a_finished_game_has_nothing_pending(game: Game) {
  claim if game.next_turn() is none {
    game.frames().size == 10 and every frame in game.frames() { frame.score is not :pending }
  }
}

pub proof fn bowling_on_never_changes_a_score(earlier: Game, later: Game) {
  require earlier.rolls.is_prefix_of(later.rolls)
  claim every index, frame in earlier.frames() {
    if frame.score is not :pending {
      index < later.frames().size and later.frames()[index].score == frame.score
    }
  }

  prove every frame in 1..=10 { agree_on(earlier.rolls, later.rolls, frame) }
}

// Nobody is told that pins are standing and then refused for knocking them down, or given more.
pub proof fn the_next_turn_says_what_can_be_rolled(game: Game, pins: Int) {
  claim rulebook.is_possible(game.rolls + [pins])
    == (game.next_turn() is some(turn) and 0 <= pins <= turn.standing)
}

pub proof fn a_roll_lands_where_its_turn_said(earlier: Game, later: Game, pins: Int) {
  require later.rolls == earlier.rolls + [pins]
  claim earlier.next_turn() is some(turn)
    and later.frames().size == turn.frame
    and later.frames()[turn.frame - 1].rolls.size == turn.ball
}

// So a corrected game can always be entered from the start, a roll at a time.
pub proof fn no_real_game_is_refused_partway(game: Game, count: Int) {
  require 0 <= count <= game.rolls.size
  claim rulebook.is_possible(game.rolls[..count])
}

// A frame that `prefix` reaches begins at the same place in `rolls`, and one that it settles has
// the same total there.
spec fn agree_on(prefix: [Int], rolls: [Int], frame: Int) -> Bool {
  start = rulebook.frame_start(prefix, frame)
  (if start <= prefix.size { start == rulebook.frame_start(rolls, frame) })
    and (if rulebook.is_settled(prefix, frame) {
      rulebook.running_total(prefix, frame) == rulebook.running_total(rolls, frame)
    })
}
