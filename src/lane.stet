// Follows a list of rolls down the lane, to find whose turn is next or which roll can't have
// happened.
import ./rulebook

pub const all_pins = 10
pub const last_frame = 10
pub const most_rolls = 21

// A place in the game. `roll` counts through the whole game and `ball` within the frame, from 1.
pub data Turn { roll: Int, frame: Int, ball: Int, standing: Int }

// Whether `turn` has the frame, ball and standing pins that the rules give to its roll.
pub spec fn is_true_turn(turn: Turn, rolls: [Int]) -> Bool {
  at = turn.roll - 1
  start = rulebook.frame_start(rolls, turn.frame)
  1 <= turn.frame <= 10
    and start <= at < rulebook.frame_end(rolls, turn.frame)
    and turn.ball == at - start + 1
    and turn.standing == rulebook.standing(rolls, start, at)
}

// Why some rolls can't be a game. Each case names the first roll that can't have happened.
pub type Impossible =
  | negative_pins(turn: Turn, pins: Int)
  | too_many_pins(turn: Turn, pins: Int)
  | unearned_third_roll(roll: Int)
  | fourth_roll(roll: Int)

// Whether `reason` names the first impossible roll, and all that it says of that roll is so.
pub spec fn is_true_reason(reason: Impossible, rolls: [Int]) -> Bool {
  tenth = rulebook.frame_start(rolls, 10)
  match reason {
    :negative_pins(turn, pins) => is_first_impossible(turn.roll, rolls)
      and is_true_turn(turn, rolls)
      and pins == rolls[turn.roll - 1]
      and pins < 0
    :too_many_pins(turn, pins) => is_first_impossible(turn.roll, rolls)
      and is_true_turn(turn, rolls)
      and pins == rolls[turn.roll - 1]
      and pins > turn.standing
    :unearned_third_roll(roll) => is_first_impossible(roll, rolls)
      and roll == tenth + 3
      and not rulebook.is_strike(rolls, tenth)
      and not rulebook.is_spare(rolls, tenth)
    :fourth_roll(roll) => is_first_impossible(roll, rolls) and roll == tenth + 4
  }
}

pub spec fn roll_named(reason: Impossible) -> Int {
  match reason {
    :negative_pins(turn, _) | :too_many_pins(turn, _) => turn.roll
    :unearned_third_roll(roll) | :fourth_roll(roll) => roll
  }
}

spec fn is_first_impossible(roll: Int, rolls: [Int]) -> Bool {
  1 <= roll <= rolls.size
    and rulebook.is_possible(rolls[..roll - 1])
    and not rulebook.is_possible(rolls[..roll])
}

// What's wrong with the beginning of a game is still what's wrong with it, whatever follows.
pub proof fn later_rolls_change_no_reason(prefix: [Int], rolls: [Int]) {
  require prefix.is_prefix_of(rolls)
  claim every reason: Impossible {
    if is_true_reason(reason, prefix) { is_true_reason(reason, rolls) }
  }

  prove every frame in 1..=10 { begins_alike(prefix, rolls, frame) }
}

pub proof fn a_game_begins_with_a_game(rolls: [Int]) {
  claim every short in 0..=rolls.size {
    every long in short..=rolls.size {
      if rulebook.is_possible(rolls[..long]) { rulebook.is_possible(rolls[..short]) }
    }
  }

  prove every short in 0..=rolls.size {
    every long in short..=rolls.size {
      if rulebook.is_possible(rolls[..long]) { rulebook.is_possible(rolls[..short]) }
    }
  } by {
    prefix_is_possible(rolls[..short], rolls[..long])
  }
}

proof fn prefix_is_possible(prefix: [Int], rolls: [Int]) {
  require prefix.is_prefix_of(rolls)
  claim if rulebook.is_possible(rolls) { rulebook.is_possible(prefix) }
}

spec fn begins_alike(prefix: [Int], rolls: [Int], frame: Int) -> Bool {
  start = rulebook.frame_start(prefix, frame)
  if min(start, rulebook.frame_start(rolls, frame)) <= prefix.size {
    start == rulebook.frame_start(rolls, frame)
  }
}

Impossible is Shown {
  fn text(self) -> Text {
    match self {
      :negative_pins(turn, pins) => why_negative(turn.place(), pins)
      :too_many_pins(turn, pins) => why_too_many(turn.place(), pins, turn.standing)
      :unearned_third_roll(roll) =>
        "roll {roll} would be a third roll in the tenth frame, which has no strike or spare"
      :fourth_roll(roll) => "roll {roll} would be a fourth roll in the tenth frame"
    }
  }
}

// These two say why a ball can't have its pins. `place` is the words that name the ball.
pub fn why_negative(place: Str, pins: Int) -> Text { "{place} can't knock down {pins} pins" }

pub fn why_too_many(place: Str, pins: Int, standing: Int) -> Text {
  "{place} would knock down {pins} pins with only {standing} standing"
}

pub fn Turn.place(self) -> Text { "roll {@roll} (frame {@frame}, ball {@ball})" }

// Returns the pins that a frame's next ball faces, or none if the frame is over.
pub fn pins_standing(frame: Int, bowled: [Int]) -> Int? {
  require every pins in bowled { 0 <= pins <= all_pins }

  match bowled {
    [] => all_pins
    [first] if first < all_pins => all_pins - first
    _ if frame < last_frame => none
    [10] | [10, 10] => all_pins
    [10, second] => all_pins - second
    [first, second] if first + second == all_pins => all_pins
    else => none
  }
}

// Returns the turn that follows these rolls, or none if they finish the game.
pub fn turn_after(rolls: [Int]) -> Turn? fails Impossible {
  claim succeeds == rulebook.is_possible(rolls)
  claim if succeeds {
    (result is none) == (rolls.size == rulebook.game_length(rolls))
  }

  claim if succeeds and result is some(turn) {
    turn.roll == rolls.size + 1 and is_true_turn(turn, rolls)
  }

  claim if fails reason { is_true_reason(reason, rolls) }

  var frame = 1, start = 0
  for at, pins in rolls {
    invariant 1 <= frame <= 10 and start == rulebook.frame_start(rolls, frame)
    invariant if frame < 10 { at == start or (at == start + 1 and rolls[start] < 10) }
    invariant every i in 0..at { 0 <= rolls[i] <= 10 }
    invariant every done in 1..frame {
      rulebook.fits_rack(rolls, rulebook.frame_start(rolls, done))
    }

    invariant if at >= start + 2 { rulebook.fits_rack(rolls, start) }
    invariant if at == start + 3 {
      rulebook.is_spare(rolls, start)
        or (rulebook.is_strike(rolls, start) and rulebook.fits_rack(rolls, start + 1))
    }

    roll = at + 1
    ball = roll - start
    standing = pins_standing(frame, rolls[start..at]) else {
      fail if ball == 3 { Impossible.unearned_third_roll(roll) } else { :fourth_roll(roll) }
    }

    turn = Turn { roll, frame, ball, standing }
    if pins < 0 { fail :negative_pins(turn, pins) }
    if pins > standing { fail :too_many_pins(turn, pins) }
    if frame < last_frame and pins_standing(frame, rolls[start..at + 1]) is none {
      frame += 1
      start = at + 1
    }
  }

  next = rolls.size + 1
  Turn { roll: next, frame, ball: next - start, standing: try pins_standing(frame, rolls[start..]) }
}
