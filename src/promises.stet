// What must never happen to a bowler, whatever the rulebook says. If a mistake in the rulebook were
// copied into the library, their claims would still agree, but these would be likely to fail.
import ../bowling { FrameEdit, Game, Mark }
import ./by_frame
import ./notation
import ./rulebook

pub proof fn no_score_is_out_of_range(game: Game) {
  claim every index, frame in game.frames() {
    if frame.score is :settled(points, total) {
      frame.rolls.sum() <= points <= 30 and 0 <= points <= total <= 30 * (index + 1)
    }
  }

  prove every frame in 1..=10 {
    0
      <= rulebook.points(game.rolls, frame)
      <= rulebook.running_total(game.rolls, frame)
      <= 30 * frame
  }
}

pub proof fn a_finished_game_has_nothing_pending(game: Game) {
  claim if game.next_turn() is none {
    game.frames().size == 10 and every frame in game.frames() { frame.score is not :pending }
  }
}

pub proof fn bowling_on_never_changes_a_score(earlier: Game, later: Game) {
  require earlier.rolls.is_prefix_of(later.rolls)
  claim every index, frame in earlier.frames() {
    if frame.score is not :pending {
      index < later.frames().size and later.frames()[index].score == frame.score
    }
  }

  prove every frame in 1..=10 { agree_on(earlier.rolls, later.rolls, frame) }
}

// Nobody is told that pins are standing and then refused for knocking them down, or given more.
pub proof fn the_next_turn_says_what_can_be_rolled(game: Game, pins: Int) {
  claim rulebook.is_possible(game.rolls + [pins])
    == (game.next_turn() is some(turn) and 0 <= pins <= turn.standing)
}

pub proof fn a_roll_lands_where_its_turn_said(earlier: Game, later: Game, pins: Int) {
  require later.rolls == earlier.rolls + [pins]
  claim earlier.next_turn() is some(turn)
    and later.frames().size == turn.frame
    and later.frames()[turn.frame - 1].rolls.size == turn.ball
}

// So a corrected game can always be entered from the start, a roll at a time.
pub proof fn no_real_game_is_refused_partway(game: Game, count: Int) {
  require 0 <= count <= game.rolls.size
  claim rulebook.is_possible(game.rolls[..count])
}

// Marks are judged by racks, and the score by frames. If the two ever disagreed, a / could be
// scored as an open frame, or an X be refused at the start of one.
pub proof fn a_mark_clears_the_pins_that_are_standing(game: Game) {
  claim if game.next_turn() is some(turn) {
    rulebook.pins_left(game.rolls) == turn.standing
      and (if turn.frame < 10 or turn.ball == 1 {
        rulebook.is_in_place(:strike, game.rolls) == (turn.ball == 1)
      })
  }

  every_frame_begins_at_a_fresh_rack(game.rolls)
}

// `marks` is the sheet's Pins column, read from the top.
pub proof fn the_sheets_marks_give_the_same_game(game: Game, marks: [Mark]) {
  require marks.size == game.rolls.size
  require every frame in game.frames() {
    marks[frame.first_roll - 1..][..frame.rolls.size] == frame.marks()
  }

  claim rulebook.is_possible_as_marked(marks) and rulebook.pins_of(marks) == game.rolls

  every_frame_begins_at_a_fresh_rack(game.rolls)
  prove every frame in game.frames() {
    every ball in 0..frame.rolls.size {
      rulebook.is_mark_for(
        marks[frame.first_roll - 1 + ball],
        game.rolls[frame.first_roll - 1 + ball],
        game.rolls[..frame.first_roll - 1 + ball],
      )
    }
  } by {
    racks_start_over(game.rolls, frame.first_roll - 1, ball)
  }

  marks_read_back(game.rolls, marks)
}

// `later` is what `apply_frames` makes of `earlier` with this one edit.
pub proof fn no_roll_slides_into_another_frame(earlier: Game, step: FrameEdit, later: Game) {
  require by_frame.after_edits(earlier.frames(), [step]) is some(wanted)
    and rulebook.has_frames(later.rolls, wanted)

  claim every index, frame in earlier.frames() {
    number = index + 1
    match step {
      :change(named, _) =>
        number == named or rulebook.frame_rolls(later.rolls, number) == frame.rolls
      :insert(named, _) => rulebook.frame_rolls(
        later.rolls,
        if number < named { number } else { number + 1 },
      ) == frame.rolls
      :remove(named) => number == named
        or rulebook.frame_rolls(later.rolls, if number < named { number } else { number - 1 })
          == frame.rolls
    }
  }

  claim if step is :change(named, marks) | :insert(named, marks) {
    rulebook.frame_rolls(later.rolls, named) == rulebook.pins_of(marks)
  }

  prove every frame in earlier.frames() {
    rulebook.pins_of(notation.as_marks(frame.rolls)) == frame.rolls
  } by {
    numbers_read_back(frame.rolls)
  }
}

// So a correction by frame can reach any game that could really be bowled.
pub proof fn no_real_frame_is_refused(game: Game) {
  claim every index, frame in game.frames() {
    rulebook.is_good_frame(
      notation.as_marks(frame.rolls),
      index + 1,
      index + 1 == game.frames().size,
    )
  }

  prove every frame in game.frames() {
    rulebook.pins_of(notation.as_marks(frame.rolls)) == frame.rolls
  }
}

proof fn every_frame_begins_at_a_fresh_rack(rolls: [Int]) {
  require rulebook.is_possible(rolls)
  claim every frame in 1..=10 {
    start = rulebook.frame_start(rolls, frame)
    if start <= rolls.size { not rulebook.is_second_ball_next(rolls[..start]) }
  }
}

proof fn racks_start_over(rolls: [Int], start: Int, count: Int) {
  require 0 <= start and 0 <= count and start + count <= rolls.size
  require not rulebook.is_second_ball_next(rolls[..start])
  claim rulebook.is_second_ball_next(rolls[..start + count])
    == rulebook.is_second_ball_next(rolls[start..start + count])
}

proof fn marks_read_back(rolls: [Int], marks: [Mark]) {
  require rulebook.is_written_as(rolls, marks)
  claim rulebook.are_in_place(marks) and rulebook.pins_of(marks) == rolls

  prove every count in 0..=marks.size { rulebook.pins_of(marks[..count]) == rolls[..count] }
}

proof fn numbers_read_back(rolls: [Int]) {
  require every pins in rolls { 0 <= pins <= 10 }
  claim rulebook.pins_of(notation.as_marks(rolls)) == rolls
}

// A frame that `prefix` reaches begins at the same place in `rolls`, and one that it settles has
// the same total there.
spec fn agree_on(prefix: [Int], rolls: [Int], frame: Int) -> Bool {
  start = rulebook.frame_start(prefix, frame)
  (if start <= prefix.size { start == rulebook.frame_start(rolls, frame) })
    and (if rulebook.is_settled(prefix, frame) {
      rulebook.running_total(prefix, frame) == rulebook.running_total(rolls, frame)
    })
}
