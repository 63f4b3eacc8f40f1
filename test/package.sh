#!/bin/sh
# Uses the library as its callers do, from a project of their own. It runs in an empty folder.
set -eu

library=$(cd "$(dirname "$0")/.." && pwd)
stet new caller tool empty
cd caller
stet add "$library" local/bowling

# This reaches every type, function, case and field for edits by roll, and prints each reason.
cat > src/main.stet <<'END'
import local/bowling { Edit, Frame, Game, Impossible, NoSuchRoll, Refusal, Score, Turn }

fn show_score(score: Score) -> Text {
  match score {
    :pending => "pending"
    :settled(points, total) => "{points}/{total}"
  }
}

fn show_frame(frame: Frame) -> Text {
  "{frame.first_roll} {frame.rolls} {show_score(frame.score)}"
}

fn show_turn(turn: Turn) -> Text { "{turn.roll} {turn.frame} {turn.ball} {turn.standing}" }

fn show_impossible(reason: Impossible) -> Text {
  match reason {
    :negative_pins(turn, pins) | :too_many_pins(turn, pins) => "{show_turn(turn)} {pins}"
    :unearned_third_roll(roll) | :fourth_roll(roll) => "{roll}"
  }
}

fn show_refusal(refusal: Refusal) -> Text {
  match refusal {
    :no_such_roll(NoSuchRoll { roll, count }) => "{roll} {count}: {refusal}"
    :impossible(reason) => "{show_impossible(reason)}: {refusal}"
  }
}

fn main() {
  var game = Game.new()
  game.apply_all([:roll(10), :roll(8), :roll(1), :roll(10)])
  for step in [Edit.change(1, 7), :remove(5)] {
    game.apply(step) catch refusal { Console.print(show_refusal(refusal)) }
  }

  game.apply_all([:change(1, 7), :insert(2, 3)])
  for frame in Game.of(game.rolls).frames() { Console.print(show_frame(frame)) }
  if game.next_turn() is some(turn) { Console.print(show_turn(turn)) }
}
END
cat > expected <<'END'
2 1 2 3 8: roll 2 (frame 1, ball 2) would knock down 8 pins with only 3 standing
5 4: there's no roll 5 in a game of 4 rolls
1 [7, 3] 18/18
3 [8, 1] 9/27
5 [10] pending
6 4 1 10
END
stet run > out
diff expected out

# This does the same for marks, corrections by frame and changed frames.
cat > src/main.stet <<'END'
import local/bowling {
  Fault, FrameEdit, FrameRefusal, Game, Mark, MarkedEdit, MarkedRefusal, MisplacedMark,
}

fn show_marked_refusal(refusal: MarkedRefusal) -> Text {
  match refusal {
    :no_such_roll(_) | :impossible(_) => "{refusal}"
    :misplaced(MisplacedMark { turn, mark }) => "{turn.roll} {mark}: {refusal}"
  }
}

fn show_fault(fault: Fault) -> Text {
  match fault {
    :past_last_frame | :no_rolls | :unfinished => "frame"
    :extra_roll(ball) | :misplaced(ball, _) => "ball {ball}"
    :negative_pins(ball, pins) | :too_many_pins(ball, pins, _) => "ball {ball} {pins}"
  }
}

fn show_frame_refusal(refusal: FrameRefusal) -> Text {
  match refusal {
    :no_such_frame(frame, count) => "{frame} {count}: {refusal}"
    :wrong_frame(frame, fault) => "{frame} {show_fault(fault)}: {refusal}"
  }
}

fn main() {
  var game = Game.new()
  game.apply_marked([:roll(Mark.strike), :roll(:pins(0)), :roll(:spare), :roll(:pins(4))])
  game.apply_marked([MarkedEdit.change(3, :strike)]) catch refusal {
    Console.print(show_marked_refusal(refusal))
  }

  for step in [FrameEdit.change(1, [:pins(7), :pins(4)]), :remove(4)] {
    game.apply_frames([step]) catch refusal { Console.print(show_frame_refusal(refusal)) }
  }

  earlier = game
  game.apply_frames([:remove(1), :insert(2, [:pins(7), :spare])])
  for frame in game.frames() { Console.print(frame.marks().map(mark => "{mark}").join(" ")) }
  Console.print("{game.frames_changed_since(earlier)}")
}
END
cat > expected <<'END'
3 X: roll 3 (frame 2, ball 2) can't be X, which is only for the first ball at a fresh rack
1 ball 2 4: frame 1 (ball 2) would knock down 4 pins with only 3 standing
4 3: there's no frame 4 in a game of 3 frames
- /
7 /
4
[1, 2]
END
stet run > out
diff expected out

# Callers can also name the labels of an edit, the methods of a mark or a turn, and in their own
# claims, what makes a refusal true.
cat > src/main.stet <<'END'
import local/bowling { Edit, Game, Mark, MarkedEdit, MarkedRefusal, Refusal }

fn change_first(edit game: Game) fails Refusal {
  claim if fails refusal { bowling.is_true_refusal(refusal, old game.rolls, [:change(1, 6)]) }

  game.apply(Edit.change(roll: 1, pins: 6))
}

fn strike_first(edit game: Game) fails MarkedRefusal {
  claim if fails refusal {
    bowling.is_true_marked_refusal(refusal, old game.rolls, [:insert(1, :strike)])
  }

  game.apply_marked([MarkedEdit.insert(roll: 1, pins: :strike)])
}

fn main() {
  var game = Game.of([7])
  change_first(edit game)
  strike_first(edit game)
  Console.print("{Mark.spare.can_follow(game.rolls)} {Mark.spare.pins_after(game.rolls)}")
  if game.next_turn() is some(turn) {
    Console.print("{turn.place()} {Mark.strike.why_misplaced()}")
  }
}
END
cat > expected <<'END'
true 4
roll 3 (frame 2, ball 2) can't be X, which is only for the first ball at a fresh rack
END
stet run > out
diff expected out
