// A plain model of the game, which calls none of the library's code. It keeps a rack of pins, and
// hands each roll to the frames that are owed it, as a scorer with a pencil would. Tests get their
// expected games, sheets and reasons from it.
import ../bowling {
  Fault, FrameEdit, FrameRefusal, Edit, Frame, Mark, MarkedEdit, MarkedRefusal, MisplacedMark,
  NoSuchRoll, Refusal, Turn,
}
import ./by_roll

// A correction, in each form that the library takes.
pub type Correction = in_pins(List<Edit>) | in_marks(List<MarkedEdit>) | by_frame(List<FrameEdit>)

// Why a correction of any form is refused.
pub type Reason = by_roll(MarkedRefusal) | by_frame(FrameRefusal)

data Entry {
  first_roll: Int,
  rolls: List<Int> = [],
  marks: Text = "",
  points: Int = 0,
  owed: Int = 2,
}

data Card {
  entries: List<Entry> = [],
  next: Turn? = Turn { roll: 1, frame: 1, ball: 1, standing: 10 },
  is_fresh_rack: Bool = true,
}

fn Card.write(edit self, roll: Int, pins: Int) fails Refusal {
  turn = @next else {
    if @entries[9].rolls.size == 2 { fail :impossible(:unearned_third_roll(roll)) }
    fail :impossible(:fourth_roll(roll))
  }

  if pins < 0 { fail :impossible(:negative_pins(turn, pins)) }
  if pins > turn.standing { fail :impossible(:too_many_pins(turn, pins)) }
  if turn.ball == 1 { @entries.push(Entry { first_roll: roll }) }
  for edit entry in @entries {
    if entry.owed > 0 {
      entry.points += pins
      entry.owed -= 1
    }
  }

  edit current = @entries[turn.frame - 1]
  current.rolls.push(pins)
  left = turn.standing - pins
  current.marks.add(match (left, pins) {
    (0, _) => if @is_fresh_rack { "X" } else { "/" }
    (_, 0) => "-"
    else => "{pins}"
  })

  is_strike_or_spare = left == 0 and current.points == 10 and turn.ball < 3
  if is_strike_or_spare { current.owed += 1 }

  ends_frame = turn.frame < 10 and (left == 0 or turn.ball == 2)
  @is_fresh_rack = left == 0 or ends_frame
  @next = if ends_frame {
    Turn { roll: roll + 1, frame: turn.frame + 1, ball: 1, standing: 10 }
  } else if current.owed > 0 {
    Turn {
      ..turn,
      roll: roll + 1,
      ball: turn.ball + 1,
      standing: if left == 0 { 10 } else { left },
    }
  } else {
    none
  }
}

// Writes the roll that a mark stands for, and returns its pins.
fn Card.write_mark(edit self, roll: Int, mark: Mark) -> Int fails MarkedRefusal {
  var pins = if mark is :pins(count) { count } else { 0 }
  if mark is :strike | :spare and @next is some(turn) {
    if @is_fresh_rack != (mark is :strike) { fail :misplaced(MisplacedMark { turn, mark }) }
    pins = turn.standing
  }

  @write(roll, pins) catch e { fail as_marked_refusal(e) }
  pins
}

pub table as_marked_refusal(refusal: Refusal) -> MarkedRefusal {
  :no_such_roll(reason) => :no_such_roll(reason)
  :impossible(reason)   => :impossible(reason)
}

fn card_for(rolls: [Int]) -> Card fails Refusal {
  var card = Card {}
  for at, pins in rolls { card.write(at + 1, pins) }
  card
}

pub fn turn_after(rolls: [Int]) -> Turn? fails Refusal { card_for(rolls).next }

pub fn frames_for(rolls: [Int]) -> List<Frame> fails Refusal {
  card = card_for(rolls)
  List.filled_by(card.entries.size, index => {
    entry = card.entries[index]
    so_far = card.entries[..index + 1]
    Frame {
      first_roll: entry.first_roll,
      rolls: entry.rolls,
      score: if so_far.any(earlier => earlier.owed > 0) {
        :pending
      } else {
        :settled(entry.points, so_far.sum(earlier => earlier.points))
      },
    }
  })
}

// The sheet that these rolls should print, laid out by hand rather than by the command's code.
// After a correction, `earlier` has the rolls from before it.
pub fn sheet_for(rolls: [Int], earlier: List<Int>? = none) -> Text fails Refusal {
  card = card_for(rolls)
  var rows: List<List<Text>> = [["Frame", "Rolls", "Pins", "Score", "Total"]]
  var bowled = 0, total = 0, is_waiting = false
  for entry in card.entries {
    var span = "{bowled + 1}"
    bowled += entry.rolls.size
    if entry.rolls.size > 1 { span.add("-{bowled}") }
    total += entry.points
    is_waiting = is_waiting or entry.owed > 0
    scores: List<Text> = if is_waiting {
      ["pending", "pending"]
    } else {
      ["{entry.points}", "{total}"]
    }

    front: List<Text> = ["{rows.size}", span, entry.marks]
    rows.push(front + scores)
  }

  var sheet = ""
  for row in rows {
    for column, cell in row {
      width = rows.map(other => other[column].size).max() else 0
      sheet.add(if column is 1 | 2 { cell.pad_end(width) } else { cell.pad_start(width) })
      sheet.add(if column < 4 { "  " } else { "\n" })
    }
  }

  if earlier is some(old_rolls) {
    old_card = card_for(old_rolls)
    var listed = ""
    for index in 0..10 {
      if old_card.entries.get(index)?.marks != card.entries.get(index)?.marks {
        listed.add(", {index + 1}")
      }
    }

    sheet.add("Changed frames: {listed.strip_prefix(", ") else "none"}.\n")
  }

  turn = card.next else return "{sheet}The game is over.\n"
  "{sheet}Next is {place(turn)}, with {turn.standing} standing.\n"
}

// The words that a refusal should be given in.
pub fn wording_of(reason: Reason) -> Text {
  match reason {
    :by_roll(refusal) => roll_wording_of(refusal)
    :by_frame(refusal) => frame_wording_of(refusal)
  }
}

fn roll_wording_of(refusal: MarkedRefusal) -> Text {
  match refusal {
    :no_such_roll(NoSuchRoll { roll, count }) =>
      "there's no roll {roll} in a game of {count} roll{if count == 1 { "" } else { "s" }}"
    :impossible(:negative_pins(turn, pins)) => "{place(turn)} can't knock down {pins} pins"
    :impossible(:too_many_pins(turn, pins)) =>
      "{place(turn)} would knock down {pins} pins with only {turn.standing} standing"
    :impossible(:unearned_third_roll(roll)) =>
      "roll {roll} would be a third roll in the tenth frame, which has no strike or spare"
    :impossible(:fourth_roll(roll)) => "roll {roll} would be a fourth roll in the tenth frame"
    :misplaced(MisplacedMark { turn, mark }) => "{place(turn)} {misplacing(mark)}"
  }
}

fn frame_wording_of(refusal: FrameRefusal) -> Text {
  match refusal {
    :no_such_frame(frame, count) =>
      "there's no frame {frame} in a game of {count} frame{if count == 1 { "" } else { "s" }}"
    :wrong_frame(frame, fault) => "frame {frame} " + match fault {
      :past_last_frame => "would be one too many, since a game has ten"
      :no_rolls => "would have no rolls"
      :extra_roll(ball) => "would have too many rolls, since it's over before ball {ball}"
      :misplaced(ball, mark) => "(ball {ball}) {misplacing(mark)}"
      :negative_pins(ball, pins) => "(ball {ball}) can't knock down {pins} pins"
      :too_many_pins(ball, pins, standing) =>
        "(ball {ball}) would knock down {pins} pins with only {standing} standing"
      :unfinished => "would be unfinished, but only the last frame may be"
    }
  }
}

fn misplacing(mark: Mark) -> Text {
  if mark is :strike {
    return "can't be X, which is only for the first ball at a fresh rack"
  }

  "can't be /, which is only for the second ball at a rack"
}

fn place(turn: Turn) -> Text { "roll {turn.roll} (frame {turn.frame}, ball {turn.ball})" }

fn spliced<T: Copy>(rolls: [T], roll: Int, removed: Int, added: [T]) -> List<T> fails Refusal {
  if roll < 1 or roll - 1 + removed > rolls.size {
    fail :no_such_roll(NoSuchRoll { roll, count: rolls.size })
  }

  rolls[..roll - 1] + added + rolls[roll - 1 + removed..]
}

fn drafted<T: Copy>(rolls: [T], steps: [by_roll.Edit<T>]) -> List<T> fails Refusal {
  var draft = copy rolls
  for step in steps {
    draft = match step {
      :roll(pins) => draft + [pins]
      :change(roll, pins) => spliced(draft, roll, 1, [pins])
      :insert(roll, pins) => spliced(draft, roll, 0, [pins])
      :remove(roll) => spliced(draft, roll, 1, [])
    }
  }

  draft
}

// The rolls that a correction leaves.
pub fn corrected(rolls: [Int], correction: Correction) -> List<Int> fails Reason {
  match correction {
    :in_pins(steps) => corrected_in_pins(rolls, steps) catch e {
      fail :by_roll(as_marked_refusal(e))
    }
    :in_marks(steps) => corrected_in_marks(rolls, steps) catch e { fail :by_roll(e) }
    :by_frame(steps) => corrected_by_frame(rolls, steps) catch e { fail :by_frame(e) }
  }
}

fn corrected_in_pins(rolls: [Int], steps: [Edit]) -> List<Int> fails Refusal {
  draft = drafted(rolls, steps)
  _ = card_for(draft)
  draft
}

fn corrected_in_marks(rolls: [Int], steps: [MarkedEdit]) -> List<Int> fails MarkedRefusal {
  draft = drafted(rolls.map(pins => Mark.pins(pins)), steps) catch e { fail as_marked_refusal(e) }
  var card = Card {}, result = List<Int>()
  for at, mark in draft { result.push(card.write_mark(at + 1, mark)) }
  result
}

// Writes one frame's marks, as long as the card keeps them in that frame.
fn Card.write_frame(edit self, frame: Int, marks: [Mark], is_last: Bool) fails Fault {
  if frame == 11 { fail :past_last_frame }
  if marks.is_empty() { fail :no_rolls }
  for at, mark in marks {
    turn = @next else fail :extra_roll(at + 1)
    if turn.frame != frame { fail :extra_roll(at + 1) }
    _ = @write_mark(turn.roll, mark) catch e {
      fail match e {
        :impossible(:negative_pins(_, pins)) => Fault.negative_pins(turn.ball, pins)
        :impossible(:too_many_pins(_, pins)) => :too_many_pins(turn.ball, pins, turn.standing)
        else => :misplaced(turn.ball, mark)
      }
    }
  }

  if not is_last and @next?.frame == frame { fail :unfinished }
}

fn corrected_by_frame(rolls: [Int], steps: [FrameEdit]) -> List<Int> fails FrameRefusal {
  earlier = card_for(rolls) catch _ { panic("the rolls are a game") }
  var draft = earlier.entries.map(entry => entry.rolls.map(pins => Mark.pins(pins)))
  for step in steps {
    draft = match step {
      :change(frame, marks) => spliced(draft, frame, 1, [marks])
      :insert(frame, marks) => spliced(draft, frame, 0, [marks])
      :remove(frame) => spliced(draft, frame, 1, [])
    } catch _ {
      :change(frame, _) | :insert(frame, _) | :remove(frame) = step
      fail :no_such_frame(frame, draft.size)
    }
  }

  var card = Card {}
  for index, marks in draft {
    card.write_frame(index + 1, marks, index == draft.size - 1) catch fault {
      fail :wrong_frame(index + 1, fault)
    }
  }

  card.entries.flat_map(entry => entry.rolls)
}
