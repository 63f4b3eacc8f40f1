// Compares the library with a plain model, which calls none of its code. The model keeps a rack of
// pins, and hands each roll to the frames that are owed it, as a scorer with a pencil would. The
// tests of the sheet and the command get their expected text from it too.
import ../bowling {
  Fault, FrameEdit, FrameRefusal, Edit, Frame, Game, Mark, MarkedEdit, MarkedRefusal, MisplacedMark,
  NoSuchRoll, Refusal, Turn,
}
import ./edits

data Entry {
  first_roll: Int,
  rolls: List<Int> = [],
  marks: Text = "",
  points: Int = 0,
  owed: Int = 2,
}

data Card {
  entries: List<Entry> = [],
  next: Turn? = Turn { roll: 1, frame: 1, ball: 1, standing: 10 },
  is_fresh_rack: Bool = true,
}

fn Card.write(edit self, roll: Int, pins: Int) fails Refusal {
  turn = @next else {
    if @entries[9].rolls.size == 2 { fail :impossible(:unearned_third_roll(roll)) }
    fail :impossible(:fourth_roll(roll))
  }

  if pins < 0 { fail :impossible(:negative_pins(turn, pins)) }
  if pins > turn.standing { fail :impossible(:too_many_pins(turn, pins)) }
  if turn.ball == 1 { @entries.push(Entry { first_roll: roll }) }
  for edit entry in @entries {
    if entry.owed > 0 {
      entry.points += pins
      entry.owed -= 1
    }
  }

  edit current = @entries[turn.frame - 1]
  current.rolls.push(pins)
  left = turn.standing - pins
  current.marks.add(match (left, pins) {
    (0, _) => if @is_fresh_rack { "X" } else { "/" }
    (_, 0) => "-"
    else => "{pins}"
  })

  is_strike_or_spare = left == 0 and current.points == 10 and turn.ball < 3
  if is_strike_or_spare { current.owed += 1 }

  ends_frame = turn.frame < 10 and (left == 0 or turn.ball == 2)
  @is_fresh_rack = left == 0 or ends_frame
  @next = if ends_frame {
    Turn { roll: roll + 1, frame: turn.frame + 1, ball: 1, standing: 10 }
  } else if current.owed > 0 {
    Turn {
      ..turn,
      roll: roll + 1,
      ball: turn.ball + 1,
      standing: if left == 0 { 10 } else { left },
    }
  } else {
    none
  }
}

// Writes the roll that a mark stands for, and returns its pins.
fn Card.write_mark(edit self, roll: Int, mark: Mark) -> Int fails MarkedRefusal {
  var pins = if mark is :pins(count) { count } else { 0 }
  if mark is :strike | :spare and @next is some(turn) {
    if @is_fresh_rack != (mark is :strike) { fail :misplaced(MisplacedMark { turn, mark }) }
    pins = turn.standing
  }

  @write(roll, pins) catch e { fail as_marked_refusal(e) }
  pins
}

table as_marked_refusal(refusal: Refusal) -> MarkedRefusal {
  :no_such_roll(reason) => :no_such_roll(reason)
  :impossible(reason)   => :impossible(reason)
}

fn card_for(rolls: [Int]) -> Card fails Refusal {
  var card = Card {}
  for at, pins in rolls { card.write(at + 1, pins) }
  card
}

fn Card.frames(self) -> List<Frame> {
  List.filled_by(@entries.size, index => {
    entry = @entries[index]
    so_far = @entries[..index + 1]
    Frame {
      first_roll: entry.first_roll,
      rolls: entry.rolls,
      score: if so_far.any(earlier => earlier.owed > 0) {
        :pending
      } else {
        :settled(entry.points, so_far.sum(earlier => earlier.points))
      },
    }
  })
}

// The sheet that these rolls should print, laid out by hand rather than by the command's code.
// After a correction, `earlier` has the rolls from before it.
pub fn sheet_for(rolls: [Int], earlier: List<Int>? = none) -> Text fails Refusal {
  card = card_for(rolls)
  var rows: List<List<Text>> = [["Frame", "Rolls", "Pins", "Score", "Total"]]
  var bowled = 0, total = 0, is_waiting = false
  for entry in card.entries {
    var span = "{bowled + 1}"
    bowled += entry.rolls.size
    if entry.rolls.size > 1 { span.add("-{bowled}") }
    total += entry.points
    is_waiting = is_waiting or entry.owed > 0
    scores: List<Text> = if is_waiting {
      ["pending", "pending"]
    } else {
      ["{entry.points}", "{total}"]
    }

    front: List<Text> = ["{rows.size}", span, entry.marks]
    rows.push(front + scores)
  }

  var sheet = ""
  for row in rows {
    for column, cell in row {
      width = rows.map(other => other[column].size).max() else 0
      sheet.add(if column is 1 | 2 { cell.pad_end(width) } else { cell.pad_start(width) })
      sheet.add(if column < 4 { "  " } else { "\n" })
    }
  }

  if earlier is some(old_rolls) {
    old_card = card_for(old_rolls)
    var listed = ""
    for index in 0..10 {
      if old_card.entries.get(index)?.marks != card.entries.get(index)?.marks {
        listed.add(", {index + 1}")
      }
    }

    sheet.add("Changed frames: {listed.strip_prefix(", ") else "none"}.\n")
  }

  turn = card.next else return "{sheet}The game is over.\n"
  "{sheet}Next is {place(turn)}, with {turn.standing} standing.\n"
}

// The words that a refusal should be given in.
pub fn wording_of(refusal: MarkedRefusal) -> Text {
  match refusal {
    :no_such_roll(NoSuchRoll { roll, count }) =>
      "there's no roll {roll} in a game of {count} roll{if count == 1 { "" } else { "s" }}"
    :impossible(:negative_pins(turn, pins)) => "{place(turn)} can't knock down {pins} pins"
    :impossible(:too_many_pins(turn, pins)) =>
      "{place(turn)} would knock down {pins} pins with only {turn.standing} standing"
    :impossible(:unearned_third_roll(roll)) =>
      "roll {roll} would be a third roll in the tenth frame, which has no strike or spare"
    :impossible(:fourth_roll(roll)) => "roll {roll} would be a fourth roll in the tenth frame"
    :misplaced(MisplacedMark { turn, mark }) => "{place(turn)} {misplacing(mark)}"
  }
}

pub fn frame_wording_of(refusal: FrameRefusal) -> Text {
  match refusal {
    :no_such_frame(frame, count) =>
      "there's no frame {frame} in a game of {count} frame{if count == 1 { "" } else { "s" }}"
    :wrong_frame(frame, fault) => "frame {frame} " + match fault {
      :past_last_frame => "would be one too many, since a game has ten"
      :no_rolls => "would have no rolls"
      :extra_roll(ball) => "would have too many rolls, since it's over before ball {ball}"
      :misplaced(ball, mark) => "(ball {ball}) {misplacing(mark)}"
      :negative_pins(ball, pins) => "(ball {ball}) can't knock down {pins} pins"
      :too_many_pins(ball, pins, standing) =>
        "(ball {ball}) would knock down {pins} pins with only {standing} standing"
      :unfinished => "would be unfinished, but only the last frame may be"
    }
  }
}

fn misplacing(mark: Mark) -> Text {
  if mark is :strike {
    return "can't be X, which is only for the first ball at a fresh rack"
  }

  "can't be /, which is only for the second ball at a rack"
}

// The line that a scorekeeper would type for these edits.
pub fn typed(steps: [MarkedEdit]) -> Text {
  steps
    .map(step => match step {
      :roll(pins) => "roll {typed_unsplit(pins)}"
      :change(roll, pins) => "change {roll} {typed_mark(pins)}"
      :insert(roll, pins) => "insert {roll} {typed_mark(pins)}"
      :remove(roll) => "remove {roll}"
    })
    .join("; ")
}

pub fn typed_by_frame(steps: [FrameEdit]) -> Text {
  steps
    .map(step => match step {
      :change(frame, marks) => "change frame {frame} {marks.map(typed_unsplit).join(" ")}"
      :insert(frame, marks) => "insert frame {frame} {marks.map(typed_unsplit).join(" ")}"
      :remove(frame) => "remove frame {frame}"
    })
    .join("; ")
}

fn typed_mark(mark: Mark) -> Text {
  match mark {
    :pins(count) => "{count}"
    :strike => "X"
    :spare => "/"
  }
}

// Whether a mark can't be typed where a word may hold several rolls. No possible roll is like that.
pub fn needs_stray_zero(mark: Mark) -> Bool {
  word = typed_unsplit(mark)
  word.has('0') and not ["0", "10"].has(word)
}

// Where a word may hold several rolls, it takes a + or a 0 to keep 11 or -1 from being split.
fn typed_unsplit(mark: Mark) -> Text {
  match mark {
    :pins(count) if count > 10 => "+{count}"
    :pins(count) if count < 0 => "{count}".replace("-", "-0")
    else => typed_mark(mark)
  }
}

fn place(turn: Turn) -> Text { "roll {turn.roll} (frame {turn.frame}, ball {turn.ball})" }

// A drawn ball. `clear` knocks down all that's standing, so that strikes and spares are common.
pub type Ball = clear | leave_some(Played)

// The rolls of a whole game, which takes as many of these balls as it needs.
pub fn whole_game(balls: [Ball; 21]) -> List<Int> fails Refusal {
  var card = Card {}, rolls = List<Int>()
  for ball in balls {
    turn = card.next else break
    pins = if ball is :leave_some(count) { count % turn.standing } else { turn.standing }
    card.write(turn.roll, pins)
    rolls.push(pins)
  }

  rolls
}

fn spliced<T: Copy>(rolls: [T], roll: Int, removed: Int, added: [T]) -> List<T> fails Refusal {
  if roll < 1 or roll - 1 + removed > rolls.size {
    fail :no_such_roll(NoSuchRoll { roll, count: rolls.size })
  }

  rolls[..roll - 1] + added + rolls[roll - 1 + removed..]
}

fn drafted<T: Copy>(rolls: [T], steps: [edits.Edit<T>]) -> List<T> fails Refusal {
  var draft = copy rolls
  for step in steps {
    draft = match step {
      :roll(pins) => draft + [pins]
      :change(roll, pins) => spliced(draft, roll, 1, [pins])
      :insert(roll, pins) => spliced(draft, roll, 0, [pins])
      :remove(roll) => spliced(draft, roll, 1, [])
    }
  }

  draft
}

fn corrected(rolls: [Int], steps: [Edit]) -> List<Int> fails Refusal {
  draft = drafted(rolls, steps)
  _ = card_for(draft)
  draft
}

pub fn corrected_in_marks(rolls: [Int], steps: [MarkedEdit]) -> List<Int> fails MarkedRefusal {
  draft = drafted(rolls.map(pins => Mark.pins(pins)), steps) catch e { fail as_marked_refusal(e) }
  var card = Card {}, result = List<Int>()
  for at, mark in draft { result.push(card.write_mark(at + 1, mark)) }
  result
}

// Writes one frame's marks, as long as the card keeps them in that frame.
fn Card.write_frame(edit self, frame: Int, marks: [Mark], is_last: Bool) fails Fault {
  if frame == 11 { fail :past_last_frame }
  if marks.is_empty() { fail :no_rolls }
  for at, mark in marks {
    turn = @next else fail :extra_roll(at + 1)
    if turn.frame != frame { fail :extra_roll(at + 1) }
    _ = @write_mark(turn.roll, mark) catch e {
      fail match e {
        :impossible(:negative_pins(_, pins)) => Fault.negative_pins(turn.ball, pins)
        :impossible(:too_many_pins(_, pins)) => :too_many_pins(turn.ball, pins, turn.standing)
        else => :misplaced(turn.ball, mark)
      }
    }
  }

  if not is_last and @next?.frame == frame { fail :unfinished }
}

pub fn corrected_by_frame(rolls: [Int], steps: [FrameEdit]) -> List<Int> fails FrameRefusal {
  earlier = card_for(rolls) catch _ { panic("the rolls are a game") }
  var draft = earlier.entries.map(entry => entry.rolls.map(pins => Mark.pins(pins)))
  for step in steps {
    draft = match step {
      :change(frame, marks) => spliced(draft, frame, 1, [marks])
      :insert(frame, marks) => spliced(draft, frame, 0, [marks])
      :remove(frame) => spliced(draft, frame, 1, [])
    } catch _ {
      :change(frame, _) | :insert(frame, _) | :remove(frame) = step
      fail :no_such_frame(frame, draft.size)
    }
  }

  var card = Card {}
  for index, marks in draft {
    card.write_frame(index + 1, marks, index == draft.size - 1) catch fault {
      fail :wrong_frame(index + 1, fault)
    }
  }

  card.entries.flat_map(entry => entry.rolls)
}

// Makes the edits in both, and expects the same refusal or the same game.
fn compare(edit game: Game, steps: [Edit]) {
  var wanted = copy game.rolls
  var wanted_refusal: Refusal? = none
  wanted = corrected(game.rolls, steps) catch e {
    wanted_refusal = e
    wanted
  }

  var refusal: Refusal? = none
  game.apply_all(steps) catch e { refusal = e }

  card = card_for(wanted)
  expect refusal == wanted_refusal
  expect refusal.map(reason => "{reason}")
    == wanted_refusal.map(reason => wording_of(as_marked_refusal(reason)))
  expect game.rolls == wanted
  expect game.frames() == card.frames()
  expect game.next_turn() == card.next
}

test "every tenth frame agrees with the model, after each kind of ninth" {
  ninth = each(List.filled(1, 10), [6, 4], [3, 4])
  for first in -1..=11 {
    for second in -1..=11 {
      for third in -1..=11 {
        var game = Game.of(List.filled(8, 10) + ninth)
        for pins in [first, second, third, 0] { compare(edit game, [:roll(pins)]) }
      }
    }
  }
}

// These reach one past each end of what's allowed.
type AnyPins = Int where -1 <= it <= 11
type AnyRoll = Int where 0 <= it <= 23
pub type Played = Int where 0 <= it <= 10

type Step = roll(AnyPins) | change(AnyRoll, AnyPins) | insert(AnyRoll, AnyPins) | remove(AnyRoll)

table as_edit(step: Step) -> Edit {
  :roll(pins)         => :roll(pins)
  :change(roll, pins) => :change(roll, pins)
  :insert(roll, pins) => :insert(roll, pins)
  :remove(roll)       => :remove(roll)
}

test "a corrected game agrees with the model, and with one entered from the start" (
  balls: [Played; 21],
  corrections: List<(Step, Step?)>,
) {
  // Bowl a whole game first, since random edits alone would seldom reach the tenth frame.
  var game = Game.new()
  for ball in balls {
    turn = game.next_turn() else break
    compare(edit game, [:roll(min(ball, turn.standing))])
  }

  for (first, second) in corrections {
    var steps: List<Edit> = [as_edit(first)]
    if second is some(step) { steps.push(as_edit(step)) }
    compare(edit game, steps)

    var fresh = Game.new()
    for pins in game.rolls { fresh.apply(:roll(pins)) }
    expect fresh.frames() == game.frames()
  }
}

fn compare_in_marks(edit game: Game, steps: [MarkedEdit]) {
  var wanted_refusal: MarkedRefusal? = none
  wanted = corrected_in_marks(game.rolls, steps) catch e {
    wanted_refusal = e
    copy game.rolls
  }

  var refusal: MarkedRefusal? = none
  game.apply_marked(steps) catch e { refusal = e }

  expect refusal == wanted_refusal
  expect refusal.map(reason => "{reason}") == wanted_refusal.map(reason => wording_of(reason))
  expect game.rolls == wanted
}

const telling_marks: List<Mark> = [
  :strike,
  :spare,
  :pins(-1),
  :pins(0),
  :pins(3),
  :pins(7),
  :pins(10),
]

test "marks agree with the model, from the ninth frame to past the game's end" {
  bowled = List.filled(8, 10) + each(List<Int>(), [0], [10], [3, 4])
  for first in telling_marks {
    for second in telling_marks {
      for third in telling_marks {
        for fourth in telling_marks {
          var game = Game.of(bowled)
          compare_in_marks(edit game, [:roll(first), :roll(second), :roll(third), :roll(fourth)])
        }
      }
    }
  }
}

pub type AnyMark = pins(AnyPins) | strike | spare

pub table as_mark(mark: AnyMark) -> Mark {
  :pins(count) => :pins(count)
  :strike      => :strike
  :spare       => :spare
}

pub type MarkedStep =
  | roll(AnyMark)
  | change(AnyRoll, AnyMark)
  | insert(AnyRoll, AnyMark)
  | remove(AnyRoll)

pub fn as_marked_edit(step: MarkedStep) -> MarkedEdit {
  match step {
    :roll(mark) => :roll(as_mark(mark))
    :change(roll, mark) => :change(roll, as_mark(mark))
    :insert(roll, mark) => :insert(roll, as_mark(mark))
    :remove(roll) => :remove(roll)
  }
}

test "a game that's corrected in marks agrees with the model" (
  balls: [Ball; 21],
  unbowled: Played,
  corrections: List<(MarkedStep, MarkedStep?)>,
) {
  rolls = whole_game(balls)
  var game = Game.of(rolls[..rolls.size - unbowled])
  for (first, second) in corrections {
    var steps: List<MarkedEdit> = [as_marked_edit(first)]
    if second is some(step) { steps.push(as_marked_edit(step)) }
    compare_in_marks(edit game, steps)
  }
}

fn compare_by_frame(edit game: Game, steps: [FrameEdit]) {
  var wanted_refusal: FrameRefusal? = none
  wanted = corrected_by_frame(game.rolls, steps) catch e {
    wanted_refusal = e
    copy game.rolls
  }

  var refusal: FrameRefusal? = none
  game.apply_frames(steps) catch e { refusal = e }

  expect refusal == wanted_refusal
  expect refusal.map(reason => "{reason}") == wanted_refusal.map(reason => frame_wording_of(reason))
  expect game.rolls == wanted
}

test "frames of up to four marks agree with the model, in and around the tenth" {
  bowled = each(List.filled(9, 10), List.filled(12, 10), List.filled(19, 4))
  frame = each(9, 10, 11)
  var frames: List<List<Mark>> = [[]]
  for _ in 0..=4 {
    for marks in frames {
      var game = Game.of(bowled)
      compare_by_frame(edit game, [:change(frame, marks)])
      game = Game.of(bowled)
      compare_by_frame(edit game, [:insert(frame, marks)])
    }

    frames = frames.flat_map(marks => telling_marks.map(mark => marks + [mark]))
  }
}

type AnyFrame = Int where 0 <= it <= 12
type FirstBall = Int where 0 <= it <= 9

// Most of these are good frames, since marks that were drawn freely would seldom be accepted.
pub type DrawnFrame =
  | strike
  | spare(FirstBall)
  | open(FirstBall, FirstBall)
  | free(AnyMark, List<AnyMark>)

pub type FrameStep = change(AnyFrame, DrawnFrame) | insert(AnyFrame, DrawnFrame) | remove(AnyFrame)

fn as_marks(frame: DrawnFrame) -> List<Mark> {
  match frame {
    :strike => [:strike]
    :spare(first) => [:pins(first), :spare]
    :open(first, second) => [:pins(first), :pins(second % (10 - first))]
    :free(first, rest) => [as_mark(first)] + rest.map(mark => as_mark(mark))
  }
}

pub fn as_frame_edit(step: FrameStep) -> FrameEdit {
  match step {
    :change(frame, drawn) => :change(frame, as_marks(drawn))
    :insert(frame, drawn) => :insert(frame, as_marks(drawn))
    :remove(frame) => :remove(frame)
  }
}

test "a game that's corrected by frame agrees with the model" (
  balls: [Ball; 21],
  unbowled: Played,
  corrections: List<(FrameStep, FrameStep?)>,
) {
  rolls = whole_game(balls)
  var game = Game.of(rolls[..rolls.size - unbowled])
  for (first, second) in corrections {
    var steps: List<FrameEdit> = [as_frame_edit(first)]
    if second is some(step) { steps.push(as_frame_edit(step)) }
    compare_by_frame(edit game, steps)
  }
}
