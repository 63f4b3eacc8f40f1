// The rules of ten-pin bowling, written from SPEC.md for the library's claims to be proved against.
// None of this runs, and it shares no code with the library, so that one slip can't change both.
//
// Frames count from 1, and positions in `rolls` from 0.
import ./notation { Mark }

// A roll that hasn't been bowled has knocked nothing down.
pub spec fn pins_at(rolls: [Int], at: Int) -> Int { rolls.get(at) else 0 }

pub spec fn is_strike(rolls: [Int], start: Int) -> Bool { pins_at(rolls, start) == 10 }

pub spec fn is_spare(rolls: [Int], start: Int) -> Bool {
  not is_strike(rolls, start) and pins_at(rolls, start) + pins_at(rolls, start + 1) == 10
}

// The position of a frame's first roll. A strike ends a frame, and any other frame has two rolls.
pub spec fn frame_start(rolls: [Int], frame: Int) -> Int {
  claim if frame >= 1 { frame - 1 <= result <= 2 * (frame - 1) }

  if frame <= 1 { return 0 }
  previous = frame_start(rolls, frame - 1)
  if is_strike(rolls, previous) { previous + 1 } else { previous + 2 }
}

// How many rolls the whole game has. A strike or a spare extends the tenth frame to three.
pub spec fn game_length(rolls: [Int]) -> Int {
  tenth = frame_start(rolls, 10)
  if is_strike(rolls, tenth) or is_spare(rolls, tenth) { tenth + 3 } else { tenth + 2 }
}

// Two rolls at a fresh rack share its ten pins, unless the first one clears it.
pub spec fn fits_rack(rolls: [Int], start: Int) -> Bool {
  is_strike(rolls, start) or pins_at(rolls, start) + pins_at(rolls, start + 1) <= 10
}

// Whether these rolls are a whole game, or the beginning of one.
pub spec fn is_possible(rolls: [Int]) -> Bool {
  tenth = frame_start(rolls, 10)
  (every pins in rolls { 0 <= pins <= 10 })
    and (every frame in 1..=10 { fits_rack(rolls, frame_start(rolls, frame)) })
    and (if is_strike(rolls, tenth) { fits_rack(rolls, tenth + 1) })
    and rolls.size <= game_length(rolls)
}

// The position just after a frame's own rolls, once it has been bowled in full.
pub spec fn frame_end(rolls: [Int], frame: Int) -> Int {
  if frame < 10 { frame_start(rolls, frame + 1) } else { game_length(rolls) }
}

// A frame's own rolls so far. One that hasn't begun has none.
pub spec fn frame_rolls(rolls: [Int], frame: Int) -> [Int] {
  start = frame_start(rolls, frame)
  end = min(frame_end(rolls, frame), rolls.size)
  if 0 <= start < end { rolls[start..end] } else { [] }
}

// The pins that the roll at `at` faces, in a frame that began at `start`. They're reset whenever
// all are down.
pub spec fn standing(rolls: [Int], start: Int, at: Int) -> Int {
  decreases max(at - start, 0)

  if at <= start { return 10 }
  left = standing(rolls, start, at - 1) - pins_at(rolls, at - 1)
  if left == 0 { 10 } else { left }
}

// A strike waits for the next two rolls, a spare for the next one, and any other frame for its own.
pub spec fn is_settled(rolls: [Int], frame: Int) -> Bool {
  start = frame_start(rolls, frame)
  if is_strike(rolls, start) { return (start + 1) + 2 <= rolls.size }
  if is_spare(rolls, start) { return (start + 2) + 1 <= rolls.size }
  start + 2 <= rolls.size
}

pub spec fn points(rolls: [Int], frame: Int) -> Int {
  start = frame_start(rolls, frame)
  if is_strike(rolls, start) {
    return 10 + pins_at(rolls, start + 1) + pins_at(rolls, start + 2)
  }

  if is_spare(rolls, start) { return 10 + pins_at(rolls, start + 2) }
  pins_at(rolls, start) + pins_at(rolls, start + 1)
}

pub spec fn running_total(rolls: [Int], frame: Int) -> Int {
  if frame < 1 { 0 } else { running_total(rolls, frame - 1) + points(rolls, frame) }
}

// Whether the ball after these rolls is the second at its rack. Otherwise it has a fresh one.
pub spec fn is_second_ball_next(rolls: [Int]) -> Bool {
  last = rolls.last() else return false
  0 <= last < 10 and not is_second_ball_next(rolls[..rolls.size - 1])
}

// The pins that the ball after these rolls faces.
pub spec fn pins_left(rolls: [Int]) -> Int {
  if is_second_ball_next(rolls) { 10 - pins_at(rolls, rolls.size - 1) } else { 10 }
}

// Whether `marks` has a strike or a spare for each roll that clears its rack, and else its pins.
pub spec fn is_written_as(rolls: [Int], marks: [Mark]) -> Bool {
  marks.size == rolls.size and every at, mark in marks { is_mark_for(mark, rolls[at], rolls[..at]) }
}

pub spec fn is_mark_for(mark: Mark, pins: Int, earlier: [Int]) -> Bool {
  match mark {
    :pins(count) => count == pins and pins != pins_left(earlier)
    :strike => pins == 10 and not is_second_ball_next(earlier)
    :spare => pins == pins_left(earlier) and is_second_ball_next(earlier)
  }
}

// A strike is only the first ball at a fresh rack, and a spare is only the second ball at a rack.
pub spec fn is_in_place(mark: Mark, earlier: [Int]) -> Bool {
  match mark {
    :pins(_) => true
    :strike => not is_second_ball_next(earlier)
    :spare => is_second_ball_next(earlier)
  }
}

pub spec fn are_in_place(marks: [Mark]) -> Bool {
  every at, mark in marks { is_in_place(mark, pins_of(marks[..at])) }
}

// The rolls that some marks stand for. A strike or a spare is all the pins that are left.
pub spec fn pins_of(marks: [Mark]) -> [Int] {
  claim result.size == marks.size

  last = marks.last() else return []
  earlier = pins_of(marks[..marks.size - 1])
  earlier + [if last is :pins(count) { count } else { pins_left(earlier) }]
}

// Whether these marks are a whole game, or the beginning of one.
pub spec fn is_possible_as_marked(marks: [Mark]) -> Bool {
  are_in_place(marks) and is_possible(pins_of(marks))
}

// How many rolls a frame has once it's finished, if it begins with these.
pub spec fn frame_length(rolls: [Int], frame: Int) -> Int {
  if frame < 10 {
    return if is_strike(rolls, 0) { 1 } else { 2 }
  }

  if is_strike(rolls, 0) or is_spare(rolls, 0) { 3 } else { 2 }
}

// Whether these marks are the whole of this frame, or the beginning of it.
pub spec fn fits_frame(marks: [Mark], frame: Int) -> Bool {
  rolls = pins_of(marks)
  are_in_place(marks)
    and (every pins in rolls { 0 <= pins <= 10 })
    and fits_rack(rolls, 0)
    and (if is_strike(rolls, 0) { fits_rack(rolls, 1) })
    and rolls.size <= frame_length(rolls, frame)
}

// There are ten frames at most, each possible in its place, and only the last may be unfinished.
pub spec fn are_good_frames(frames: [List<Mark>]) -> Bool {
  every index, marks in frames { is_good_frame(marks, index + 1, index + 1 == frames.size) }
}

pub spec fn is_good_frame(marks: [Mark], frame: Int, is_last: Bool) -> Bool {
  frame <= 10
    and marks.size >= 1
    and fits_frame(marks, frame)
    and (is_last or marks.size == frame_length(pins_of(marks), frame))
}

// Whether the rules split `rolls` into exactly these frames.
pub spec fn has_frames(rolls: [Int], frames: [List<Mark>]) -> Bool {
  frames.size <= 10 and every frame in 1..=10 {
    frame_rolls(rolls, frame) == if frame <= frames.size { pins_of(frames[frame - 1]) } else { [] }
  }
}
