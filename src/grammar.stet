// What a typed line means, as README.md and NOTES.md give it, for the command's claims to be proved
// against. None of this runs, and it shares no code with the parser, so that one slip can't change
// both.
import ../bowling { FrameEdit, Mark, MarkedEdit }
import ./commands { Unreadable }

pub spec type Request = blank | by_roll(List<MarkedEdit>) | by_frame(List<FrameEdit>)

// What a line asks for. The first command that can't be read fails the whole line, and after that,
// so does having both kinds.
pub spec fn line_request(line: [u8]) -> Request fails Unreadable {
  steps = joined_edits(line.parts(';'))
  if steps.by_roll.size > 0 and steps.by_frame.size > 0 { fail :mixed }
  if steps.by_roll.size > 0 { return :by_roll(steps.by_roll) }
  if steps.by_frame.size > 0 { :by_frame(steps.by_frame) } else { :blank }
}

// The edits of some commands in turn, which may be of both kinds.
pub spec data Edits { by_roll: List<MarkedEdit>, by_frame: List<FrameEdit> }

pub spec fn joined_edits(parts: [List<u8>]) -> Edits fails Unreadable {
  require every part in parts { part.size <= Size.max_items() }

  first = parts.first() else return Edits { by_roll: [], by_frame: [] }
  own = command_edits(first)
  rest = joined_edits(parts[1..])
  Edits { by_roll: own.by_roll + rest.by_roll, by_frame: own.by_frame + rest.by_frame }
}

pub spec fn command_edits(command: [u8]) -> Edits fails Unreadable {
  require command.size <= Size.max_items()

  words = command.word_list()
  proof words_fit_in_their_command(command)
  if is_frame_command(words) { return Edits { by_roll: [], by_frame: [frame_edit(words)] } }
  Edits { by_roll: roll_edits(words), by_frame: [] }
}

pub spec fn is_frame_command(words: [List<u8>]) -> Bool {
  words.size >= 2
    and (words[0] == "change" or words[0] == "insert" or words[0] == "remove")
    and words[1] == "frame"
}

pub spec fn frame_edit(words: [List<u8>]) -> FrameEdit fails Unreadable {
  require is_frame_command(words), bytes_in(words) <= Size.max_items()

  is_frame_and_more = words.size >= 4 and is_number(words[2])
  if words[0] == "change" {
    if not is_frame_and_more { fail :bad_change_frame }
    if not are_rolls(words[3..]) { fail first_problem(words[3..], :bad_change_frame) }
    FrameEdit.change(frame: number(words[2]), marks: marks(words[3..]))
  } else if words[0] == "insert" {
    if not is_frame_and_more { fail :bad_insert_frame }
    if not are_rolls(words[3..]) { fail first_problem(words[3..], :bad_insert_frame) }
    FrameEdit.insert(frame: number(words[2]), marks: marks(words[3..]))
  } else {
    if not (words.size == 3 and is_number(words[2])) { fail :bad_remove_frame }
    FrameEdit.remove(frame: number(words[2]))
  }
}

pub spec fn roll_edits(words: [List<u8>]) -> [MarkedEdit] fails Unreadable {
  name = words.first() else return []
  operands = words[1..]
  is_roll_and_pins =
    operands.size == 2 and is_number(operands[0]) and is_mark_or_number(operands[1])
  if name == "roll" {
    if operands.size == 0 { fail :bad_roll }
    if not are_rolls(operands) { fail first_problem(operands, :bad_roll) }
    marks(operands).map(pins => MarkedEdit.roll(pins))
  } else if name == "change" {
    if not is_roll_and_pins { fail :bad_change }
    [MarkedEdit.change(roll: number(operands[0]), pins: mark(operands[1]))]
  } else if name == "insert" {
    if not is_roll_and_pins { fail :bad_insert }
    [MarkedEdit.insert(roll: number(operands[0]), pins: mark(operands[1]))]
  } else if name == "remove" {
    if not (operands.size == 1 and is_number(operands[0])) { fail :bad_remove }
    [MarkedEdit.remove(roll: number(operands[0]))]
  } else {
    fail :unknown_command
  }
}

// Whether these words can be the `PINS...` of a command.
pub spec fn are_rolls(words: [List<u8>]) -> Bool {
  every word in words { is_readable(word) }
}

// The first unreadable word gives the reason.
pub spec fn first_problem(words: [List<u8>], usage: Unreadable) -> Unreadable {
  word = words.first() else return usage
  if is_readable(word) { first_problem(words[1..], usage) } else { word_problem(word, usage) }
}

pub spec fn marks(words: [List<u8>]) -> [Mark] {
  claim result.size >= words.size
  claim if are_rolls(words) { result.size <= bytes_in(words) }

  last = words.last() else return []
  marks(words[..words.size - 1]) + word_marks(last)
}

pub spec fn bytes_in(words: [List<u8>]) -> Int { words.sum(word => word.size) }

// So a command never has more marks than a list can hold.
pub proof fn words_fit_in_their_command(command: [u8]) {
  claim bytes_in(command.word_list()) <= command.size
}

// The rules for one word of `PINS...` begin here. It's one roll, or several, or else it's refused.
pub spec fn is_readable(word: [u8]) -> Bool { is_one_roll(word) or is_several_rolls(word) }

// A lone mark or digit, `10`, or a number like `+7`.
spec fn is_one_roll(word: [u8]) -> Bool {
  (word.size == 1 or word == "10" or word.first() == '+')
    and is_mark_or_number(word)
    and not has_stray_zero(word)
}

// Each character is a roll, even if the word looks like a number, as `81` and `-581` do.
pub spec fn is_several_rolls(word: [u8]) -> Bool {
  word.size >= 2
    and (every character in word { character != '0' and is_mark_or_number([character]) })
    and not has_unclear_dash(word)
}

// In a word like `05`, the 0 could be a miss, or could be part of a number.
pub spec fn has_stray_zero(word: [u8]) -> Bool {
  not (word == "0" or word == "10") and any character in word { character == '0' }
}

// In a word like `7-2`, the dash could be a miss, or could just come between two balls.
spec fn has_unclear_dash(word: [u8]) -> Bool {
  word.size == 3 and '1' <= word[0] <= '9' and word[1] == '-' and '1' <= word[2] <= '9'
}

// The rolls of a word that's readable.
pub spec fn word_marks(word: [u8]) -> [Mark] {
  if is_several_rolls(word) { word.map(character => mark([character])) } else { [mark(word)] }
}

// Why a word isn't readable, which is the command's `usage` unless it has a reason of its own.
pub spec fn word_problem(word: [u8], usage: Unreadable) -> Unreadable {
  if has_stray_zero(word) { return :stray_zero }
  if has_unclear_dash(word) { :unclear_dash } else { usage }
}

// Whether a word can be the one `PINS` of a change or an insert by roll, where any number will do.
pub spec fn is_mark_or_number(word: [u8]) -> Bool {
  word == "X" or word == "x" or word == "/" or word == "-" or is_number(word)
}

pub spec fn mark(word: [u8]) -> Mark {
  if word == "X" or word == "x" { return :strike }
  if word == "/" { return :spare }
  if word == "-" { :pins(0) } else { :pins(number(word)) }
}

// Decimal digits with an optional sign, whose value fits in 64 bits.
pub spec fn is_number(word: [u8]) -> Bool {
  parsed_int(word) is some(value) and Int.min_value() <= value <= Int.max_value()
}

pub spec fn number(word: [u8]) -> Int {
  claim Int.min_value() <= result <= Int.max_value()

  if is_number(word) { parsed_int(word) else 0 } else { 0 }
}
