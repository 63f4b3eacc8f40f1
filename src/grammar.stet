// What a typed line means, as README.md and NOTES.md give it, for the command's claims to be proved
// against. None of this runs, and it shares no code with the parser, so that one slip can't change
// both.
import ../bowling { Mark, MarkedEdit }
import ./commands { Unreadable }

// The edits of each command in turn. The first command that can't be read fails the whole line.
pub spec fn line_edits(line: [u8]) -> [MarkedEdit] fails Unreadable {
  joined_edits(line.parts(';'))
}

pub spec fn joined_edits(parts: [List<u8>]) -> [MarkedEdit] fails Unreadable {
  first = parts.first() else return []
  command_edits(first.word_list()) + joined_edits(parts[1..])
}

pub spec fn command_edits(words: [List<u8>]) -> [MarkedEdit] fails Unreadable {
  name = words.first() else return []
  operands = words[1..]
  is_roll_and_pins = operands.size == 2 and is_number(operands[0]) and is_pins(operands[1])
  if name == "roll" {
    if not (operands.size >= 1 and every word in operands { is_pins(word) }) { fail :bad_roll }
    operands.map(word => MarkedEdit.roll(mark(word)))
  } else if name == "change" {
    if not is_roll_and_pins { fail :bad_change }
    [MarkedEdit.change(roll: number(operands[0]), pins: mark(operands[1]))]
  } else if name == "insert" {
    if not is_roll_and_pins { fail :bad_insert }
    [MarkedEdit.insert(roll: number(operands[0]), pins: mark(operands[1]))]
  } else if name == "remove" {
    if not (operands.size == 1 and is_number(operands[0])) { fail :bad_remove }
    [MarkedEdit.remove(roll: number(operands[0]))]
  } else {
    fail :unknown_command
  }
}

pub spec fn is_pins(word: [u8]) -> Bool {
  word == "X" or word == "x" or word == "/" or word == "-" or is_number(word)
}

pub spec fn mark(word: [u8]) -> Mark {
  if word == "X" or word == "x" { return :strike }
  if word == "/" { return :spare }
  if word == "-" { :pins(0) } else { :pins(number(word)) }
}

// Decimal digits with an optional sign, whose value fits in 64 bits.
pub spec fn is_number(word: [u8]) -> Bool {
  parsed_int(word) is some(value) and Int.min_value() <= value <= Int.max_value()
}

pub spec fn number(word: [u8]) -> Int {
  claim Int.min_value() <= result <= Int.max_value()

  if is_number(word) { parsed_int(word) else 0 } else { 0 }
}
