// What a typed line means, as README.md and NOTES.md give it, for the command's claims to be proved
// against. None of this runs, and it shares no code with the parser, so that one slip can't change
// both.
import ../bowling { Edit }
import ./commands { Unreadable }

// The edits of each command in turn. The first command that can't be read fails the whole line.
pub spec fn line_edits(line: [u8]) -> [Edit] fails Unreadable { joined_edits(line.parts(';')) }

pub spec fn joined_edits(parts: [List<u8>]) -> [Edit] fails Unreadable {
  first = parts.first() else return []
  command_edits(first.word_list()) + joined_edits(parts[1..])
}

pub spec fn command_edits(words: [List<u8>]) -> [Edit] fails Unreadable {
  name = words.first() else return []
  operands = words[1..]
  are_numbers = every word in operands { is_number(word) }
  if name == "roll" {
    if not (are_numbers and operands.size >= 1) { fail :bad_roll }
    operands.map(word => Edit.roll(number(word)))
  } else if name == "change" {
    if not (are_numbers and operands.size == 2) { fail :bad_change }
    [Edit.change(roll: number(operands[0]), pins: number(operands[1]))]
  } else if name == "insert" {
    if not (are_numbers and operands.size == 2) { fail :bad_insert }
    [Edit.insert(roll: number(operands[0]), pins: number(operands[1]))]
  } else if name == "remove" {
    if not (are_numbers and operands.size == 1) { fail :bad_remove }
    [Edit.remove(roll: number(operands[0]))]
  } else {
    fail :unknown_command
  }
}

// Decimal digits with an optional sign, whose value fits in 64 bits.
pub spec fn is_number(word: [u8]) -> Bool {
  parsed_int(word) is some(value) and Int.min_value() <= value <= Int.max_value()
}

pub spec fn number(word: [u8]) -> Int {
  claim Int.min_value() <= result <= Int.max_value()

  if is_number(word) { parsed_int(word) else 0 } else { 0 }
}
