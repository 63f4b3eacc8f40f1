// Reads the lines that a scorekeeper types.
import ../bowling { Edit }
import ./grammar

pub table Unreadable | message: Str {
  unknown_command    | "expected roll, change, insert or remove"
  bad_roll           | "expected: roll PINS..."
  bad_change         | "expected: change ROLL PINS"
  bad_insert         | "expected: insert ROLL PINS"
  bad_remove         | "expected: remove ROLL"
}

// Returns the edits on a line, whose commands are separated by semicolons. A blank line has none.
// Whether the numbers make sense is for the library to say.
pub fn parse(line: [u8]) -> List<Edit> fails Unreadable {
  claim if succeeds { result == grammar.line_edits(line) }
  claim if fails problem { grammar.line_edits(line) fails problem }

  var steps = List<Edit>()
  for command in line.split(';') {
    spec whole = grammar.line_edits(line)
    spec rest = grammar.joined_edits(_rest.remaining())

    invariant if rest succeeds { whole == steps + rest }
    invariant if rest fails problem { whole fails problem }

    steps.append(parse_command(command.words().list()))
  }

  steps
}

fn parse_command(words: [[u8]]) -> List<Edit> fails Unreadable {
  claim if succeeds { result == grammar.command_edits(words) }
  claim if fails problem { grammar.command_edits(words) fails problem }

  name = words.first() else return []
  operands = parse_numbers(words[1..])
  match (name.utf8(), operands) {
    (some("roll"), some(rolls)) if not rolls.is_empty() => rolls.map(pins => Edit.roll(pins))
    (some("change"), some([roll, pins])) => [:change(roll, pins)]
    (some("insert"), some([roll, pins])) => [:insert(roll, pins)]
    (some("remove"), some([roll])) => [:remove(roll)]
    (some("roll"), _) => fail :bad_roll
    (some("change"), _) => fail :bad_change
    (some("insert"), _) => fail :bad_insert
    (some("remove"), _) => fail :bad_remove
    else => fail :unknown_command
  }
}

fn parse_numbers(words: [[u8]]) -> List<Int>? {
  claim (result is not none) == every word in words { grammar.is_number(word) }
  claim if result is some(numbers) { numbers == words.map(word => grammar.number(word)) }

  var numbers = List<Int>()
  for word in words { numbers.push(try word.to_int()) }
  numbers
}
