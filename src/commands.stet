// Reads the lines that a scorekeeper types.
import ../bowling { Mark, MarkedEdit }
import ./grammar

pub table Unreadable | message: Str {
  unknown_command    | "expected roll, change, insert or remove"
  bad_roll           | "expected: roll PINS..."
  bad_change         | "expected: change ROLL PINS"
  bad_insert         | "expected: insert ROLL PINS"
  bad_remove         | "expected: remove ROLL"
}

// Returns the edits on a line, whose commands are separated by semicolons. A blank line has none.
// Whether the numbers and marks make sense is for the library to say.
pub fn parse(line: [u8]) -> List<MarkedEdit> fails Unreadable {
  claim if succeeds { result == grammar.line_edits(line) }
  claim if fails problem { grammar.line_edits(line) fails problem }

  var steps = List<MarkedEdit>()
  for command in line.split(';') {
    spec whole = grammar.line_edits(line)
    spec rest = grammar.joined_edits(_rest.remaining())

    invariant if rest succeeds { whole == steps + rest }
    invariant if rest fails problem { whole fails problem }

    steps.append(parse_command(command.words().list()))
  }

  steps
}

fn parse_command(words: [[u8]]) -> List<MarkedEdit> fails Unreadable {
  claim if succeeds { result == grammar.command_edits(words) }
  claim if fails problem { grammar.command_edits(words) fails problem }

  name = words.first() else return []

  // A roll's number is read as pins are, but can't be a mark.
  number = words.get(1)?.to_int()
  match (name.utf8(), number, parse_marks(words[1..])) {
    (some("roll"), _, some(marks)) if not marks.is_empty() =>
      marks.map(mark => MarkedEdit.roll(mark))
    (some("change"), some(roll), some([_, mark])) => [:change(roll, mark)]
    (some("insert"), some(roll), some([_, mark])) => [:insert(roll, mark)]
    (some("remove"), some(roll), some([_])) => [:remove(roll)]
    (some("roll"), _, _) => fail :bad_roll
    (some("change"), _, _) => fail :bad_change
    (some("insert"), _, _) => fail :bad_insert
    (some("remove"), _, _) => fail :bad_remove
    else => fail :unknown_command
  }
}

fn parse_marks(words: [[u8]]) -> List<Mark>? {
  claim (result is not none) == every word in words { grammar.is_pins(word) }
  claim if result is some(marks) { marks == words.map(word => grammar.mark(word)) }

  var marks = List<Mark>()
  for word in words { marks.push(try parse_mark(word)) }
  marks
}

fn parse_mark(word: [u8]) -> Mark? {
  claim (result is not none) == grammar.is_pins(word)
  claim if result is some(mark) { mark == grammar.mark(word) }

  match word {
    ['X'] | ['x'] => :strike
    ['/'] => :spare
    ['-'] => :pins(0)
    else => :pins(try word.to_int())
  }
}
