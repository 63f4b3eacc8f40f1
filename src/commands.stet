// Reads the lines that a scorekeeper types.
import ../bowling { FrameEdit, Mark, MarkedEdit }
import ./grammar

pub table Unreadable | message: Str {
  unknown_command    | "expected roll, change, insert or remove"
  bad_roll           | "expected: roll PINS..."
  bad_change         | "expected: change ROLL PINS"
  bad_insert         | "expected: insert ROLL PINS"
  bad_remove         | "expected: remove ROLL"
  bad_change_frame   | "expected: change frame N PINS..."
  bad_insert_frame   | "expected: insert frame N PINS..."
  bad_remove_frame   | "expected: remove frame N"
  stray_zero         | "only the words 0 and 10 may have a 0 in them: write a miss as -"
  unclear_dash       | "a word like 7-2 is unclear: write 72, or 7- 2 if the - is a miss"
  mixed              | "commands by frame and by roll can't be mixed in one line"
}

// What a line asks for. It's blank if it has no commands.
pub type Request = blank | by_roll(List<MarkedEdit>) | by_frame(List<FrameEdit>)

// Reads a line, whose commands are separated by semicolons. Whether the numbers and marks make
// sense is for the library to say.
pub fn parse(line: [u8]) -> Request fails Unreadable {
  claim if succeeds {
    grammar.line_request(line) returns wanted and is_same(result, wanted)
  }

  claim if fails problem { grammar.line_request(line) fails problem }

  // Every command is read before the kinds are compared, since an unreadable one is the first
  // reason.
  var by_roll = List<MarkedEdit>(), by_frame = List<FrameEdit>()
  for command in line.split(';') {
    spec whole = grammar.joined_edits(line.parts(';'))
    spec rest = grammar.joined_edits(_rest.remaining())

    invariant if rest succeeds { whole.by_roll == by_roll + rest.by_roll }
    invariant if rest succeeds { whole.by_frame == by_frame + rest.by_frame }
    invariant if rest fails problem { whole fails problem }

    words = command.words().list()
    proof grammar.words_fit_in_their_command(command)
    if parse_frame_command(words) is some(step) {
      by_frame.push(step)
    } else {
      by_roll.append(parse_roll_command(words))
    }
  }

  match (by_roll.size, by_frame.size) {
    (0, 0) => :blank
    (_, 0) => :by_roll(by_roll)
    (0, _) => :by_frame(by_frame)
    else => fail :mixed
  }
}

// The grammar has a type of its own, since its lists have no size limit.
spec fn is_same(request: Request, wanted: grammar.Request) -> Bool {
  match request {
    :blank => wanted is :blank
    :by_roll(steps) => wanted is :by_roll(same) and same == steps
    :by_frame(steps) => wanted is :by_frame(same) and same == steps
  }
}

// Returns none for any command but a change, insert or remove of a frame.
fn parse_frame_command(words: [[u8]]) -> FrameEdit? fails Unreadable {
  proved require grammar.bytes_in(words) <= Size.max_items()
  claim if succeeds { (result is not none) == grammar.is_frame_command(words) }
  claim if succeeds and result is some(step) { step == grammar.frame_edit(words) }
  claim if fails problem {
    grammar.is_frame_command(words) and grammar.frame_edit(words) fails problem
  }

  if words.size < 2 or words[1] != "frame" { return none }
  number = words.get(2)?.to_int()
  match (words[0].utf8(), number) {
    (some("change"), some(frame)) => :change(frame, parse_marks(words[3..], :bad_change_frame))
    (some("insert"), some(frame)) => :insert(frame, parse_marks(words[3..], :bad_insert_frame))
    (some("remove"), some(frame)) if words.size == 3 => :remove(frame)
    (some("change"), _) => fail :bad_change_frame
    (some("insert"), _) => fail :bad_insert_frame
    (some("remove"), _) => fail :bad_remove_frame
    else => none
  }
}

fn parse_roll_command(words: [[u8]]) -> List<MarkedEdit> fails Unreadable {
  claim if succeeds { result == grammar.roll_edits(words) }
  claim if fails problem { grammar.roll_edits(words) fails problem }

  name = words.first() else return []
  number = words.get(1)?.to_int()
  one_roll = if words.size == 3 { parse_mark_or_number(words[2]) } else { none }
  match (name.utf8(), number, one_roll) {
    (some("roll"), _, _) => parse_marks(words[1..], :bad_roll).map(mark => MarkedEdit.roll(mark))
    (some("change"), some(roll), some(mark)) => [:change(roll, mark)]
    (some("insert"), some(roll), some(mark)) => [:insert(roll, mark)]
    (some("remove"), some(roll), _) if words.size == 2 => [:remove(roll)]
    (some("change"), _, _) => fail :bad_change
    (some("insert"), _, _) => fail :bad_insert
    (some("remove"), _, _) => fail :bad_remove
    else => fail :unknown_command
  }
}

// Returns a mark for each roll in a command's `PINS...`. It fails with the command's `usage` if
// there are no words, or at one that has no better reason to be refused.
fn parse_marks(words: [[u8]], usage: Unreadable) -> List<Mark> fails Unreadable {
  claim succeeds == (words.size > 0 and grammar.are_rolls(words))
  claim if succeeds { result == grammar.marks(words) }
  claim if fails problem { problem == grammar.first_problem(words, usage) }

  if words.is_empty() { fail usage }
  var marks = List<Mark>()
  for word in words { add_word(edit marks, word, usage) }

  marks
}

// Adds the marks of one word in `PINS...`. All the rules for such a word are here.
fn add_word(edit marks: List<Mark>, word: [u8], usage: Unreadable) fails Unreadable {
  claim succeeds == grammar.is_readable(word)
  claim if succeeds { marks == old marks + grammar.word_marks(word) }
  claim if fails problem { problem == grammar.word_problem(word, usage) }

  // Nothing tells whether `05` is one roll or two, or whether the dash in `7-2` is a miss.
  if word.has('0') and word != "0" and word != "10" { fail :stray_zero }
  if word is ['1'..='9', '-', '1'..='9'] { fail :unclear_dash }

  if word.size >= 2 and word.all(byte => byte is 'X' | 'x' | '/' | '-' | '1'..='9') {
    // Closed-up marks are a roll each, even if they look like a number, as `81` does.
    for at in 0..word.size {
      invariant marks == old marks + grammar.word_marks(word)[..at]

      marks.push(parse_mark_or_number(word[at..at + 1]) else fail usage)
    }
  } else {
    // Any other word has to be one roll: a lone mark or digit, `10`, or a number with a `+`.
    marks.push(parse_mark_or_number(word) else fail usage)
  }
}

// Reads a whole word as one roll, so here `81` is eighty-one pins.
fn parse_mark_or_number(word: [u8]) -> Mark? {
  claim (result is not none) == grammar.is_mark_or_number(word)
  claim if result is some(mark) { mark == grammar.mark(word) }

  match word {
    ['X'] | ['x'] => :strike
    ['/'] => :spare
    ['-'] => :pins(0)
    else => :pins(try word.to_int())
  }
}
