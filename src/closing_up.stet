// What closing up the marks must never do to a scorekeeper, whatever the grammar says of a word.
import ./commands { Unreadable }
import ./grammar

// Whether word number `at`, from 0, is among the `PINS...` of a command.
spec fn is_among_pins(words: [List<u8>], at: Int) -> Bool {
  1 <= at < words.size and (words[0] == "roll" or (at >= 3 and grammar.is_frame_command(words)))
}

spec fn characters(word: [u8]) -> [List<u8>] { word.map(character => [character]) }

// Whether `spaced` is the same command as `closed`, but with spaces between the rolls of one word.
spec fn is_spaced_out(closed: [u8], spaced: [u8], at: Int) -> Bool {
  words = closed.word_list()
  is_among_pins(words, at)
    and grammar.is_several_rolls(words[at])
    and spaced.word_list() == words[..at] + characters(words[at]) + words[at + 1..]
}

// Two lines that differ only in that way ask for the same edits, or are unreadable for the same
// reason. The command's answer depends on nothing else in a line.
pub proof fn spaces_between_rolls_change_nothing(closed: [u8], spaced: [u8], at: Int) {
  require closed.size <= Size.max_items(), spaced.size <= Size.max_items()
  require are_alike(closed.parts(';'), spaced.parts(';'), at)
  claim if grammar.line_request(closed) returns request {
    grammar.line_request(spaced) returns same and same == request
  }

  claim if grammar.line_request(closed) fails problem { grammar.line_request(spaced) fails problem }

  alike_commands_join_alike(closed.parts(';'), spaced.parts(';'), at)
}

spec fn are_alike(closed: [List<u8>], spaced: [List<u8>], at: Int) -> Bool {
  closed.size == spaced.size and every index, command in closed {
    command == spaced[index] or is_spaced_out(command, spaced[index], at)
  }
}

proof fn alike_commands_join_alike(closed: [List<u8>], spaced: [List<u8>], at: Int) {
  require every command in closed { command.size <= Size.max_items() }
  require every command in spaced { command.size <= Size.max_items() }
  require are_alike(closed, spaced, at)
  claim if grammar.joined_edits(closed) returns steps {
    grammar.joined_edits(spaced) returns same and same == steps
  }

  claim if grammar.joined_edits(closed) fails problem { grammar.joined_edits(spaced) fails problem }

  if closed.size > 0 {
    if closed[0] != spaced[0] { a_spaced_command_is_the_same(closed[0], spaced[0], at) }
    alike_commands_join_alike(closed[1..], spaced[1..], at)
  }
}

proof fn a_spaced_command_is_the_same(closed: [u8], spaced: [u8], at: Int) {
  require closed.size <= Size.max_items(), spaced.size <= Size.max_items()
  require is_spaced_out(closed, spaced, at)
  claim if grammar.command_edits(closed) returns steps {
    grammar.command_edits(spaced) returns same and same == steps
  }

  claim if grammar.command_edits(closed) fails problem {
    grammar.command_edits(spaced) fails problem
  }

  words = closed.word_list()
  start = if words[0] == "roll" { 1 } else { 3 }
  spaced_words_are_the_same(words[start..at], words[at], words[at + 1..])
}

proof fn spaced_words_are_the_same(front: [List<u8>], word: [u8], back: [List<u8>]) {
  require grammar.is_several_rolls(word)
  claim grammar.are_rolls(front + [word] + back)
    == grammar.are_rolls(front + characters(word) + back)
  claim grammar.marks(front + [word] + back) == grammar.marks(front + characters(word) + back)
  claim every usage: Unreadable {
    grammar.first_problem(front + [word] + back, usage)
      == grammar.first_problem(front + characters(word) + back, usage)
  }

  readable_words_give_no_reason(front, [word], back)
  readable_words_give_no_reason(front, characters(word), back)
  each_character_is_a_mark(word)
  marks_join(front, [word])
  marks_join(front, characters(word))
}

proof fn readable_words_give_no_reason(front: [List<u8>], middle: [List<u8>], back: [List<u8>]) {
  require grammar.are_rolls(middle)
  claim every usage: Unreadable {
    grammar.first_problem(front + middle + back, usage)
      == grammar.first_problem(front + back, usage)
  }

  if front.size > 0 {
    readable_words_give_no_reason(front[1..], middle, back)
  } else if middle.size > 0 {
    readable_words_give_no_reason(front, middle[1..], back)
  }
}

proof fn each_character_is_a_mark(word: [u8]) {
  claim grammar.marks(characters(word)) == word.map(character => grammar.mark([character]))

  if word.size > 0 { each_character_is_a_mark(word[..word.size - 1]) }
}

proof fn marks_join(front: [List<u8>], back: [List<u8>]) {
  claim grammar.marks(front + back) == grammar.marks(front) + grammar.marks(back)
}

// A number of pins that a roll could have is never split into other rolls. It's refused if it has a
// stray 0, as `07` does, and is otherwise just that roll.
pub proof fn a_possible_count_is_one_roll_or_refused(word: [u8]) {
  require grammar.is_number(word), 0 <= grammar.number(word) <= 10
  claim grammar.is_readable(word) == not grammar.has_stray_zero(word)
  claim if grammar.is_readable(word) {
    grammar.word_marks(word) is [:pins(count)] and count == grammar.number(word)
  }
}

spec fn is_mark_character(character: u8) -> Bool { character is 'X' | 'x' | '/' | '-' | '1'..='9' }

// Marks can be closed up into a word of any length, whatever else it then looks like, and it's read
// as just those marks. Only a word like `7-2` is refused.
pub proof fn closed_up_marks_are_read_as_written(word: [u8]) {
  require word.size > 0, every character in word { is_mark_character(character) }
  claim grammar.is_readable(word) == (word is not ['1'..='9', '-', '1'..='9'])
  claim if grammar.is_readable(word) {
    grammar.word_marks(word) == word.map(character => grammar.mark([character]))
  }
}

// No roll that was written is lost, and none is made up.
pub proof fn a_word_has_a_roll_for_each_character(word: [u8]) {
  require grammar.is_readable(word)
  require word != "10", not (word.starts_with("+") and grammar.is_number(word))
  claim grammar.word_marks(word).size == word.size
}
