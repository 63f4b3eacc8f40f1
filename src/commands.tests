import ./typist

test "each command is read as its edit" {
  expect parse("roll 10 7") == :by_roll([:roll(:pins(10)), :roll(:pins(7))])
  expect parse("change 2 6") == :by_roll([:change(2, :pins(6))])
  expect parse("insert 2 6") == :by_roll([:insert(2, :pins(6))])
  expect parse("remove 2") == :by_roll([:remove(2)])
}

test "semicolons join commands, and spacing doesn't matter" {
  expect parse("  change\t1  7;insert 2 3 ; ")
    == :by_roll([:change(1, :pins(7)), :insert(2, :pins(3))])
  expect parse(each("", "  ", ";")) == :blank
}

test "outside the PINS... of a command, a number may have a sign or leading zeros" {
  (word, number) = each(("+5", 5), ("007", 7), ("-0", 0), ("-01", -1), ("+10", 10), ("70", 70))
  expect parse("change {word} {word}; insert {word} {word}; remove {word}")
    == :by_roll([:change(number, :pins(number)), :insert(number, :pins(number)), :remove(number)])
  expect parse("change frame {word} X; insert frame {word} X; remove frame {word}")
    == :by_frame([:change(number, [:strike]), :insert(number, [:strike]), :remove(number)])
}

test "a mark may replace pins, but not a roll's number" {
  expect parse("roll X x / -")
    == :by_roll([:roll(:strike), :roll(:strike), :roll(:spare), :roll(:pins(0))])
  expect parse("change 1 X; insert 2 /") == :by_roll([:change(1, :strike), :insert(2, :spare)])

  mark = each("X", "/", "-")
  expect parse("change {mark} 1") fails :bad_change
  expect parse("insert {mark} 1") fails :bad_insert
  expect parse("remove {mark}") fails :bad_remove
}

test "one word may hold several rolls, and needn't follow the frames" {
  expect parse(each("roll X 7/ 81", "roll X7/81", "roll x7 /8 1")) == parse("roll X 7 / 8 1")
  expect parse("roll 11 9- -- --1 -/ -5-") == parse("roll 1 1 9 - - - - - 1 - / - 5 -")
  expect parse("roll {"9".repeat(20)}") == :by_roll(List.filled(20, MarkedEdit.roll(:pins(9))))
  expect parse("change frame 11 X7/; insert frame 12 81")
    == :by_frame([:change(11, [:strike, :pins(7), :spare]), :insert(12, [:pins(8), :pins(1)])])
}

test "0, 10 and a number with a plus are one roll each, and no other word may have a plus" {
  (word, pins) = each(("0", 0), ("10", 10), ("+5", 5), ("+11", 11))
  expect parse("roll {word}") == :by_roll([:roll(:pins(pins))])
  expect parse("roll {each("++", "+", "+-1", "+7/", "7+1", "1e1", "7/q")}") fails :bad_roll
}

test "any other word with a 0 in it is refused for that, whatever else it has" {
  numbers = ["05", "00", "90", "70", "007", "010", "100", "-0", "-05", "-10", "+0", "+10"]
  others = ["0/", "X0", "X10", "10X", "0-", "--0", "7-0", "0-2", "0x1", "q0"]
  command = each("roll", "change frame 1", "insert frame 1")
  for word in numbers { expect parse("{command} {word}") fails :stray_zero }
  for word in others { expect parse("{command} X {word} X") fails :stray_zero }
}

test "a dash before digits is a gutter ball, however many there are" {
  pins = each(1..10)
  count = each(1, 2, 3, 20)
  command = each("roll", "change frame 1", "insert frame 1")
  expect parse("{command} -{"{pins}".repeat(count)}")
    == parse("{command} 0{" {pins}".repeat(count)}")
}

test "a dash between two digits is unclear, unless the word goes on" {
  command = each("roll", "change frame 1", "insert frame 1")
  for first in 1..=9 {
    for second in 1..=9 {
      expect parse("{command} X {first}-{second} q") fails :unclear_dash
      expect parse("{command} {first}-{second}1") == parse("{command} {first} 0 {second} 1")
      expect parse("{command} 1{first}-{second}") == parse("{command} 1 {first} 0 {second}")
    }
  }
}

test "a change or insert by roll takes one roll, and a roll's number is never split" {
  expect parse("change 11 11; insert 12 -5; remove 21")
    == :by_roll([:change(11, :pins(11)), :insert(12, :pins(-5)), :remove(21)])

  word = each("7/", "XX", "--", "7-2", "99999999999999999999")
  expect parse("change 1 {word}") fails :bad_change
  expect parse("insert 1 {word}") fails :bad_insert
}

test "the first unreadable command gives the reason" {
  expect parse("roll 1; remove; undo") fails :bad_remove
  expect parse("ROLL 1; remove") fails :unknown_command
}

test "the first unreadable word gives the reason, even if a later command takes it out" {
  expect parse(each("roll 05 7-2 q", "roll 05; remove 1", "roll 05; undo")) fails :stray_zero
  expect parse(
    each("roll 7-2 05", "roll 7-2; roll 05", "roll 7-2; remove frame 1")
  ) fails :unclear_dash

  word = each("05", "7-2")
  expect parse("roll 7/q {word}") fails :bad_roll
  expect parse("change frame q {word}") fails :bad_change_frame
  expect parse("insert frame 1 q {word}") fails :bad_insert_frame
  expect parse("remove frame 1 {word}") fails :bad_remove_frame
  expect parse("undo frame 1 {word}") fails :unknown_command
}

test "a line with a mistake anywhere in it is unreadable" {
  expect parse(each("bowl 3", "7", "roll 3; undo")) fails :unknown_command
  expect parse([0xff, ' ', '1']) fails :unknown_command
  expect parse(each("roll", "roll 3 Y", "roll 1.5")) fails :bad_roll
  expect parse("roll +99999999999999999999") fails :bad_roll
  expect parse("roll 099999999999999999999") fails :stray_zero
  expect parse(each("change 1", "change 1 2 3")) fails :bad_change
  expect parse(each("insert 1", "insert 1 2 3")) fails :bad_insert
  expect parse(each("remove", "remove 1 2")) fails :bad_remove
}

fn can_be_typed(step: MarkedEdit) -> Bool {
  _ = typist.line_for(:in_marks([step])) catch _ { return false }
  true
}

test "any edits that can be typed are read back" (drawn: List<MarkedEdit>) {
  steps = drawn.filter(can_be_typed)
  expect parse(typist.line_for(:in_marks(steps)))
    == if steps.is_empty() { Request.blank } else { :by_roll(steps) }
}

test "a count that has no word can't be forced in with a sign and a 0, among any edits" (
  count: Int,
  around: List<MarkedEdit>,
) {
  if can_be_typed(:roll(:pins(count))) { return }
  word = if count < 0 { "{count}".replace("-", "-0") } else { "+{count}" }
  others = typist.line_for(:in_marks(around.filter(can_be_typed)))
  for command in ["roll", "change frame 1", "insert frame 1 X"] {
    expect parse("{others}; {command} {word}; {others}") fails :stray_zero
  }
}

test "each frame command is read as its edit" {
  expect parse("change frame 2 7 /; insert  frame 3 X;; remove frame 4;")
    == :by_frame([:change(2, [:pins(7), :spare]), :insert(3, [:strike]), :remove(4)])
}

test "a frame command needs a frame's number, and pins unless it's a remove" {
  operands = each("", "1", "X 1", "- 1", "1 X+", "1 7 Y")
  expect parse("change frame {operands}") fails :bad_change_frame
  expect parse("insert frame {operands}") fails :bad_insert_frame
  expect parse("remove frame {each("", "X", "1 2", "1 Y")}") fails :bad_remove_frame
  expect parse("roll frame 1") fails :bad_roll
  expect parse("remove FRAME 1") fails :bad_remove
  expect parse("undo frame 1") fails :unknown_command
}

test "frame commands can't be mixed with the others, but an unreadable command comes first" {
  other = each("roll 1", "change 1 1", "insert 1 1", "remove 1")
  expect parse("{other}; remove frame 1") fails :mixed
  expect parse("remove frame 1; {other}") fails :mixed
  expect parse("remove frame 1; {other}; undo") fails :unknown_command
}
