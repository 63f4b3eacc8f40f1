#!/bin/sh
# Tests the output and exit codes of the built program, $PROGRAM. It runs in an empty folder.
set -eu

# Runs a command, saves what it prints in the files out and err, and checks its exit code.
expect_exit() {
  expected_code=$1
  shift
  code=0
  "$@" > out 2> err || code=$?
  if [ "$code" != "$expected_code" ]; then
    echo "$*: expected exit code $expected_code, but got $code: $(cat err)"
    exit 1
  fi
}

expect_text() {
  grep -qF -- "$2" "$1" || { echo "expected '$2' in $1, but got: $(cat "$1")"; exit 1; }
}

cat > in <<'END'
roll 10 8 1 10
change 1 7
change 1 7; insert 2 3
END
cat > expected <<'END'
Frame  Rolls  Pins    Score    Total
    1  1      X          19       19
    2  2-3    81          9       28
    3  4      X     pending  pending
Next is roll 5 (frame 4, ball 1), with 10 standing.

Frame  Rolls  Pins    Score    Total
    1  1-2    7/         18       18
    2  3-4    81          9       27
    3  5      X     pending  pending
Changed frames: 1.
Next is roll 6 (frame 4, ball 1), with 10 standing.

END
expect_exit 1 "$PROGRAM" < in
diff expected out
expect_text err 'line 2 refused: roll 2 (frame 1, ball 2) would knock down 8 pins with only 3 standing'

# Each line is answered in its turn, so a reason comes between the sheets on either side of it.
"$PROGRAM" < in > both 2>&1 || [ $? = 1 ]
{ sed -n '1,6p' expected; cat err; sed '1,6d' expected; } | diff - both

# A sheet that can't be written isn't lost in silence.
if [ -c /dev/full ]; then
  echo 'roll 1' > in
  expect_exit 2 sh -c '"$PROGRAM" < in > /dev/full'
  expect_text err 'bowl: '

  # A reason that can't be written doesn't stop the game, and the exit code still tells of it.
  printf 'roll +11\nroll 3 4\n' > in
  expect_exit 1 sh -c '"$PROGRAM" < in 2> /dev/full'
  expect_text out '    1  1-2    34        7      7'
fi

# A long session: the longest game, and then 20,000 corrections.
{
  echo 'roll 5 5 5 5 5 5 5 5 5 5 5 5 5 5 5 5 5 5 5 5 5'
  awk 'BEGIN { for (i = 0; i < 20000; i++) print "remove 21; insert 1 5" }'
} > in
expect_exit 0 "$PROGRAM" < in
[ "$(grep -c ' 150$' out)" = 20001 ]

# A line with a million rolls.
awk 'BEGIN { printf "roll"; for (i = 0; i < 1000000; i++) printf " 0"; print "" }' > in
expect_exit 1 "$PROGRAM" < in
expect_text err 'roll 21 would be a third roll'

# One correction that enters a million rolls and takes all but the last two out again, from the
# front. It needs well under a second.
awk 'BEGIN {
  printf "roll"
  for (i = 0; i < 1000000; i++) printf " 0"
  printf " 3 4"
  for (i = 0; i < 1000000; i++) printf "; remove 1"
  print ""
}' > in
expect_exit 0 timeout 20 "$PROGRAM" < in
expect_text out '    1  1-2    34        7      7'

# Each kind of correction is as quick, at the front of two million rolls or further in.
for edit in 'change %d 0' 'insert %d 0' 'remove %d'; do
  for roll in 1 500000 1000000; do
    awk -v edit="; $edit" -v roll="$roll" 'BEGIN {
      printf "roll"
      for (i = 0; i < 2000000; i++) printf " 0"
      for (i = 0; i < 1000000; i++) printf edit, roll
      print ""
    }' > in
    expect_exit 1 timeout 20 "$PROGRAM" < in
    expect_text err 'roll 21 would be a third roll'
  done
done

# So is a line of a million marks, and a frame that has as many.
awk 'BEGIN { printf "roll"; for (i = 0; i < 500000; i++) printf " 7 /"; print "" }' > in
expect_exit 1 timeout 20 "$PROGRAM" < in
expect_text err 'roll 22 would be a fourth roll'
awk 'BEGIN { printf "insert frame 1"; for (i = 0; i < 1000000; i++) printf " X"; print "" }' > in
expect_exit 1 timeout 20 "$PROGRAM" < in
expect_text err 'frame 1 would have too many rolls'

# So is one word of two million rolls, or one that proves not to be rolls only at its end.
expect_long_word_refused() {
  awk -v start="$1" -v pair="$2" -v end="$3" 'BEGIN {
    printf "%s", start
    for (i = 0; i < 1000000; i++) printf "%s", pair
    print end
  }' > in
  expect_exit 1 timeout 20 "$PROGRAM" < in
  expect_text err "$4"
}

expect_long_word_refused 'roll ' 7/ '' 'roll 22 would be a fourth roll'
expect_long_word_refused 'roll ' 11 '' 'roll 21 would be a third roll'
expect_long_word_refused 'roll -' 11 '' 'roll 21 would be a third roll'
expect_long_word_refused 'roll -' 11 - 'roll 21 would be a third roll'
expect_long_word_refused 'insert frame 1 ' XX '' 'frame 1 would have too many rolls'
expect_long_word_refused 'roll ' 11 0 'only the words 0 and 10 may have a 0 in them'
expect_long_word_refused 'roll ' XX q 'expected: roll PINS...'

# One correction that inserts half a million frames, and changes and removes all but one of them,
# at the front or further in.
for frame in 1 250000; do
  awk -v frame="$frame" 'BEGIN {
    printf "insert frame 1 3 4"
    for (i = 0; i < 500000; i++) printf "; insert frame %d X", (i < frame ? 1 : frame)
    for (i = 500000; i > 0; i--) {
      n = (i < frame ? 1 : frame)
      printf "; change frame %d 7 /; remove frame %d", n, n
    }
    print ""
  }' > in
  expect_exit 0 timeout 20 "$PROGRAM" < in
  expect_text out '    1  1-2    34        7      7'
  expect_text out 'Changed frames: 1.'
done

# A folder can't be read.
expect_exit 2 "$PROGRAM" < .

expect_exit 0 "$PROGRAM" --help
expect_text out usage
