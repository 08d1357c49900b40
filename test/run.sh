#!/bin/sh
# Plays the built program, $PROGRAM, in an empty folder.
set -eu

expect_text() {
  grep -qF -- "$1" out || { echo "expected '$1', but the output ended with:"; tail -n 5 out; exit 1; }
}

# Enough lines to finish any game with no cold patch: a round of four for each of its 640 turns.
whole_game() { yes "$(printf '1\n2\n3\n4')" | head -n $((4 * 640)); }

# Whole games at every level, from both seats. It stays open afterward, so the input has to end.
for level in easy medium hard; do
  for seat in "" --second; do
    whole_game | "$PROGRAM" --level $level --deal 7 $seat > out
    expect_text 'The griddle is empty.'
  done
done

# The slowest review of 1,000 random and drawn-out games needs about a quarter of a second. The
# limit is on processor time, so that a busy machine doesn't fail it.
printf '%s\n' 2 2 2 2 2 4 3 3 4 2 1 1 3 2 3 1 4 2 review > typed
(ulimit -t 1; "$PROGRAM" --deal 933) < typed > out
expect_text '18. You flipped 2, for '

# One low burner makes the longest games. They still end, and can be reviewed.
{ whole_game; echo review; } > typed
"$PROGRAM" --level hard --deal 7 --heats 0001 < typed > out
expect_text 'The griddle is empty.'
expect_text '50. You flipped '

# A huge line and bytes that aren't text are just lines that it doesn't know.
{ head -c 10000000 /dev/zero | tr '\0' 1; printf '\n\377\376\n1\n'; } | "$PROGRAM" --deal 7 > out
expect_text 'You flip stack 1, ending on patch 5.'
expect_text 'You leave the kitchen.'

# A folder can be opened as input, but not read.
status=0
"$PROGRAM" --deal 7 < . > out 2> errors || status=$?
[ $status -eq 2 ] || { echo "expected 2 for input that can't be read, but got $status"; exit 1; }
grep -q '^hashbrowns: .*standard input' errors || { echo "expected a message about the input"; exit 1; }
