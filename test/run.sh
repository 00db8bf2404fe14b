#!/bin/sh
# Gives the built program, $PROGRAM, input that no player should type.
set -e

"$PROGRAM" --help | grep -q -- --house
"$PROGRAM" --help | grep -q -- --beams

# Bytes that aren't UTF-8, lines of a million boards, CR LF, and no newline at the end.
{
  printf '\377\000\n'
  awk 'BEGIN { printf "try"; for (i = 0; i < 500000; i++) printf " 1L 2L"; print "" }'
  awk 'BEGIN { printf "plan"; for (i = 0; i < 250000; i++) printf " 1L-2L 2L-1L"; print "." }'
  printf 'try 1L 2L\r\ntry 2L 3L'
} | "$PROGRAM" --seed 18446744073709551615 > out
grep -q "isn't a command" out
grep -q '^A trial is 2 to 5 boards, as in' out
grep -q '^A climb only goes up, and 2L-1L goes down' out
test "$(tail -n 2 out)" = '[3 trials left]
You decide to stay in tonight.'

# A folder is input that can't be read.
status=0
"$PROGRAM" < . > out 2> err || status=$?
test "$status" = 2
test "$(cat err)" = "creaky-stairs: standard input: it's a folder"

# Output that's lost isn't passed off as a game that ended well.
status=0
echo quit | "$PROGRAM" > /dev/full 2> err || status=$?
test "$status" = 101
grep -q 'standard output' err

# A closed pipe ends the game quietly, long before its input does.
yes help | head -n 100000 | { "$PROGRAM" 2> err || echo $? > status; } | head -n 1 > out
test "$(cat status)" = 141
test ! -s err
