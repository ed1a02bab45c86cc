#!/bin/sh
# Plays whole parties through the built program, $PROGRAM.
set -eu

# Sooner or later these lines answer any question.
answers() {
  awk -v times="$1" 'BEGIN { while (times--) print "3\n8\n12\n16\n2 5 11\nserve\na\nb" }'
}

expect_count() {
  found=$(grep -cF -- "$2" out || true)
  [ "$found" = "$1" ] || { echo "expected '$2' $1 times, but found it $found times"; exit 1; }
}

answers 20 > in
"$PROGRAM" < in > out
expect_count 6 'Everyone bites.'

# A seed repeats a party.
"$PROGRAM" --seed 12 < in > out
"$PROGRAM" --seed 12 < in | diff - out

# Input that can't be read is explained, and ends the game with 1 and no recap.
status=0
"$PROGRAM" --seed 4 --cakes 3 < . > out 2> errors || status=$?
[ "$status" = 1 ] || { echo "a folder as input exited with $status"; exit 1; }
echo "bean: \"standard input\": it's a folder" | diff - errors
expect_count 0 'What each cut gave away'
expect_count 0 'Scores after'

# A party of 99 cakes, with its recap, takes under two seconds of the processor's time.
answers 300 > in
(ulimit -t 2; "$PROGRAM" --seed 1 --cakes 99 < in > out)
expect_count 1 'Scores after 99 cakes'

# A very long party, after a line that's huge and isn't text.
{ head -c 1000000 /dev/zero | tr '\0' '\377'; echo; answers 3000; } > in
"$PROGRAM" --seed 1 --cakes 999 < in > out
expect_count 999 'Everyone bites.'
expect_count 999 'to an onlooker'
expect_count 1 'Scores after 999 cakes'

# Once all 816 cuts have been tried, the best so far is the best of all, however often it's asked for.
{
  printf '2\nc\n5\n7\na\n1\n4\n7\n10\n'
  awk 'BEGIN {
    for (a = 1; a <= 18; a++) for (b = a + 1; b <= 18; b++) for (c = b + 1; c <= 18; c++) print a, b, c
    for (times = 100; times--;) print "best"
    print "serve"
  }'
} > in
"$PROGRAM" --seed 4 --cakes 3 < in > out
expect_count 100 'Your best so far is 3 5 14, with 22.8 points to expect.'
expect_count 1 'Scores after 3 cakes'
