#!/bin/sh
# A puzzle with 6 houses that needs several suppositions. Each reply has to come within a second.
set -eu
. "$(dirname "$0")/limits.sh"

cat > puzzle <<END
people p0 p1 p2 p3 p4 p5
pets a0 a1 a2 a3 a4 a5
houses h0 h1 h2 h3 h4 h5
add a5 is next to a3
add p1 is next to p0
add p5 is left of a4
add h2 is next to a0
add p2 is next to p5
add h2 is left of a2
add p1 is next to h2
add h2 is next to p5
add h3 is next to p2
add h0 is left of p5
add p0 is left of p5
add a3 is left of h2
add a2 is next to p4
add a5 is left of a1
add p2 is next to a0
add p5 is next to p0
add h0 is not with a3
add a2 is next to h3
add p1 is left of a2
END

echo check | run_within 1 puzzle -
grep -qx 'Hints solve it by supposing.' out

# These are all of the 108 cells' hints, and one more.
yes hint | head -n 109 | run_within 3 puzzle -
test "$(grep -c '^  suppose: ' out)" -gt 1
test "$(tail -n 1 out)" = 'The puzzle is solved!'
last_mark=$(sed -n 's/^Hint: //p' out | tail -n 1)

echo "why $last_mark" | run_within 1 puzzle -
grep -q '^  suppose: ' out

# The first clue is spare, but without the second there's more than one answer.
printf 'mark %s\nwithdraw 1\nwithdraw 2\n' "$last_mark" | run_within 1 puzzle -
cat > expected <<END
Marked: $last_mark
Withdrew clue 1: a5 is next to a3
Withdrew clue 2: p1 is next to p0
  Rubbed off the sheet: $last_mark
END
tail -n 4 out | diff expected -

printf 'mark %s\nwithdraw 2\nrestore 2\n' "$last_mark" | run_within 1 puzzle -
test "$(tail -n 1 out)" = "  Back on the sheet: $last_mark"
