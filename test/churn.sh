#!/bin/sh
# Adds and withdraws hundreds of clues in puzzles that are too large for the brute-force tests. The
# program exits with 0 only if the old helper agreed after every change. The last grid also has to
# match that of a fresh run, which is given just the clues that were left.
set -eu

names() {
  for list in people:p pets:a houses:h; do
    echo "${list%:*}" $(seq -f "${list#*:}%g" "$1")
  done
}

# Most clues are true of the answer in which p1 has a1 in h1, and so on. A false one is soon withdrawn.
changes() {
  awk -v size="$1" 'function pick(n) { return 1 + int(rand() * n) }
  BEGIN {
    srand(size)
    for (turn = 0; turn < 300; turn++) {
      if (count > 3 * size || (count > 0 && pick(4) == 1)) {
        at = pick(count); print "withdraw", live[at]; live[at] = live[count--]
        continue
      }
      i = pick(size - 1); j = i + pick(size - i); form = pick(6)
      if (form == 1) print "add p" i, "is with a" i
      if (form == 2) print "add a" j, "is not in h" i
      if (form == 3) print "add p" j, "is in h" i, "or h" j
      if (form == 4) print "add a" i, "is with p" j, "or h" i
      if (form == 5) print "add p" i, "is next to a" (i + 1)
      if (form == 6) print "add a" i, "is left of p" j
      live[++count] = ++number
      if (pick(10) == 1) { print "add p" i, "is with a" j; print "hint"; print "withdraw", ++number }
    }
  }'
}

for size in 5 8 12; do
  names "$size" > names
  changes "$size" > changes
  printf 'clues\ngrid\n' | "$PROGRAM" names changes - > churned
  grep -q '^Contradiction!' churned
  grep -q '^  = ' churned

  { sed -n 's/^clue [0-9]*:/add/p' churned; echo grid; } | "$PROGRAM" names - > fresh
  grid_lines=$((2 * size + 3))
  tail -n "$grid_lines" churned > churned_grid
  tail -n "$grid_lines" fresh | diff churned_grid -

  # With a full sheet, withdrawing those clues and restoring them in either order brings everything back.
  sed -n 's/^clue [0-9]*:/add/p' churned > kept
  count=$(wc -l < kept)
  yes hint | head -n $((3 * size * size)) >> kept
  printf 'clues\ngrid\nsheet\n' > look
  state_lines=$((count + 2 * grid_lines - 1))
  "$PROGRAM" names kept look > before
  tail -n "$state_lines" before > state
  for order in "$(seq "$count" -1 1)" "$(seq "$count")"; do
    { seq -f 'withdraw %g' "$count"; printf 'restore %s\n' $order; } > there_and_back
    "$PROGRAM" names kept there_and_back look > after
    grep -q '^  Back on the sheet: ' after
    tail -n "$state_lines" after | diff state -
  done
done
