#!/bin/sh
# People who each live next to a different pet. Trying every order of the pairs would take minutes.
set -eu
. "$(dirname "$0")/limits.sh"

cat > pairs <<END
Ann is next to dog
Ben is next to cat
Cy is next to owl
Di is next to fish
Ed is next to hen
Flo is next to rat
Gus is next to pig
Hal is next to fox
Ivy is next to bee
END

# With 9 houses, the five people in odd houses would need five pets in even ones.
run_within 5 <<END
people Ann Ben Cy Di Ed Flo Gus Hal Ivy
pets dog cat owl fish hen rat pig fox bee
houses h1 h2 h3 h4 h5 h6 h7 h8 h9
$(sed 's/^/add /' pairs)
END
diff - out <<END
$(awk '{ print "Added clue " NR ": " $0 }' pairs)
Contradiction! These clues can't all be true:
$(awk '{ print "  clue " NR ": " $0 }' pairs)
END

# With 10, Jo can't be with the eel, but can be in h1.
echo 'Jo is with eel or h1' >> pairs
run_within 5 <<END
people Ann Ben Cy Di Ed Flo Gus Hal Ivy Jo
pets dog cat owl fish hen rat pig fox bee eel
houses h1 h2 h3 h4 h5 h6 h7 h8 h9 h10
$(sed 's/^/add /' pairs)
END
awk '{ print "Added clue " NR ": " $0 }' pairs | diff - out

# The odd and even houses add up here, but taking h4 and h7 leaves gaps of three, two and three
# houses, which each hold only two pairs of neighbors. So 11 clues are blamed: seven of the pairs,
# and the four clues that fill h4 and h7.
names='people p1 p2 p3 p4 p5 p6 p7 p8 p9 p10
pets a1 a2 a3 a4 a5 a6 a7 a8 a9 a10
houses h1 h2 h3 h4 h5 h6 h7 h8 h9 h10'
run_within 5 <<END
$names
$(seq 8 | sed 's/.*/add p& is next to a&/')
add p9 is with a9
add p10 is with a10
add p9 is in h4
add p10 is in h7
END
test "$(grep -c '^  clue ' out)" = 11
test "$(grep -c '^  clue .* is next to ' out)" = 7

# In this order, an early guess leaves a gap like that.
run_within 5 <<END
$names
add p3 is next to a3
add a9 is next to p6
add p7 is next to a10
add p10 is next to a5
add p1 is with a6 or h7
add a8 is next to p4
add a4 is next to p9
add p5 is next to a2
add p8 is next to a1
add a7 is next to p2
END
test "$(grep -c '^Added clue ' out)" = "$(wc -l < out)"

# Draws a street in which each person lives next to a different pet, or with it. The clues come in
# any order, and either way round. The last line says whether they have an answer.
street() {
  awk -v seed="$1" '
  function pick(n) { return 1 + int(rand() * n) }
  function shuffle(items, count,    at, other, item) {
    for (at = count; at > 1; at--) {
      other = pick(at); item = items[at]; items[at] = items[other]; items[other] = item
    }
  }
  function names(list, letter, items,    at) {
    for (at = 1; at <= size; at++) { items[at] = letter at; list = list " " items[at] }
    print list
    shuffle(items, size)
  }
  function link(a, words, b) { clues[++count] = pick(2) == 1 ? a words b : b words a }
  # Neighbors fill the free houses two at a time, so each run of those has to have an even length.
  function has_odd_gap(    at, gap) {
    for (at = 1; at <= size; at++) {
      if (!(("h" at) in taken)) gap++
      else if (gap % 2 == 1) return 1
      else gap = 0
    }
    return gap % 2 == 1
  }
  function has_answer() {
    # Whoever has a choice can live with their pet or be a neighbor, whichever fills the street.
    if (form == 3) return 1
    if (form == 2) return !has_odd_gap()

    # Those who live with their pets can go at one end, which leaves a single gap.
    return (size - at_home) % 2 == 0
  }
  BEGIN {
    srand(seed); size = 9 + seed % 2; form = int(seed / 2) % 4
    names("people", "p", people); names("pets", "a", pets); names("houses", "h", houses)

    # Some live with their pets: nobody, a few anywhere, two in given houses, or one who has a choice.
    at_home = form == 0 ? 0 : form == 1 ? pick(4) : form == 2 ? 2 : 1
    for (at = 1; at <= size; at++) {
      if (at > at_home) link(people[at], " is next to ", pets[at])
      else if (form == 3) clues[++count] = people[at] " is with " pets[at] " or " houses[at]
      else link(people[at], " is with ", pets[at])
      if (form == 2 && at <= at_home) { link(people[at], " is with ", houses[at]); taken[houses[at]] }
    }
    shuffle(clues, count)
    for (at = 1; at <= count; at++) print "add", clues[at]
    print has_answer() ? "# an answer" : "# no answer"
  }'
}

for seed in $(seq 32); do
  street "$seed" > clues
  run_within 5 < clues || { echo "too slow:"; cat clues; exit 1; }
  if grep -q '^Contradiction!' out; then echo '# no answer'; else echo '# an answer'; fi > found
  tail -n 1 clues | diff - found || { cat clues; exit 1; }
done
