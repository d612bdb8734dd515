#!/bin/sh
# People who each live next to a different pet. Trying every order of the pairs would take minutes.
set -eu

# Runs standard input within five seconds. The limit is on processor time, so that it doesn't matter
# what else the machine is doing.
run() {
  (ulimit -t 5; "$PROGRAM" --quiet) > out
}

cat > pairs <<END
Ann is next to dog
Ben is next to cat
Cy is next to owl
Di is next to fish
Ed is next to hen
Flo is next to rat
Gus is next to pig
Hal is next to fox
Ivy is next to bee
END

# With 9 houses, the five people in odd houses would need five pets in even ones.
run <<END
people Ann Ben Cy Di Ed Flo Gus Hal Ivy
pets dog cat owl fish hen rat pig fox bee
houses h1 h2 h3 h4 h5 h6 h7 h8 h9
$(sed 's/^/add /' pairs)
END
diff - out <<END
$(awk '{ print "Added clue " NR ": " $0 }' pairs)
Contradiction! These clues can't all be true:
$(awk '{ print "  clue " NR ": " $0 }' pairs)
END

# With 10, Jo can't be with the eel, but can be in h1.
echo 'Jo is with eel or h1' >> pairs
run <<END
people Ann Ben Cy Di Ed Flo Gus Hal Ivy Jo
pets dog cat owl fish hen rat pig fox bee eel
houses h1 h2 h3 h4 h5 h6 h7 h8 h9 h10
$(sed 's/^/add /' pairs)
END
awk '{ print "Added clue " NR ": " $0 }' pairs | diff - out
