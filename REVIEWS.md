# Reviews

## 2027-01-07, at a1e119b
One bug, which is about time. I found no wrong answer and no panic.

### Bug: one `add` takes minutes with 9 or 10 houses

    people Ann Ben Cy Di Ed Flo Gus Hal Ivy
    pets dog cat owl fish hen rat pig fox bee
    houses h1 h2 h3 h4 h5 h6 h7 h8 h9
    add Ann is next to dog
    add Ben is next to cat
    add Cy is next to owl
    add Di is next to fish
    add Ed is next to hen
    add Flo is next to rat
    add Gus is next to pig
    add Hal is next to fox
    add Ivy is next to bee

**The right answer** is a contradiction that blames all nine clues, within seconds. The five people in
odd houses each need a pet in an even house, and there are only four of those.

**What it did.** The first eight clues took 0.1 s in all. The ninth printed nothing for **299 s**, and
then gave the right answer. Nothing is saved, so a user who gives up loses the clues and the sheet.

It happens to clues that have an answer too. Add Jo, eel and h10 to the three lists. The nine clues
are then quick, but a tenth, `add Jo is with eel or h1`, took **131 s** to be accepted. With
`add Jo is in h1` before it, the whole run and a `check` took 0.25 s. (That was timed with the names
p1 to p10 and a1 to a10.)

The first pattern takes 1.6 s with 7 houses. While that contradiction stands, adding a clue that has
no part in it, such as `Ann is not with cat`, takes another 4.6 s.

The owner accepted "no limit on size or time", but had been told that long waits come "above a dozen
houses", and README.md's worst case is 24 s with 14. These are short, natural clues in a smaller puzzle.

### For the owner to decide
NOTES.md allows each of these. The inputs follow README.md's names for 3 houses.
1. **Restoring clues in the order that they were withdrawn loses marks for good, without a word.** This
   is the open question in NOTES.md. After `add Ann is with dog`, `add dog is in red`,
   `mark Ann is in red`, `withdraw 1`, `withdraw 2`, `restore 1` and `restore 2`, both clues are back
   and the sheet is blank. The ticket asked for `restore` so that this work wouldn't be lost. Should
   such a mark come back once it's within reach again, or the reply say that it stayed off?
2. **A clue that's withdrawn during a contradiction comes back without its marks.** After
   `add Ann is with dog`, `mark Ann is with dog`, `add Ben is in red`, `add Ben is not in red`,
   `withdraw 1`, `withdraw 3` and `restore 1`, the sheet is blank. The mark went with clue 3, which it
   never needed, so `restore` only returns it by bringing the contradiction back.
3. **`sheet` and `why` give no warning during a contradiction.** Just after `withdraw 1` above, the sheet
   still ticks Ann with dog, which no clue supports, and `why` traces both `Ben is in red` and its
   opposite. A pupil could take either as settled.

### What I tried, and found right
- About 1,900 random sessions of 150 commands, with 1 to 5 houses, against brute force and a separate
  solver that shares no code with the program. That covered every command, `--quiet`, the `+` and `-`
  lists, blame, marks rubbed off and put back, each step of a hint or a `why`, and which tick and clash
  a hint picks. For `=`, I checked only that the mark was in the grid before and after.
- The time of `add`, `withdraw` and `check` in about 4,000 random puzzles. The slowest reply took 0.2 s
  with 6 houses, 0.75 s with 8 and 4 s with 10. With 12, one puzzle in 70 was stopped after 30 s.
- CR LF, a byte order mark, no last newline, control characters, Chinese, Persian and emoji names, names
  such as `is`, `or` and `%s`, a 3 MB name, and odd numbers for `withdraw` and `restore`.
- The same clue or file twice, a second list of names, a file that stops before the houses, a link, a
  folder, `- -`, replies through a pipe as lines arrive, and the program piped into itself.
