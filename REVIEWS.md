# Reviews

## 2027-01-07, at a1e119b
One bug, which is about time. I found no wrong answer and no panic.

### Bug: one `add` takes minutes with 9 or 10 houses

    people Ann Ben Cy Di Ed Flo Gus Hal Ivy
    pets dog cat owl fish hen rat pig fox bee
    houses h1 h2 h3 h4 h5 h6 h7 h8 h9
    add Ann is next to dog
    add Ben is next to cat
    add Cy is next to owl
    add Di is next to fish
    add Ed is next to hen
    add Flo is next to rat
    add Gus is next to pig
    add Hal is next to fox
    add Ivy is next to bee

**The right answer** is a contradiction that blames all nine clues, within seconds. The five people in
odd houses each need a pet in an even house, and there are only four of those.

**What it did.** The first eight clues took 0.1 s in all. The ninth printed nothing for **299 s**, and
then gave the right answer. Nothing is saved, so a user who gives up loses the clues and the sheet.

It happens to clues that have an answer too. Add Jo, eel and h10 to the three lists. The nine clues
are then quick, but a tenth, `add Jo is with eel or h1`, took **131 s** to be accepted. With
`add Jo is in h1` before it, the whole run and a `check` took 0.25 s. (That was timed with the names
p1 to p10 and a1 to a10.)

The first pattern takes 1.6 s with 7 houses. While that contradiction stands, adding a clue that has
no part in it, such as `Ann is not with cat`, takes another 4.6 s.

The owner accepted "no limit on size or time", but had been told that long waits come "above a dozen
houses", and README.md's worst case is 24 s with 14. These are short, natural clues in a smaller puzzle.

### For the owner to decide
NOTES.md allows each of these. The inputs follow README.md's names for 3 houses.
1. **Restoring clues in the order that they were withdrawn loses marks for good, without a word.** This
   is the open question in NOTES.md. After `add Ann is with dog`, `add dog is in red`,
   `mark Ann is in red`, `withdraw 1`, `withdraw 2`, `restore 1` and `restore 2`, both clues are back
   and the sheet is blank. The ticket asked for `restore` so that this work wouldn't be lost. Should
   such a mark come back once it's within reach again, or the reply say that it stayed off?
2. **A clue that's withdrawn during a contradiction comes back without its marks.** After
   `add Ann is with dog`, `mark Ann is with dog`, `add Ben is in red`, `add Ben is not in red`,
   `withdraw 1`, `withdraw 3` and `restore 1`, the sheet is blank. The mark went with clue 3, which it
   never needed, so `restore` only returns it by bringing the contradiction back.
3. **`sheet` and `why` give no warning during a contradiction.** Just after `withdraw 1` above, the sheet
   still ticks Ann with dog, which no clue supports, and `why` traces both `Ben is in red` and its
   opposite. A pupil could take either as settled.

### What I tried, and found right
- About 1,900 random sessions of 150 commands, with 1 to 5 houses, against brute force and a separate
  solver that shares no code with the program. That covered every command, `--quiet`, the `+` and `-`
  lists, blame, marks rubbed off and put back, each step of a hint or a `why`, and which tick and clash
  a hint picks. For `=`, I checked only that the mark was in the grid before and after.
- The time of `add`, `withdraw` and `check` in about 4,000 random puzzles. The slowest reply took 0.2 s
  with 6 houses, 0.75 s with 8 and 4 s with 10. With 12, one puzzle in 70 was stopped after 30 s.
- CR LF, a byte order mark, no last newline, control characters, Chinese, Persian and emoji names, names
  such as `is`, `or` and `%s`, a 3 MB name, and odd numbers for `withdraw` and `restore`.
- The same clue or file twice, a second list of names, a file that stops before the houses, a link, a
  folder, `- -`, replies through a pipe as lines arrive, and the program piped into itself.

## 2027-01-07, at 46799a1
I looked where the review above didn't, and found no new bug. The code hasn't changed since then, so its
bug and its three questions still stand.

### For the owner to decide
**`why` can be far longer than the hint for the same mark.** NOTES.md says that it "may not be the
shortest way", and the owner accepted that reading of spare steps, but perhaps without seeing how long
it gets. With README.md's names for 3 houses:

    add green is with cat or Ben
    add owl is next to Ann
    add Ben is with dog
    why Cy is not in green

That prints 91 lines, with two suppositions about Ann. `hint` gives the same mark in 13 lines, by one
supposition that needs only the first seven steps of that `why`, which take 20. With 6 houses and nine
clues, I saw 287 lines and six suppositions where the hint took 13 lines. Of about 10,000 marks with 6
houses that one supposition gives from the grid, `why` used several for one in five. Every step is
right, but a pupil may not be able to follow it. Should `why` try supposing the mark's own cell first?

### What I tried, and found right
- About 1,070 random sessions with 3 to 7 houses, over half of them with 6 or 7, against a new solver
  that shares no code with the program. That covered `+` and `-`, `mark`, `check`, marks rubbed off and
  put back, and up to 6 houses, whether there's a contradiction. I didn't check the blame again.
- Exactly which marks get `=`, going by the clues that `why` had named for each. There were about 137,000
  of them, and 13,000 came at the end of a contradiction.
- About 5,700 hints and 5,500 `why`s that suppose. Each step follows and is used, each hint picks the
  right tick and clash, and none of a `why`'s suppositions can be left out.
- The time of `why`, `hint`, `mark` and `restore`. With 6 houses none took over 0.15 s. The slowest `why`
  took 2 to 4 s, with 10 houses and with 20. A search for the slowest `add` with 6 houses reached 0.6 s.
  Nine patterns of clues, such as a ring of neighbors, took under a second with up to 12 houses.
- Input far beyond a club's, which is slow, as the owner has accepted. With 50 houses the first `add` took
  14 s and over 500 MB, and with 80 I stopped it after a minute. With 6 houses and 500 copies of one
  clue, a contradiction among three others took 6 s.
- A terminal, with Ctrl-Z and `fg`, Ctrl-C, Ctrl-D and an arrow key, and two minutes of idling. Memory
  stayed level through 20,000 withdrawals and restores, and ending the program ended the C helper too.
- Options, a full disk, closed streams, a pipe as a FILE, a file that's cut short or that the output is
  appended to, starting through a link or the PATH, and a missing main.foreign.
- No-break spaces, lone CRs, and names that look alike or look like the grid's symbols. A comma or a `#`
  in a list of names is taken as a name or part of one, so `people Ann, Ben, Cy` names `Ann,`.
