# Taking back a clue

A helper for logic puzzles that match people to pets and houses. It records a reason for every mark
in the grid, so withdrawing a clue withdraws just the marks that have no other reason. It also gives
hints, and names the clues behind a contradiction.

The club's older C helper, in legacy/, still reads and checks each clue. It gets every addition and
withdrawal too, and any difference between its grid and the new one is printed.

## Running it
Build it with `stet build`, which needs a C compiler. Keep tmp/main.foreign beside tmp/main.

    tmp/main <<END
    people Ann Ben Cy
    pets dog cat owl
    houses red green blue
    add Ann is with dog
    add Ann is not with cat
    withdraw 1
    hint
    add cat is with Ann
    END

In its output, `+` is a new mark, `-` is one that went, and `=` is one that found another reason.

    Added clue 1: Ann is with dog
      + Ann is with dog
      + Ann is not with cat, owl
      + Ben is not with dog
      + Cy is not with dog
    Added clue 2: Ann is not with cat
      The grid is unchanged.
    Withdrew clue 1: Ann is with dog
      - Ann is with dog
      - Ann is not with owl
      - Ben is not with dog
      - Cy is not with dog
      = Ann is not with cat
    Hint: Ann is not with cat
      reason: clue 2: Ann is not with cat
    Added clue 3: cat is with Ann
    Contradiction! These clues can't all be true:
      clue 2: Ann is not with cat
      clue 3: cat is with Ann

A pupil can load a puzzle without seeing its answer, and then type `hint`, `mark` and `sheet`:

    tmp/main --quiet puzzles/street.txt -

When no plain step is left, a hint supposes a tick, follows it to a clash (a cell with both a tick and
a cross), and crosses that tick out. A mark is *within reach* if plain steps and suppositions give it
from the clues. The grid never supposes, so the sheet can have more marks than the grid.

    Hint: Ben is not in blue
      suppose: Ben is in blue
      then: Ben is not in red
        reason: a tick crosses out the rest of its row and column
        using: Ben is in blue
      then: Ben is not in green
        reason: a tick crosses out the rest of its row and column
        using: Ben is in blue
      then: Cy is in red
        reason: it's the only choice left
        using: Ann is not in red
        using: Ben is not in red
      then: Cy is not in red
        reason: clue 1: Ben is next to Cy
        using: Ben is not in green
      but: Cy is in red

| Line | What it does |
|-|-|
| `people`, `pets`, `houses` and their names | These come first, and have the same length. Houses go from left to right. |
| `add CLUE` | `A is with B`, `A is not with B`, `A is with B or C`, `A is next to B` or `A is left of B`. You can write `in` for `with`. |
| `withdraw NUMBER` | Takes a clue back, and rubs off the sheet what's no longer within reach. |
| `restore NUMBER` | Brings a withdrawn clue back under its old number, with the marks that were rubbed off or left off since it went. Unless that leaves a contradiction, a mark that isn't within reach stays off, and waits on the other withdrawn clues. |
| `clues`, `grid` | Lists the clues, or draws the grid: `O` is a tick, `x` a cross, and `!` both. |
| `check` | Says whether the clues have exactly one answer, and if so, whether hints solve it. |
| `why A is [not] with B` | Traces a mark that's within reach back to the clues. |
| `hint` | Puts one more mark on the pupil's sheet, and says why. |
| `mark A is [not] with B` | Puts the pupil's own mark on the sheet, if it's within reach. |
| `sheet` | Draws the pupil's sheet. During a contradiction, it then names the blamed clues, as `grid` does, even with `--quiet`. |

It exits with 1 if a line was refused, 2 if input couldn't be read or an option is wrong, 3 if output
was lost, and 4 if the two grids ever differed. A 2 or a 3 ends the run at once. Otherwise 4 comes
before 1.

There's no limit on size, but it's made for puzzles that people solve. Entering four clues a house and
taking every plain hint took 0.2 s with 8 houses, 19 s with 20, and 145 s and 115 MB with 30. A reply
that has to suppose took under 0.1 s with 6 houses, about 0.3 s with 20, and 1 to 3 s with 30.

Each addition or restore searches for an answer. Putting each person next to a different pet took under
0.5 s in all with 9 or 10 houses, in any order, and 2 s with 15. But some clues are still slow. **The
smallest puzzle that's known to be slow** is puzzles/slow.txt, whose last `add` takes 2.5 s. It has 7
houses, and puts three people next to a pet and the other four left of one, all different, with four
more clues that each give a cross. Just putting three people next to a pet and all the rest left of one
takes 2 s with 8 houses, and about 35 s with 9. With 6 houses, a search for slow clues reached 0.7 s.

## What's proved
These hold for every size of puzzle, and every history of additions, withdrawals and restores. A *rule*
is one plain step, from a clue or from how the grid works.

Clues
- `add` adds the clue that the checker read, `withdraw` takes back the one that it names, and `restore`
  brings that one back under the same number. Nothing else changes the clues, and only `add` uses up a
  number.
- `restore` is accepted exactly for the number of a withdrawn clue.
- A refused command changes nothing. The three lists of names aren't commands: one that's refused for
  not matching the others is kept, so that you can mend those.
- Withdrawing a clue and restoring it straight away leaves the same clues, and the same marks in the
  grid and on the sheet, even during a contradiction. The reasons that are given for them may differ.
- The program always knows whether the clues have an answer, even if no single step shows it, and
  blames some exactly when they have none. The blamed clues are current, and can't all be true. Leave
  any one out, and the rest of them have an answer.

The grid
- The same clues always give the same marks. So after a withdrawal, the grid is exactly the one that
  the remaining clues give alone.
- The grid has every mark that the rules give from the current clues. Each mark's reason is a rule and
  never a supposition, and no reasoning is circular.
- Every mark in the grid, on the sheet or within reach is true of every answer that fits the clues. So
  a cell of the grid only gets both a tick and a cross if there's no answer. During a contradiction,
  no mark can be trusted, and the sheet may have some from a clue that has gone.
- The marks for `+` and `-` are exactly those that came and went since they were last listed. They're
  worked out after every change, except with `--quiet` or during a contradiction.
- The old helper gets each addition and withdrawal that the new grid gets, and no others. A restore
  counts as an addition. The two grids' crosses are compared after each one. A difference is noted
  exactly when there is one, and is never forgotten.

The sheet, hints and `why`
- While the clues have an answer, the sheet only has marks that are within reach. No command rubs off
  one that still is, and a command that leaves a contradiction rubs off nothing.
- A mark that you made or got as a hint is on the sheet whenever all the clues that you had then are
  current, in whatever order they went and came back.
- A mark that's rubbed off, or that a restore leaves off, waits on every clue that's withdrawn at that
  moment. `restore` puts back only marks that wait on its clue: all of them if it leaves a contradiction,
  and otherwise those that are within reach.
- A hint gives a new mark by one rule from marks that are on the sheet, or if there's no such step, by
  one supposition. Each step of a supposition is a rule, and uses only the sheet, the supposed tick and
  the steps before it. The last one makes a clash.
- While the clues have an answer, there's a hint whenever the sheet lacks a mark that's within reach,
  and `mark` accepts exactly the marks that are. During a contradiction, neither changes the sheet.
- `why` finds steps to any mark that's within reach, or during a contradiction, to any in the grid. Each
  is a rule or a supposition, and uses only marks from the steps before it.
- While the clues have an answer, if a cross's own tick leads from the grid to a clash, each of `why`'s
  other steps is one of the grid's, so it supposes nothing else.

Where the proofs stop
- Every rule that the program has is proved right. That it has all the rules that NOTES.md describes
  is only tested, and "the rules" and "within reach" above go by the ones that it has.
- Reading lines and printing replies are only tested. So is that `hint`, `mark` and `why` call the
  proved code, and that the last two give it the mark that you typed.
- Nothing is proved about a panic, or about how long a reply takes.

## What's checked as it runs
- The new grid's crosses are compared with the old helper's after every change, and by `grid`.
- The program panics if the C checker passes a clue that makes no sense, if the reasons that were
  recorded for a clash don't lead to one again, or if a crowd that the search couldn't pair off turns
  out to have enough choices.

## What's only tested
- Everything that's printed. Random histories with 1 to 4 houses are read back as a user would read
  them, and held to a fresh grid, a slow solver and brute force. That covers the lists of changes, the
  blame, the order of the clues, the marks that are listed as rubbed off or back, the drawings and
  their warnings, `--quiet`, the replies to `mark`, why a `restore` is refused, and the reason and marks
  in each hint and `why`.
- Which tick a hint supposes, which clash it shows, the order of its steps, and that it adds only one
  mark to the sheet.
- Which marks get `=`, and that a supposition or a `why` has no step that it doesn't need. Also that
  when `why` supposes a cross's own tick, it comes last and has the steps that a hint would choose.
- Whether `check` says one answer or more. The count is compared with brute force for up to 5 houses.
  Its line about hints is compared with the slow solver for up to 4.
- That replies come within a second with 6 houses, on one puzzle, and that a street of pairs of neighbors
  takes under five seconds with 9 or 10.
- That the search spots every crowd with too few choices, such as three people with two pets between
  them, neighbors who can't be shared between the odd houses and the even ones, and pairs of neighbors
  who don't fit the gaps in the street. Only its speed depends on those.
- That the rules give every mark that the old helper's do.
- All of the C code, reading lines, and the exit codes. The tests reach 4 by faking a wrong reply from
  the old helper, since the real one has never disagreed.
