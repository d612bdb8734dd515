# Taking back a clue

This program helps a school puzzle club to write and solve logic puzzles that match people to pets and
houses. You type clues, and it fills in a grid with *marks*: a tick where two things go together, and a
cross where they can't. It records a reason for every mark, so when you take a clue back, only the marks
that have no other reason go with it. It also gives hints, and names the clues behind a contradiction.

The club's older C helper, in legacy/, still reads and checks each clue. It gets every addition and
withdrawal too, and the program tells you if the crosses in the two grids ever differ.

## Writing a puzzle
Build the program with `stet build`, which needs a C compiler. That writes tmp/main, and tmp/main.foreign,
which has to stay beside it. Then give it the names, and add and withdraw some clues:

```sh
tmp/main <<END
people Ann Ben Cy
pets dog cat owl
houses red green blue
add Ann is with dog
add Ann is not with cat
withdraw 1
add cat is with Ann
END
```

In its replies, `+` is a new mark, `-` is one that went, and `=` is one that found another reason.

```text
Added clue 1: Ann is with dog
  + Ann is with dog
  + Ann is not with cat, owl
  + Ben is not with dog
  + Cy is not with dog
Added clue 2: Ann is not with cat
  The grid is unchanged.
Withdrew clue 1: Ann is with dog
  - Ann is with dog
  - Ann is not with owl
  - Ben is not with dog
  - Cy is not with dog
  = Ann is not with cat
Added clue 3: cat is with Ann
Contradiction! These clues can't all be true:
  clue 2: Ann is not with cat
  clue 3: cat is with Ann
```

## Solving a puzzle
A pupil works on a *sheet*, which starts blank, and holds their hints and their own marks. In this
example, `--quiet` hides the grid's changes, which would give the answer away. The program reads the
puzzle's file, and then `-` has it read what's typed.

```sh
tmp/main --quiet puzzles/street.txt - <<END
hint
mark Cy is in green
mark Ann is in white
END
```

```text
Added clue 1: Ann is left of Ben
Added clue 2: Ben is left of owl
Added clue 3: Cy is next to red
Added clue 4: dog is next to owl
Added clue 5: Di is not with dog
Added clue 6: fish is with Ann or Cy
Added clue 7: Cy is not with fish
Hint: Ann is not in white
  reason: clue 1: Ann is left of Ben
Marked: Cy is in green
Not marked: the clues say otherwise.
```

That puzzle only needs *plain steps*, each of which comes from one clue or from how the grid works. When
no plain step is left, a hint *supposes* a tick, follows it by plain steps to a clash (a cell with both a
tick and a cross), and puts just the cross for that tick on the sheet. This smaller puzzle needs that:

```sh
tmp/main --quiet <<END
people Ann Ben Cy
pets dog cat owl
houses red green blue
add Ben is next to Cy
add Ann is not in red
hint
hint
END
```

```text
Added clue 1: Ben is next to Cy
Added clue 2: Ann is not in red
Hint: Ann is not in red
  reason: clue 2: Ann is not in red
Hint: Ben is not in blue
  suppose: Ben is in blue
  then: Ben is not in red
    reason: a tick crosses out the rest of its row and column
    using: Ben is in blue
  then: Ben is not in green
    reason: a tick crosses out the rest of its row and column
    using: Ben is in blue
  then: Cy is in red
    reason: it's the only choice left
    using: Ann is not in red
    using: Ben is not in red
  then: Cy is not in red
    reason: clue 1: Ben is next to Cy
    using: Ben is not in green
  but: Cy is in red
```

A mark is *within reach* if plain steps and suppositions, in any order, give it from the current clues.
The grid takes only plain steps, so the sheet can have marks that the grid lacks or has lost.

## The commands
| Line | What it does |
|-|-|
| `people`, `pets`, `houses` and their names | These three lists come first, and have the same length. Houses go from left to right. |
| `add CLUE` | Adds `A is with B`, `A is not with B`, `A is with B or C`, `A is next to B` or `A is left of B`. You can write `in` for `with`. |
| `withdraw NUMBER` | Takes a clue back, and rubs off the sheet just the marks that are no longer within reach. |
| `restore NUMBER` | Brings a withdrawn clue back under its old number, with the marks that were waiting on it. |
| `clues` | Lists the current clues. |
| `grid`, `sheet` | Draws the grid or the sheet: `O` is a tick, `x` a cross, and `!` both. During a contradiction, it then names the blamed clues, even with `--quiet`. |
| `check` | Says whether the clues have exactly one answer, and if so, whether hints solve it. |
| `hint` | Puts one more mark on the sheet, and says why. |
| `mark A is [not] with B` | Puts the pupil's own mark on the sheet, if it's within reach. |
| `why A is [not] with B` | Traces a mark that's within reach back to the clues. |

NOTES.md has the finer rules, such as which marks wait on a clue, and which hint comes first.

The program exits with 1 if a line was refused, 2 if input couldn't be read or an option is wrong, 3 if
output was lost, and 4 if the two grids ever differed. A 2 or a 3 ends the run at once. Otherwise 4 comes
before 1.

## How fast it is
There's no limit on size, but the program is made for puzzles that people solve. Entering a puzzle and
taking every plain hint took 0.2 s with 8 houses, 19 s with 20, and 145 s with 30.

Each addition or restore searches for an answer, and some clues make that slow. **The smallest puzzle
that's known to be slow** is puzzles/slow.txt, whose last `add` takes 2.5 s. It has 7 houses, and puts
three people next to a pet and the rest left of one. With 9 houses, such clues take about 35 s.

## What's proved
`stet prove` shows that these hold for every size of puzzle, and every history of commands.

- **Taking a clue back leaves no trace in the grid.** The grid has exactly the marks that plain steps give
  from the current clues, however those came and went, and no mark's reasoning is circular.
- **No mark is wrong.** Every mark in the grid, on the sheet or within reach is true of every answer that
  fits the clues. During a contradiction there's no answer, so no mark can be trusted.
- **Every contradiction is found.** Clues are blamed exactly when there's no answer. They can't all be
  true, but if you leave out any one of them, the rest can.
- **The clues change only as you ask.** `add`, `withdraw` and `restore` each change just their own clue, and
  a refused command changes nothing. The three lists of names don't count as commands.
- **The pupil's work isn't lost.** No command rubs off a mark that's still within reach. A mark is on the
  sheet whenever all the clues that it was made with are current. Withdrawing a clue and restoring it
  straight away leaves the same clues, and the same marks in the grid and on the sheet.
- **Hints follow from what the pupil can see.** A hint is one plain step or one supposition from the sheet.
  While the clues have an answer, hints go on until the sheet has every mark that's within reach, and
  `mark` accepts exactly those marks.
- **`why` leaves no gaps.** While the clues have an answer, it finds steps to any mark that's within reach,
  and each step uses only the ones before it.
- **The old helper is kept in step.** It gets just the additions and withdrawals that the grid gets. Their
  crosses are compared after each one, and any difference is noted.

### Where the proofs stop
- Every kind of plain step that the program takes is proved right. That it has all the kinds that NOTES.md
  describes is only tested, and "plain steps" and "within reach" above go by the ones that it has.
- Reading lines and printing replies are only tested. So is that `hint`, `mark` and `why` call the proved
  code, and that the last two give it the mark that you typed.
- Nothing is proved about a panic, or about how long a reply takes. The program checks a few things as it
  runs, such as that the C checker's clues make sense, and panics if they don't hold.

## What's only tested
`stet test --scripts` runs the tests. They cover these things, which no proof does.

- **All that's printed.** Random histories with up to 4 houses are read back as a user would read them, and
  compared with a fresh grid, a slow solver and brute force.
- **The choices in a reply.** These include which marks get `=`, which hint comes next, the order of its
  steps, and that a hint or a `why` has no step that it doesn't need.
- **What `check` says.** Its count of answers is compared with brute force for up to 5 houses, and its line
  about hints with the slow solver for up to 4.
- **Speed.** Scripts time one puzzle with 6 houses, and streets of neighbors with 9 or 10. Other tests check
  that the search's shortcuts spot the dead ends that they're meant to.
- **The old helper and the exit codes.** None of the C code is proved, and nor is it proved that the two
  grids agree. They always have, so the tests reach exit code 4 by faking a wrong reply.
