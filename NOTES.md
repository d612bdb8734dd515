# Notes

## Open questions about the spec
None.

## Rules that must always hold
1. After I take a clue back, the grid is exactly what the remaining clues would have made alone.
2. A mark that has another valid reason stays.
3. No mark is wrong: it's true of every answer that fits my clues.
4. Each step of a hint follows from a current clue or a rule of the grid, using only my sheet, that
   hint's supposition and its earlier steps.
5. While the clues have an answer, every mark on my sheet is within reach of them, and true of every
   answer. A withdrawal never costs me a mark that's still within reach.
6. The clues that are blamed for a contradiction really can't all be true, and none is spare.
7. The old helper gets every addition and withdrawal that the new grid gets, and I'm told if the two
   grids differ. A restored clue counts as an addition.
8. Nothing that was only supposed stays on my sheet or reaches the grid.
9. Withdrawing a clue and restoring it straight away leaves my clues, grid and sheet exactly as they
   were.
10. A refused `restore` changes nothing.
11. Once all the clues that I had when I made a mark, or got it as a hint, are current again, that mark
    is on my sheet, in whatever order I withdrew and restored them.

## Other rules that a user would notice
- Each person has one pet and one house. "Left of" means anywhere to the left, and the "or" in a clue
  allows both, as in "Ann is with dog or red".
- A name is one word, its case matters, and no two things share one. The names are fixed once all
  three lists agree. Until then, any list can be given again.
- Blank lines and lines that begin with # are skipped. A refused line is reported on standard error,
  and the rest still run.
- The checker judges only a clue's form and names. It refuses "Ann is with Ben", but not a clue that
  contradicts the others.
- Clues are numbered from 1 as they're accepted, and a number is never given to another clue. The same
  clue can be added twice, and each copy is then a reason of its own. `clues` and the clues that are
  blamed for a contradiction are listed by number.
- A plain step comes from a clue or one of three rules: a tick crosses out its row and column, the
  last choice left gets a tick, and things that are together share their marks. The grid takes only
  plain steps.
- To suppose is to put a tick in an empty cell and take plain steps. If they reach a clash, the cell
  gets a cross. A mark is within reach if plain steps and suppositions, in any order, give it from the
  current clues. Suppositions are never nested, so hints can still run out on a puzzle with one answer.
- The sheet starts blank, and holds the hints so far and the marks that the pupil made.
- A hint is a plain step from the sheet if there is one, and then a tick comes before a cross.
  Otherwise it supposes from the sheet alone, and puts just that cross on the sheet.
- A supposition goes in rounds, each of which takes every plain step that the marks before it allow. A
  hint supposes the tick that clashes in the fewest. A tie between ticks, or between clashes in one
  round, goes to the first cell in the order of `+`. Only the steps that the clash needs are printed,
  round by round, and in the order of `+` within a round.
- `mark` accepts any mark that's within reach. It says that the clues say otherwise if the opposite is
  within reach, and else that the hints don't reach it.
- A withdrawal rubs off exactly the sheet's marks that are no longer within reach, so the sheet may
  keep one that the grid loses.
- `restore` brings a withdrawn clue back under its old number, and reports the change as `add` does. It
  refuses a current clue, a number that was never given, and anything but one number.
- Whenever a mark is rubbed off, or a restore leaves it off, it waits on every clue that's withdrawn at
  that moment, including one that has just gone. Nothing waits on a current clue, and `add` puts nothing
  back.
- `restore` puts back the marks that wait on the clue: all of them if it leaves a contradiction, and
  otherwise those that are within reach. Its reply ends with the ones that weren't on the sheet already,
  even with `--quiet`.
- Where there's a choice of reasons, a restored clue counts as the newest. So the next hint, a `why` or
  the set of clues that's blamed may not be the one from before the withdrawal.
- `why` also traces a mark that's within reach but not in the grid, with no step that it doesn't need:
  each one is used by a later one, and the mark couldn't be reached with any of those suppositions left
  out. It may not be the shortest way. A supposition is one numbered step, and relies only on clues and
  earlier steps.
- If a cross isn't in the grid, and supposing its own tick from the grid reaches a clash, `why` uses that
  supposition and no other. It comes last, with its steps chosen as a hint's are, after just the plain
  steps that it needs.
- If the clues have exactly one answer, `check` also says whether hints solve it without supposing, by
  supposing or not at all, whatever is on the sheet.
- With 6 houses, an ordinary puzzle gets each reply within a second.
- With 9 or 10 houses, putting each person next to a different pet takes a few seconds at most, in any
  order, and so does giving the tenth a choice between their pet and a house.
- A clue that causes a contradiction is kept. One set of clues is blamed at a time. Leave any one of
  them out, and the rest of that set can all be true.
- During a contradiction, there are no hints, nothing can be marked, and the grid's changes aren't
  listed. When it ends, the changes since the last good grid are, with `=` for each mark that's still
  there though it relied on a clue that has gone since and hasn't been restored. A withdrawal that
  leaves a contradiction rubs nothing off the sheet, and the one that ends it catches up. Meanwhile `why`
  traces just the grid's marks, so that both sides of a clash can be followed, and doesn't repeat the
  warning.
- The old helper has no ticks, so the two grids are compared by their crosses.
- Nothing is saved between runs.
