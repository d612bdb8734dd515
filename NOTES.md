# Notes

## Rules that must always hold
1. After I take a clue back, the grid is exactly what the remaining clues would have made alone. So a
   mark that has another valid reason stays.
2. No mark is wrong. Each one in the grid or on my sheet is true of every answer that fits my clues, and
   nothing that was only supposed stays in either. While the clues have an answer, every mark on my
   sheet is within reach of them.
3. Each step of a hint follows from a current clue or a rule of the grid, using only my sheet, that
   hint's supposition and its earlier steps.
4. I never lose my work. A withdrawal doesn't cost me a mark that's still within reach. Once all the
   clues that I had when I made a mark, or got it as a hint, are current again, that mark is on my
   sheet, in whatever order I withdrew and restored them.
5. Withdrawing a clue and restoring it straight away leaves my clues, grid and sheet exactly as they
   were, and so does a `restore` that's refused.
6. The clues that are blamed for a contradiction really can't all be true, and none is spare.
7. The old helper gets every addition and withdrawal that the new grid gets, and I'm told if the two
   grids differ. A restored clue counts as an addition.

## Other rules that a user would notice
Names and clues
- Each person has one pet and one house. "Left of" means anywhere to the left, and the "or" in a clue
  allows both, as in "Ann is with dog or red".
- A name is one word, its case matters, and no two things share one. The names are fixed once all
  three lists agree. Until then, any list can be given again, and the others are kept.
- Blank lines and lines that begin with # are skipped. A refused line is reported on standard error,
  and the rest still run. Nothing is saved between runs.
- The checker judges only a clue's form and names, so it refuses "Ann is with Ben". A clue that
  contradicts the others is accepted and kept.
- Clues are numbered from 1 as they're accepted, and a number is never given to another clue. The same
  clue can be added twice, and each copy is then a reason of its own. `clues` and the clues that are
  blamed for a contradiction are listed by number.

Hints, `mark` and `why`
- A plain step comes from a clue or one of three rules: a tick crosses out its row and column, the
  last choice left gets a tick, and things that are together share their marks.
- A supposed tick goes in an empty cell, and is followed in rounds, each of which takes every plain step
  that the marks before it allow. Suppositions are never nested, so hints can still run out on a puzzle
  with one answer.
- A hint is a plain step from the sheet if there is one, and then a tick comes before a cross. Otherwise
  it supposes, from the sheet alone, the tick that clashes in the fewest rounds. A tie between ticks, or
  between clashes in one round, goes to the first cell in the order of `+`. Only the steps that the
  clash needs are printed, round by round, and in the order of `+` within a round.
- When `mark` turns a mark down, it says that the clues say otherwise if the opposite is within reach,
  and else that the hints don't reach it.
- `why` gives no step that it doesn't need: each one is used by a later one, and the mark couldn't be
  reached with any of those suppositions left out. It may not be the shortest way. A supposition is one
  numbered step, and relies only on clues and earlier steps.
- If a cross isn't in the grid, and supposing its own tick from the grid reaches a clash, `why` uses that
  supposition and no other. It comes last, with its steps chosen as a hint's are, after just the plain
  steps that it needs.
- If the clues have exactly one answer, `check` says that hints solve it without supposing, by supposing
  or not at all, whatever is on the sheet.

Restoring a clue
- Whenever a mark is rubbed off, or a restore leaves it off, it waits on every clue that's withdrawn at
  that moment, including one that has just gone. Nothing waits on a current clue. Only `restore` puts
  marks back, and just those that wait on its clue: all of them if it leaves a contradiction, and
  otherwise those that are within reach.
- `restore` takes one number, which has to be a withdrawn clue's. It reports the change as `add` does,
  and ends with the marks that went back and weren't on the sheet already, even with `--quiet`. Where
  there's a choice of reasons, the clue then counts as the newest. So the next hint, a `why` or the set
  of clues that's blamed may not be the one from before the withdrawal.

Contradictions
- While there's one, one set of clues is blamed at a time, there are no hints, nothing can be marked or
  rubbed off, and the grid's changes aren't listed. `why` traces just the grid's marks, so that both sides
  of a clash can be followed, and doesn't repeat the warning.
- The withdrawal that ends it catches up. It rubs off what's out of reach, and lists the changes since the
  last good grid, with `=` for each mark that's still there though it relied on a clue that has gone
  since and hasn't been restored.

Speed
- With 6 houses, an ordinary puzzle gets each reply within a second.
- With 9 or 10 houses, putting each person next to a different pet takes a few seconds at most, in any
  order, and so does giving the tenth a choice between their pet and a house.
