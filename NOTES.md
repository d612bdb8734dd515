# Notes

## Open questions about the spec
- **What are "grid differences"?** They could be what a clue changed, or where the new grid and the
  old helper's disagree. The command prints both after every addition and withdrawal.
- **What does the "clue checker" check?** Here it reads a clue, and refuses one that names something
  unknown or makes no sense, such as "Ann is with Ben". It doesn't judge whether a clue fits the
  others, since a contradiction has to be accepted before it can be explained.
- **Which marks can the pupil "already see"?** Here the pupil has a sheet of their own, which starts
  blank. It holds the hints so far and the marks that the pupil made.
- **How clever should the deductions be?** Here they're the old helper's, so that the two grids agree.
  They stop short on about one in ten random puzzles that have one answer. Hints then run out, and a
  mark that a pupil has rightly reasoned out isn't accepted. Likewise, a mark only has "another valid
  reason" if those rules give it. Stronger ones would finish more puzzles, but the grids would differ.
- **How large can a puzzle be?** Here there's no limit, and `add` waits until it knows whether the clues
  have an answer. Above a dozen houses, awkward clues can make that wait long. It could give up after a
  while instead, but would then miss some contradictions.

## Rules that must always hold
1. After I take a clue back, the grid is exactly what the remaining clues would have made alone.
2. A mark that has another valid reason stays.
3. No mark is wrong: it's true of every answer that fits my clues.
4. A hint is one step from a clue that's still there and from marks that are already on my sheet.
5. My sheet never keeps a mark that the grid has lost.
6. The clues that are blamed for a contradiction really can't all be true, and none is spare.
7. The old helper gets every addition and withdrawal that the new grid gets, and I'm told if the two
   grids differ.

## Other rules that a user would notice
- Each person has one pet and one house. "Left of" means anywhere to the left, and the "or" in a clue
  allows both, as in "Ann is with dog or red".
- A name is one word, its case matters, and no two things share one. The names are fixed once all
  three lists agree. Until then, any list can be given again.
- Blank lines and lines that begin with # are skipped. A refused line is reported on standard error,
  and the rest still run.
- Clues are numbered from 1 as they're accepted, and a number is never used again. The same clue can
  be added twice, and each copy is then a reason of its own.
- Marks come from the clues and three rules: a tick crosses out its row and column, the last choice
  left gets a tick, and things that are together share their marks. Nothing is guessed, so hints can
  run out on a puzzle that has one answer, and a true mark that the rules don't give isn't accepted.
- A hint is a tick if one is available, and otherwise a cross.
- A clue that causes a contradiction is kept. One set of clues is blamed at a time. Leave any one of
  them out, and the rest of that set can all be true.
- During a contradiction, there are no hints, nothing can be marked, and the grid's changes aren't
  listed. When it ends, the changes since the last good grid are, with `=` for each mark that's still
  there though it relied on a clue that has gone since. Almost anything follows from a contradiction,
  so a mark may stay on the sheet until then, even if its clue was withdrawn. `why` still traces any
  of the grid's marks, so that both sides of a clash can be followed, and doesn't repeat the warning.
- The old helper has no ticks, so the two grids are compared by their crosses.
- Nothing is saved between runs.
