# Notes

## Open questions about the spec
- **What are "grid differences"?** They could be what a clue changed, or where the new grid and the
  old helper's disagree. The command prints both after every addition and withdrawal.
- **What does the "clue checker" check?** Here it reads a clue, and refuses one that names something
  unknown or makes no sense, such as "Ann is with Ben". It doesn't judge whether a clue fits the
  others, since a contradiction has to be accepted before it can be explained.
- **Which marks can the pupil "already see"?** Here the pupil has a sheet of their own, which starts
  blank. It holds the hints so far and the marks that the pupil made.

## Rules that must always hold
1. After I take a clue back, the grid is exactly what the remaining clues would have made alone.
2. A mark that has another valid reason stays.
3. No mark is wrong: it's true of every answer that fits my clues.
4. A hint is one step from a clue that's still there and from marks that are already on my sheet.
5. My sheet never keeps a mark that the grid has lost.
6. The clues that are blamed for a contradiction really can't all be true.
7. The old helper gets every addition and withdrawal that the new grid gets, and I'm told if the two
   grids differ.
