// Finds the clues behind a contradiction.
import ./puzzle { Puzzle }

// The numbers of some clues that lead to a clash, but wouldn't if any one were left out.
pub fn behind_clash(puzzle: Puzzle) -> List<Int> {
  mark = puzzle.grid.trail.clash() else panic("the puzzle has a clash")
  steps = puzzle.grid.trail.steps_behind([mark, mark.opposite()])
  var suspects = Puzzle.new(puzzle.size)
  for number, clue in puzzle.clues {
    if steps.any(step => step.basis == :clue(number)) { suspects.add(number, clue) }
  }

  if not suspects.has_clash() { panic("the reasons for a clash lead to it again") }

  // The recorded reasons may have gone the long way round, through clues that weren't needed.
  for MapEntry { key: number, value: clue } in suspects.clues.entry_list() {
    _ = suspects.withdraw(number)
    if not suspects.has_clash() { suspects.add(number, clue) }
  }

  suspects.clues.keys()
}
