// Finds the clues behind a contradiction.
import ./puzzle { Puzzle }
import ./search

// The numbers of some clues that can't all be true, or none if the puzzle has an answer.
pub fn find(puzzle: Puzzle) -> List<Int>? {
  if puzzle.has_clash() { return behind_clash(puzzle) }

  var trial = copy puzzle
  if search.count_answers(edit trial, 1) > 0 { return none }
  without_spare_clues(trial, (edit fewer) => search.count_answers(edit fewer, 1) == 0)
}

// The numbers of some clues that lead to a clash, but wouldn't if any one were left out.
fn behind_clash(puzzle: Puzzle) -> List<Int> {
  mark = puzzle.grid.trail.clash() else panic("the puzzle has a clash")
  steps = puzzle.grid.trail.steps_behind([mark, mark.opposite()])
  var suspects = Puzzle.new(puzzle.size)
  for number, clue in puzzle.clues {
    if steps.any(step => step.basis == :clue(number)) { suspects.add(number, clue) }
  }

  if not suspects.has_clash() { panic("the reasons for a clash lead to it again") }

  // The recorded reasons may have gone the long way round, through clues that weren't needed.
  without_spare_clues(suspects, (edit trial) => trial.has_clash())
}

fn without_spare_clues(take suspects: Puzzle, is_impossible: fn(edit Puzzle) -> Bool) -> List<Int> {
  for MapEntry { key: number, value: clue } in suspects.clues.entry_list() {
    _ = suspects.withdraw(number)
    if not is_impossible(edit suspects) { suspects.add(number, clue) }
  }

  suspects.clues.keys()
}
