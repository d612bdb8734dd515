// Finds the clues behind a contradiction.
import ./marks { Clue }
import ./meaning { Answer }
import ./puzzle { Puzzle, marks_are_true }
import ./search

// These are all numbers of the puzzle's clues, and every answer breaks one of them.
pub spec fn cannot_all_be_true(puzzle: Puzzle, numbers: [Int]) -> Bool {
  (every number in numbers { puzzle.clues.has(number) }) and every answer: Answer {
    not answer.has_size(puzzle.size) or any number in numbers {
      puzzle.clues.get(number) is some(clue) and not answer.fits(clue)
    }
  }
}

// The numbers of some clues that can't all be true, or none if the puzzle has an answer.
pub fn find(puzzle: Puzzle) -> List<Int>? {
  claim if result is some(numbers) { cannot_all_be_true(puzzle, numbers) }
  claim (result is none) == puzzle.has_answer()

  if puzzle.has_clash() { return behind_clash(puzzle) }

  var trial = copy puzzle
  if not is_impossible(edit trial, :search) { return none }
  without_spare_clues(trial, :search)
}

// The numbers of some clues that lead to a clash, but wouldn't if any one were left out.
fn behind_clash(puzzle: Puzzle) -> List<Int> {
  claim cannot_all_be_true(puzzle, result)

  mark = puzzle.grid.trail.clash() else panic("the puzzle has a clash")
  steps = puzzle.grid.trail.steps_behind([mark, mark.opposite()])
  var suspects = Puzzle.new(puzzle.size)
  for number, clue in puzzle.clues {
    invariant suspects.size == puzzle.size
    invariant every kept, its_clue in suspects.clues { puzzle.clues.get(kept) == its_clue }

    if steps.any(step => step.basis == :clue(number)) { suspects.add(number, clue) }
  }

  if not is_impossible(edit suspects, :clash) { panic("the reasons for a clash lead to it again") }

  // The recorded reasons may have gone the long way round, through clues that weren't needed.
  without_spare_clues(suspects, :clash)
}

// The ways to show that some clues have no answer. A clash is quick to look for, but may not come.
type Evidence = clash | search

fn is_impossible(edit puzzle: Puzzle, evidence: Evidence) -> Bool {
  claim puzzle.size == old puzzle.size and puzzle.clues == old puzzle.clues
  claim if result { not puzzle.has_answer() }
  claim if evidence == :search and not result { puzzle.has_answer() }

  prove every answer: Answer {
    if answer.solves(puzzle.size, puzzle.clues) { not puzzle.has_clash() }
  } by {
    marks_are_true(puzzle, answer)
  }

  match evidence {
    :clash => puzzle.has_clash()
    :search => search.count_answers(edit puzzle, 1) == 0
  }
}

fn without_spare_clues(take suspects: Puzzle, evidence: Evidence) -> List<Int> {
  proved require not suspects.has_answer()
  claim cannot_all_be_true(old suspects, result)

  for MapEntry { key: number, value: clue } in suspects.clues.entry_list() {
    invariant suspects.size == old suspects.size and not suspects.has_answer()
    invariant every kept, its_clue in suspects.clues { (old suspects.clues).get(kept) == its_clue }

    spec before = suspects
    _ = suspects.withdraw(number)
    if not is_impossible(edit suspects, evidence) {
      suspects.add(number, clue)
      prove every kept, its_clue in before.clues { suspects.clues.get(kept) == its_clue }
    }
  }

  suspects.clues.keys()
}
