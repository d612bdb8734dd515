// Finds the clues behind a contradiction.
import ./meaning { Answer }
import ./puzzle { Puzzle, marks_are_true, more_clues_keep_every_mark }
import ./search

// These are all numbers of the puzzle's clues, and every answer breaks one of them.
pub spec fn cannot_all_be_true(puzzle: Puzzle, numbers: [Int]) -> Bool {
  (every number in numbers { puzzle.clues.has(number) }) and every answer: Answer {
    not answer.has_size(puzzle.size) or any number in numbers {
      puzzle.clues.get(number) is some(clue) and not answer.fits(clue)
    }
  }
}

// If any of these clues is left out, the rest have an answer.
pub spec fn none_is_spare(puzzle: Puzzle, numbers: [Int]) -> Bool {
  all_are_needed(puzzle, numbers, :search)
}

spec fn all_are_needed(puzzle: Puzzle, numbers: [Int], evidence: Evidence) -> Bool {
  every rest: Puzzle {
    if rest.is_part_of(puzzle)
        and (every number, _ in rest.clues { numbers.has(number) })
        and any number in numbers { not rest.clues.has(number) } {
      not evidence.refutes(rest)
    }
  }
}

// The numbers of some clues that can't all be true, or none if the puzzle has an answer.
pub fn find(puzzle: Puzzle) -> List<Int>? {
  claim if result is some(numbers) {
    cannot_all_be_true(puzzle, numbers) and none_is_spare(puzzle, numbers)
  }

  claim (result is none) == puzzle.has_answer()

  if puzzle.has_clash() { return behind_clash(puzzle) }

  var trial = copy puzzle
  if not is_impossible(edit trial, :search) { return none }
  without_spare_clues(trial, :search)
}

// The numbers of some clues that lead to a clash, but wouldn't if any one were left out.
fn behind_clash(puzzle: Puzzle) -> List<Int> {
  claim cannot_all_be_true(puzzle, result) and all_are_needed(puzzle, result, :clash)

  mark = puzzle.grid.trail.clash() else panic("the puzzle has a clash")
  steps = puzzle.grid.trail.steps_behind([mark, mark.opposite()])
  var suspects = Puzzle.new(puzzle.size)
  for number, clue in puzzle.clues {
    invariant suspects.is_part_of(puzzle)

    if steps.any(step => step.basis == :clue(number)) { suspects.add(number, clue) }
  }

  if not is_impossible(edit suspects, :clash) { panic("the reasons for a clash lead to it again") }

  // The recorded reasons may have gone the long way round, through clues that weren't needed.
  without_spare_clues(suspects, :clash)
}

// The ways to show that some clues have no answer. A clash is quick to look for, but may not come.
type Evidence = clash | search

spec fn Evidence.refutes(self, puzzle: Puzzle) -> Bool {
  match self {
    :clash => puzzle.has_clash()
    :search => not puzzle.has_answer()
  }
}

fn is_impossible(edit puzzle: Puzzle, evidence: Evidence) -> Bool {
  claim puzzle.size == old puzzle.size and puzzle.clues == old puzzle.clues
  claim if result { not puzzle.has_answer() }
  claim every part: Puzzle {
    if not result and part.is_part_of(puzzle) { not evidence.refutes(part) }
  }

  claim if evidence == :search and not result { puzzle.has_answer() }

  prove every part: Puzzle {
    if part.is_part_of(puzzle) { puzzle.has_clash() or not part.has_clash() }
  } by {
    more_clues_keep_every_mark(part, puzzle)
  }

  prove every answer: Answer {
    if answer.solves(puzzle.size, puzzle.clues) { not puzzle.has_clash() }
  } by {
    marks_are_true(puzzle, answer)
  }

  match evidence {
    :clash => puzzle.has_clash()
    :search => search.count_answers(edit puzzle, 1) == 0
  }
}

fn without_spare_clues(take suspects: Puzzle, evidence: Evidence) -> List<Int> {
  proved require not suspects.has_answer()
  claim cannot_all_be_true(old suspects, result) and all_are_needed(old suspects, result, evidence)

  entries = suspects.clues.entry_list()
  for at, MapEntry { key: number, value: clue } in entries {
    invariant every done in entries[..at] {
      every rest: Puzzle {
        if suspects.clues.has(done.key)
            and rest.is_part_of(suspects)
            and not rest.clues.has(done.key) {
          not evidence.refutes(rest)
        }
      }
    }

    invariant every later in entries[at..] { suspects.clues.get(later.key) == later.value }
    invariant suspects.is_part_of(old suspects) and not suspects.has_answer()

    spec before = suspects
    _ = suspects.withdraw(number)
    if not is_impossible(edit suspects, evidence) {
      suspects.add(number, clue)
      prove before.is_part_of(suspects) and suspects.is_part_of(before)
    }
  }

  suspects.clues.keys()
}
