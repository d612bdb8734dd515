// Finds the clues behind a contradiction.
import ./meaning { Answer }
import ./puzzle { Puzzle, a_clash_has_no_answer }
import ./search

// These are all numbers of the puzzle's clues, and every answer breaks one of them.
pub spec fn cannot_all_be_true(puzzle: Puzzle, numbers: [Int]) -> Bool {
  (every number in numbers { puzzle.clues.has(number) }) and every answer: Answer {
    not answer.has_size(puzzle.size) or any number in numbers {
      puzzle.clues.get(number) is some(clue) and not answer.fits(clue)
    }
  }
}

// If any of these clues is left out, the rest have an answer.
pub spec fn none_is_spare(puzzle: Puzzle, numbers: [Int]) -> Bool {
  every rest: Puzzle {
    if rest.is_part_of(puzzle)
        and (every number, _ in rest.clues { numbers.has(number) })
        and any number in numbers { not rest.clues.has(number) } {
      rest.has_answer()
    }
  }
}

// The numbers of some clues that can't all be true, in order, or none if the puzzle has an answer.
pub fn find(puzzle: Puzzle) -> List<Int>? {
  claim if result is some(numbers) {
    cannot_all_be_true(puzzle, numbers) and none_is_spare(puzzle, numbers)
  }

  claim (result is none) == puzzle.has_answer()

  var suspects = if puzzle.has_clash() { behind_clash(puzzle) } else { copy puzzle }
  if not is_impossible(edit suspects) { return none }

  prove suspects.is_part_of(puzzle)
  without_spare_clues(suspects)
}

// Keeps just the clues that the recorded reasons for a clash name. Some may still be spare.
fn behind_clash(puzzle: Puzzle) -> Puzzle {
  claim result.is_part_of(puzzle) and not result.has_answer()

  mark = puzzle.grid.trail.clash() else panic("the puzzle has a clash")
  steps = puzzle.grid.trail.steps_behind([mark, mark.opposite()])
  var suspects = Puzzle.new(puzzle.size)
  for number, clue in puzzle.clues {
    if steps.any(step => step.basis == :clue(number)) { suspects.add(number, clue) }
  }

  if not suspects.has_clash() { panic("the reasons for a clash lead to it again") }
  proof a_clash_has_no_answer(suspects)
  suspects
}

fn is_impossible(edit puzzle: Puzzle) -> Bool {
  claim puzzle.size == old puzzle.size and puzzle.clues == old puzzle.clues
  claim result != puzzle.has_answer()

  search.count_answers(edit puzzle, 1) == 0
}

fn without_spare_clues(take suspects: Puzzle) -> List<Int> {
  proved require not suspects.has_answer()
  claim cannot_all_be_true(old suspects, result) and none_is_spare(old suspects, result)

  // Each clue that's needed is put back at the end, so they finish in this order too.
  entries = suspects.clues.entry_list().sorted_by(entry => entry.key)
  for at, MapEntry { key: number, value: clue } in entries {
    invariant every done in entries[..at] {
      every rest: Puzzle {
        if suspects.clues.has(done.key)
            and rest.is_part_of(suspects)
            and not rest.clues.has(done.key) {
          rest.has_answer()
        }
      }
    }

    invariant every later in entries[at..] { suspects.clues.get(later.key) == later.value }
    invariant suspects.is_part_of(old suspects) and not suspects.has_answer()

    spec before = suspects
    suspects.withdraw(number)
    if not is_impossible(edit suspects) {
      suspects.add(number, clue)
      prove before.is_part_of(suspects) and suspects.is_part_of(before)
    }
  }

  suspects.clues.keys()
}
