// The pupil's books: the clues, both current and withdrawn, and the sheet, kept in step with them.
// Nothing here words a reply, or knows of the old helper.
import ./conflict { cannot_all_be_true, none_is_spare }
import ./marks { Clue, Mark }
import ./meaning { Answer }
import ./puzzle { Puzzle, other_clues_stay }
import ./reach { is_within_reach }
import ./withdrawals { Withdrawal, wait_on_all, waits_on }

// A mark that the pupil made or got as a hint, and the puzzle as it was then.
pub data Earned { mark: Mark, puzzle: Puzzle }

pub type Workbook {
  pub readonly puzzle: Puzzle,
  pub readonly withdrawn: Map<Int, Withdrawal> = Map(),  // By the clue's number.

  // Numbers are never used again, so that an old one can't name a new clue.
  pub readonly last_number: Int = 0,

  // The clues behind the contradiction, while there is one.
  pub readonly blamed: List<Int>? = none,

  // The pupil's own marks, and the hints so far. `earned` also has those that were rubbed off.
  pub readonly sheet: Set<Mark> = Set(),
  pub readonly earned: ProofOnly<List<Earned>> = proof_only([]),
}
  // However clues come and go, the ones that are blamed are still here, and can't all be true.
  claim if @blamed is some(numbers) { cannot_all_be_true(@puzzle, numbers) }
  claim if @blamed is some(numbers) { none_is_spare(@puzzle, numbers) }

  // Some are blamed whenever there's no answer.
  claim @blamed is not none or @puzzle.has_answer()

  // While the clues have an answer, the sheet's marks are all within reach of them.
  claim if @puzzle.has_answer() {
    every mark in @sheet { is_within_reach(@puzzle, mark) }
  }

  // Each mark that was earned follows from the clues that it was made with.
  claim every work in @earned {
    work.puzzle.size == @puzzle.size and is_within_reach(work.puzzle, work.mark)
  }

  // Those clues are current, or can be restored.
  claim every work in @earned {
    every number, clue in work.puzzle.clues {
      (@puzzle.clues.get(number) else @withdrawn.get(number)?.clue) == clue
    }
  }

  // The mark is on the sheet, or waits on one of them.
  claim every work in @earned {
    @sheet.has(work.mark)
      or any number, _ in work.puzzle.clues { waits_on(@withdrawn, number, work.mark) }
  }

  // Each number that has been given names a current clue or a withdrawn one, and never both. So a
  // new clue's number is above them all.
  claim @last_number >= 0
  claim every number: Int {
    (1 <= number <= @last_number) == (@puzzle.clues.has(number) or @withdrawn.has(number))
  }

  claim every number, _ in @withdrawn { not @puzzle.clues.has(number) }

pub fn Workbook.new(size: Size) -> Workbook { Workbook { puzzle: Puzzle.new(size) } }

// Returns the clue's number.
pub fn Workbook.add(edit self, clue: Clue) -> Int {
  claim result == old @last_number + 1 and @last_number == result
  claim @puzzle.clues.get(result) == clue and other_clues_stay(old @puzzle, @puzzle, result)

  @last_number += 1
  @puzzle.add(@last_number, clue)
  proof reach.more_clues_reach_further(old @puzzle, @puzzle)
  @blamed = conflict.find(@puzzle)
  @last_number
}

// Returns the marks that were rubbed off.
pub fn Workbook.withdraw(edit self, number: Int) -> Set<Mark> {
  claim not @puzzle.clues.has(number) and other_clues_stay(old @puzzle, @puzzle, number)
  claim every mark: Mark {
    @sheet.has(mark)
      == ((old @sheet).has(mark) and (@blamed is not none or is_within_reach(@puzzle, mark)))
  }

  claim @withdrawn.get(number) is some(kept) and (old @puzzle.clues).get(number) == kept.clue
  claim every other, kept in @withdrawn {
    other == number or (old @withdrawn).get(other)?.clue == kept.clue
  }

  claim every other, kept in @withdrawn {
    every mark: Mark {
      kept.waiting.has(mark)
        == (waits_on(old @withdrawn, other, mark)
          or ((old @sheet).has(mark) and not @sheet.has(mark)))
    }
  }

  clue = @puzzle.clues[number]
  @puzzle.withdraw(number)
  if @blamed is not none { @blamed = conflict.find(@puzzle) }

  // Nothing is rubbed off during a contradiction. The withdrawal that ends it catches up.
  rubbed_off = if @blamed is none { @sheet.difference(reach.among(@puzzle, @sheet)) } else { Set() }
  @sheet.remove_all(rubbed_off)
  @withdrawn[number] = Withdrawal { clue, waiting: Set() }
  wait_on_all(edit @withdrawn, rubbed_off)
  proof lost_work_needs_a_missing_clue(@earned, @puzzle)
  rubbed_off
}

// Returns the marks that went back on the sheet.
pub fn Workbook.restore(edit self, number: Int) -> Set<Mark> {
  claim (old @withdrawn).get(number) is some(kept)
    and @puzzle.clues.get(number) == kept.clue
    and every mark: Mark {
      @sheet.has(mark)
        == ((old @sheet).has(mark)
          or (kept.waiting.has(mark) and (@blamed is not none or is_within_reach(@puzzle, mark))))
    }

  claim other_clues_stay(old @puzzle, @puzzle, number)
  claim every other, kept in @withdrawn { (old @withdrawn).get(other)?.clue == kept.clue }
  claim every other, kept in @withdrawn {
    every mark: Mark {
      kept.waiting.has(mark)
        == (waits_on(old @withdrawn, other, mark)
          or (waits_on(old @withdrawn, number, mark) and not @sheet.has(mark)))
    }
  }

  Withdrawal { clue, waiting } = @withdrawn.swap_remove(number) else panic("the clue was withdrawn")
  @puzzle.add(number, clue)
  proof reach.more_clues_reach_further(old @puzzle, @puzzle)
  @blamed = conflict.find(@puzzle)

  // A mark may also need a clue that's still withdrawn, and then it goes on waiting. During a
  // contradiction they all go back, and the withdrawal that ends it catches up.
  missing = waiting.difference(@sheet)
  returning = if @blamed is none { reach.among(@puzzle, missing) } else { missing }
  @sheet.add_all(returning)
  left_off = waiting.difference(@sheet)
  prove every mark: Mark {
    left_off.has(mark) == (waits_on(old @withdrawn, number, mark) and not @sheet.has(mark))
  }

  wait_on_all(edit @withdrawn, left_off)
  proof lost_work_needs_a_missing_clue(@earned, @puzzle)
  returning
}

// Puts a hint, or a mark of the pupil's own, on the sheet.
pub fn Workbook.earn(edit self, mark: Mark) {
  proved require is_within_reach(@puzzle, mark)

  @sheet.add(mark)
  @earned = proof_only(@earned + [Earned { mark, puzzle: @puzzle }])
}

// An earned mark is only out of reach while a clue that it was made with is missing. So if it then
// waits on every withdrawn clue, it waits on one of its own.
proof fn lost_work_needs_a_missing_clue(earned: [Earned], puzzle: Puzzle) {
  require every work in earned {
    work.puzzle.size == puzzle.size and is_within_reach(work.puzzle, work.mark)
  }

  claim every work in earned {
    is_within_reach(puzzle, work.mark)
      or any number, clue in work.puzzle.clues { puzzle.clues.get(number) != clue }
  }

  prove every work in earned {
    if work.puzzle.is_part_of(puzzle) { is_within_reach(puzzle, work.mark) }
  } by {
    reach.more_clues_reach_further(work.puzzle, puzzle)
  }
}

// No mark on the sheet is wrong, so nothing that was only supposed can have stayed there.
pub proof fn sheet_is_true(book: Workbook, answer: Answer) {
  require answer.solves(book.puzzle.size, book.puzzle.clues)

  claim every mark in book.sheet { answer.shows(mark) }

  reach.marks_within_reach_are_true(book.puzzle, answer)
}

// A mark is on the sheet whenever the clues that it was made with are all current.
pub proof fn no_work_is_lost(book: Workbook) {
  claim every work in book.earned {
    if work.puzzle.is_part_of(book.puzzle) { book.sheet.has(work.mark) }
  }
}
