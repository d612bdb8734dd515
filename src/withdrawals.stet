// The withdrawn clues, and the marks that wait on them to go back on the sheet.
import ./marks { Clue, Mark }
import ./puzzle { Puzzle }
import ./reach { is_within_reach }

pub data Withdrawal { clue: Clue, waiting: Set<Mark> }

pub spec fn waits_on(withdrawn: Map<Int, Withdrawal>, number: Int, mark: Mark) -> Bool {
  withdrawn.get(number) is some(kept) and kept.waiting.has(mark)
}

// A mark that's off the sheet may need any of the withdrawn clues, and not just the last to go.
pub fn wait_on_all(edit withdrawn: Map<Int, Withdrawal>, marks: Set<Mark>) {
  claim every number: Int {
    withdrawn.get(number)?.clue == (old withdrawn).get(number)?.clue
  }

  claim every number, kept in withdrawn {
    every mark: Mark {
      kept.waiting.has(mark) == (waits_on(old withdrawn, number, mark) or marks.has(mark))
    }
  }

  if marks.is_empty() { return }
  for _, edit kept in withdrawn { kept.waiting.add_all(marks) }
}

// A mark that the pupil made or got as a hint, and the puzzle as it was then.
pub data Earned { mark: Mark, puzzle: Puzzle }

pub spec data State { puzzle: Puzzle, withdrawn: Map<Int, Withdrawal>, sheet: Set<Mark> }

// The clue with this number, whether it's current or withdrawn.
spec fn State.clue(self, number: Int) -> Clue? {
  @puzzle.clues.get(number) else @withdrawn.get(number)?.clue
}

// The mark follows from clues that are current or can be restored, and it's on the sheet or waits
// on one of those clues.
pub spec fn State.is_safe(self, work: Earned) -> Bool {
  opaque
  work.puzzle.size == @puzzle.size
    and is_within_reach(work.puzzle, work.mark)
    and (every number, clue in work.puzzle.clues { @clue(number) == clue })
    and (@sheet.has(work.mark)
      or any number, _ in work.puzzle.clues { waits_on(@withdrawn, number, work.mark) })
}

// A change loses no work if it keeps every clue, only puts off marks that are out of reach, and has
// those wait on all the withdrawn clues. One of those must be a clue that the mark was made with.
pub proof fn work_stays_safe(earned: [Earned], before: State, after: State) {
  require after.puzzle.size == before.puzzle.size, every work in earned { before.is_safe(work) }
  require every number: Int {
    before.clue(number) is none or after.clue(number) == before.clue(number)
  }

  require every mark in before.sheet { after.sheet.has(mark) or after.puts_off(mark) }
  require every number, kept in before.withdrawn {
    every mark in kept.waiting {
      after.sheet.has(mark) or waits_on(after.withdrawn, number, mark) or after.puts_off(mark)
    }
  }

  claim every work in earned { after.is_safe(work) }

  prove every work in earned { after.is_safe(work) } by {
    if work.puzzle.is_part_of(after.puzzle) {
      reach.more_clues_reach_further(work.puzzle, after.puzzle)
    }
  }
}

spec fn State.puts_off(self, mark: Mark) -> Bool {
  not is_within_reach(@puzzle, mark) and every _, kept in @withdrawn { kept.waiting.has(mark) }
}
