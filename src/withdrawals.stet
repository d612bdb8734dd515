// The withdrawn clues, and the marks that wait on them to go back on the sheet.
import ./marks { Clue, Mark }

pub data Withdrawal { clue: Clue, waiting: Set<Mark> }

pub spec fn waits_on(withdrawn: Map<Int, Withdrawal>, number: Int, mark: Mark) -> Bool {
  withdrawn.get(number) is some(kept) and kept.waiting.has(mark)
}

// A mark that's off the sheet may need any of the withdrawn clues, and not just the last to go.
pub fn wait_on_all(edit withdrawn: Map<Int, Withdrawal>, marks: Set<Mark>) {
  claim every number: Int {
    withdrawn.get(number)?.clue == (old withdrawn).get(number)?.clue
  }

  claim every number, kept in withdrawn {
    every mark: Mark {
      kept.waiting.has(mark) == (waits_on(old withdrawn, number, mark) or marks.has(mark))
    }
  }

  if marks.is_empty() { return }
  for _, edit kept in withdrawn { kept.waiting.add_all(marks) }
}
