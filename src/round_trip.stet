// A rule about two commands in a row. A claim can't make calls that edit a session, so this is an
// ordinary function, but it's only here to be proved, and is never run.
part of session

// Withdrawing a clue and restoring it straight away leaves the clues, the grid and the sheet as
// they were.
pub fn restoring_undoes_a_withdrawal(edit session: Session, number: Str) {
  claim if number.to_int() is some(current) and (old session.book.puzzle.clues).has(current) {
    succeeds
  }

  claim session.book.puzzle.clues == old session.book.puzzle.clues
    and session.book.sheet == old session.book.sheet
  claim every mark: Mark {
    session.book.puzzle.grid.has(mark) == (old session.book.puzzle.grid).has(mark)
  }

  _ = session.run("withdraw", number)
  spec between = session
  spec current = number.to_int() else 0
  spec waiting = between.book.withdrawn[current].waiting
  prove every mark: Mark {
    (old session.book.sheet).has(mark) == (between.book.sheet.has(mark) or waiting.has(mark))
  }

  _ = session.run("restore", number)
  proof puzzle.same_clues_give_the_same_grid(old session.book.puzzle, session.book.puzzle)
  proof reach.more_clues_reach_further(old session.book.puzzle, session.book.puzzle)

  // Unless there's a contradiction, the old marks were all within reach, so none stays off.
  prove session.book.blamed is not none or (old session.book.puzzle).has_answer()
  prove every mark in old session.book.sheet { session.book.sheet.has(mark) }
  prove every mark in session.book.sheet { (old session.book.sheet).has(mark) }
}
