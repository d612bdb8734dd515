// Finds the marks that are within reach: those that plain steps and suppositions give from the
// clues. They're worked out afresh for each command that needs them, and never enter the grid.
import ./marks { all_ticks }
import ./puzzle { Puzzle }
import ./supposing { Rulebook }
import ./trail { Trail }

// Every mark that's within reach, each with the step that gave it. The clues need an answer.
pub fn of(puzzle: Puzzle) -> Trail {
  book = Rulebook.new(puzzle.grid.rules)
  ticks = all_ticks(puzzle.size)
  var trail = copy puzzle.grid.trail, known = trail.marks()
  loop {
    var has_grown = false
    for tick in ticks {
      found = book.suppose(known, tick) else continue
      _ = trail.apply(found.step)
      trail.settle(book.rules)
      known = trail.marks()
      has_grown = true
    }

    if not has_grown { return trail }
  }
}
