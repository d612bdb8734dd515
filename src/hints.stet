// Finds the pupil's next step, from the marks that are on their sheet.
import ./marks { Mark, all_ticks }
import ./puzzle { Puzzle }
import ./rules { Rule }
import ./supposing { Rulebook, is_allowed }

// It only supposes when there's no plain step.
pub fn next(puzzle: Puzzle, sheet: Set<Mark>) -> Rule? {
  claim if result is some(step) {
    is_allowed(puzzle.grid.rules, puzzle.size, step)
      and not sheet.has(step.gives)
      and every need in step.needs { sheet.has(need) }
  }

  plain_step(puzzle, sheet) else quickest_supposition(puzzle, sheet)
}

// A step that the pupil can take from the sheet. The grid's recorded reasons won't do, since they
// may use marks that the pupil hasn't made. A tick is more use than a cross, so it comes first.
fn plain_step(puzzle: Puzzle, sheet: Set<Mark>) -> Rule? {
  claim if result is some(step) {
    puzzle.grid.rules.has(step)
      and not sheet.has(step.gives)
      and every need in step.needs { sheet.has(need) }
  }

  // There's a hint for as long as the sheet lacks one of the grid's marks.
  claim if result is none {
    every step in puzzle.grid.trail.steps { sheet.has(step.gives) }
  }

  // The first of the grid's steps that the sheet lacks needs only marks that the sheet has.
  spec steps = puzzle.grid.trail.steps
  prove if steps.find_where(step => not sheet.has(step.gives)) is some(at) {
    puzzle.grid.rules.has(steps[at]) and steps[at].is_next_step(sheet)
  }

  puzzle.grid.rules.first_where(rule => rule.gives.is_tick and rule.is_next_step(sheet))
    else puzzle.grid.rules.first_where(rule => rule.is_next_step(sheet))
}

// A tie goes to the first cell.
fn quickest_supposition(puzzle: Puzzle, sheet: Set<Mark>) -> Rule? {
  book = Rulebook.new(puzzle.grid.rules)
  refutations = all_ticks(puzzle.size).filter_map(tick => book.suppose(sheet, tick))
  refutations.min_by(found => found.rounds)?.step
}
