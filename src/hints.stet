// Finds the pupil's next step, from the marks that are on their sheet.
import ./marks { Mark, all_ticks }
import ./puzzle { Puzzle }
import ./reach { is_stuck, is_within_reach }
import ./rules { Rule }
import ./supposing { Rulebook, has_no_clash, is_allowed, is_settled, unbounded }

pub fn next(puzzle: Puzzle, sheet: Set<Mark>) -> Rule? {
  claim if result is some(step) {
    is_allowed(puzzle.grid.rules, puzzle.size, step)
      and not sheet.has(step.gives)
      and every need in step.needs { sheet.has(need) }
  }

  // It only supposes when there's no plain step.
  claim if result is some(step) {
    puzzle.grid.rules.has(step) or is_settled(puzzle.grid.rules, unbounded(sheet))
  }

  // There's a hint for as long as the sheet lacks a mark that's within reach.
  claim if result is none and has_no_clash(unbounded(sheet)) {
    every mark: Mark {
      if is_within_reach(puzzle, mark) { sheet.has(mark) }
    }
  }

  plain_step(puzzle, sheet) else quickest_supposition(puzzle, sheet)
}

// A step that the pupil can take from the sheet. The grid's recorded reasons won't do, since they
// may use marks that the pupil hasn't made. A tick is more use than a cross, so it comes first.
fn plain_step(puzzle: Puzzle, sheet: Set<Mark>) -> Rule? {
  claim if result is some(step) {
    puzzle.grid.rules.has(step)
      and not sheet.has(step.gives)
      and every need in step.needs { sheet.has(need) }
  }

  claim (result is none) == is_settled(puzzle.grid.rules, unbounded(sheet))

  puzzle.grid.rules.first_where(rule => rule.gives.is_tick and rule.is_next_step(sheet))
    else puzzle.grid.rules.first_where(rule => rule.is_next_step(sheet))
}

// A tie goes to the first cell.
fn quickest_supposition(puzzle: Puzzle, sheet: Set<Mark>) -> Rule? {
  claim if result is some(step) {
    is_allowed(puzzle.grid.rules, puzzle.size, step)
      and not sheet.has(step.gives)
      and every need in step.needs { sheet.has(need) }
  }

  claim if result is none
      and is_settled(puzzle.grid.rules, unbounded(sheet))
      and has_no_clash(unbounded(sheet)) {
    is_stuck(puzzle.grid.rules, puzzle.size, unbounded(sheet))
  }

  book = Rulebook.new(puzzle.grid.rules)
  refutations = all_ticks(puzzle.size).filter_map(tick => book.suppose(sheet, tick))
  refutations.min_by(found => found.rounds)?.step
}
