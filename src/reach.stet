// Finds the marks that are within reach: those that plain steps and suppositions give from the
// clues. They're worked out afresh for each command that needs them, and never enter the grid.
import ./marks { Mark, all_ticks }
import ./puzzle { Puzzle }
import ./rules { Rule }
import ./supposing { Rulebook, can_stand, is_settled }
import ./trail { Trail }

// What "within reach" means. Solvers start from nothing, and go on in any order until they're
// stuck. A mark is within reach if there's no way to be stuck without it.
pub spec fn is_within_reach(puzzle: Puzzle, mark: Mark) -> Bool {
  opaque
  every marks: SpecSet<Mark> {
    if is_stuck(puzzle.grid.rules, puzzle.size, marks) { marks.has(mark) }
  }
}

// No plain step adds to these marks, and no supposition adds a cross.
spec fn is_stuck(rules: [Rule], size: Size, marks: SpecSet<Mark>) -> Bool {
  is_settled(rules, marks) and every tick: Mark {
    if tick.is_a_tick_in(size) { marks.has(tick.opposite()) or can_stand(rules, marks, tick) }
  }
}

// Every mark that's within reach, each with the step that gave it. The clues need an answer.
pub fn of(puzzle: Puzzle) -> Trail {
  by_supposing(puzzle, Rulebook.new(puzzle.grid.rules), all_ticks(puzzle.size))
}

// Carries on from the grid, supposing only these ticks.
fn by_supposing(puzzle: Puzzle, book: Rulebook, ticks: [Mark]) -> Trail {
  var trail = copy puzzle.grid.trail, known = trail.marks()
  loop {
    var has_grown = false
    for tick in ticks {
      found = book.suppose(known, tick) else continue
      _ = trail.apply(found.step)
      trail.settle(book.rules)
      known = trail.marks()
      has_grown = true
    }

    if not has_grown { return trail }
  }
}

// If the grid has filled the mark's cell, there's no need to suppose anything.
fn is_filled(puzzle: Puzzle, mark: Mark) -> Bool {
  puzzle.grid.has(mark) or puzzle.grid.has(mark.opposite())
}

// Those of the marks that are within reach.
pub fn among(puzzle: Puzzle, marks: Set<Mark>) -> Set<Mark> {
  if marks.all(mark => is_filled(puzzle, mark)) {
    return marks.filter(mark => puzzle.grid.has(mark))
  }

  trail = of(puzzle)
  marks.filter(mark => trail.has(mark))
}

// The steps from the clues to a mark, or no steps if it isn't within reach.
pub fn steps_to(puzzle: Puzzle, mark: Mark) -> List<Rule> {
  if is_filled(puzzle, mark) { return puzzle.grid.trail.steps_behind([mark]) }

  book = Rulebook.new(puzzle.grid.rules)
  var steps = by_supposing(puzzle, book, all_ticks(puzzle.size)).steps_behind([mark])

  // A supposition may be used only because it came first, so each is left out if it can be.
  for spare in supposed_in(steps) {
    fewer = by_supposing(puzzle, book, supposed_in(steps).filter(tick => tick != spare))
    if fewer.has(mark) { steps = fewer.steps_behind([mark]) }
  }

  steps
}

fn supposed_in(steps: [Rule]) -> List<Mark> {
  steps.filter(step => step.basis is :supposed(_)).map(step => step.gives.opposite())
}
