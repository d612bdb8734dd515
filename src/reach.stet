// Finds the marks that are within reach: those that plain steps and suppositions give from the
// clues. They're worked out afresh for each command that needs them, and never enter the grid.
import ./marks { Mark, all_ticks, every_mark }
import ./meaning { Answer }
import ./puzzle { Puzzle, the_grid_never_supposes }
import ./rules { Rule }
import ./supposing { Rulebook, can_stand, has_no_clash, is_allowed, is_settled, unbounded }
import ./trail { Trail }

// What "within reach" means. Solvers start from nothing, and go on in any order until they're
// stuck. A mark is within reach if there's no way to be stuck without it.
pub spec fn is_within_reach(puzzle: Puzzle, mark: Mark) -> Bool {
  opaque
  every marks: SpecSet<Mark> {
    if is_stuck(puzzle.grid.rules, puzzle.size, marks) { marks.has(mark) }
  }
}

// No plain step adds to these marks, and no supposition adds a cross.
pub spec fn is_stuck(rules: [Rule], size: Size, marks: SpecSet<Mark>) -> Bool {
  is_settled(rules, marks) and every tick: Mark {
    if tick.is_a_tick_in(size) { marks.has(tick.opposite()) or can_stand(rules, marks, tick) }
  }
}

// Every mark that's within reach, each with the step that gave it. The clues need an answer.
pub fn of(puzzle: Puzzle) -> Trail {
  claim if puzzle.has_answer() {
    every mark: Mark { result.has(mark) == is_within_reach(puzzle, mark) }
  }

  by_supposing(puzzle, Rulebook.new(puzzle.grid.rules), all_ticks(puzzle.size))
}

// Carries on from the grid, supposing only these ticks.
fn by_supposing(puzzle: Puzzle, book: Rulebook, ticks: [Mark]) -> Trail {
  proved require book.rules == puzzle.grid.rules
  proved require every tick in ticks { tick.is_a_tick_in(puzzle.size) }

  claim every step in result.steps { is_allowed(puzzle.grid.rules, puzzle.size, step) }
  claim every mark: Mark {
    if result.has(mark) { is_within_reach(puzzle, mark) }
  }

  claim if puzzle.has_answer()
      and every tick: Mark { ticks.has(tick) or not tick.is_a_tick_in(puzzle.size) } {
    every mark: Mark {
      if is_within_reach(puzzle, mark) { result.has(mark) }
    }
  }

  var trail = copy puzzle.grid.trail, known = trail.marks()
  loop {
    var has_grown = false
    for at, tick in ticks {
      invariant every mark: Mark { known.has(mark) == trail.has(mark) }
      invariant every step in trail.steps { is_allowed(puzzle.grid.rules, puzzle.size, step) }
      invariant trail.obeys_all(puzzle.grid.rules)
      invariant if not has_grown
          and is_settled(book.rules, unbounded(known))
          and has_no_clash(unbounded(known)) {
        every done in ticks[..at] {
          known.has(done.opposite()) or can_stand(book.rules, unbounded(known), done)
        }
      }

      found = book.suppose(known, tick) else continue
      _ = trail.apply(found.step)
      trail.settle(book.rules)
      known = trail.marks()
      has_grown = true
    }

    if not has_grown {
      proof first_steps_are_within_reach(puzzle, trail, trail.steps.size)
      prove every mark in known { is_within_reach(puzzle, mark) }
      proof no_clash_is_within_reach(puzzle, unbounded(known))
      prove is_settled(puzzle.grid.rules, unbounded(known))
      prove if puzzle.has_answer()
          and every tick: Mark { ticks.has(tick) or not tick.is_a_tick_in(puzzle.size) } {
        is_stuck(puzzle.grid.rules, puzzle.size, unbounded(known))
      }

      return trail
    }
  }
}

// If the grid has filled the mark's cell, there's no need to suppose anything.
fn is_filled(puzzle: Puzzle, mark: Mark) -> Bool {
  puzzle.grid.has(mark) or puzzle.grid.has(mark.opposite())
}

// Those of the marks that are within reach.
pub fn among(puzzle: Puzzle, marks: Set<Mark>) -> Set<Mark> {
  claim if puzzle.has_answer() {
    every mark: Mark {
      result.has(mark) == (marks.has(mark) and is_within_reach(puzzle, mark))
    }
  }

  proof grid_agrees_with_reach(puzzle)
  if marks.all(mark => is_filled(puzzle, mark)) {
    return marks.filter(mark => puzzle.grid.has(mark))
  }

  trail = of(puzzle)
  marks.filter(mark => trail.has(mark))
}

// The steps from the clues to a mark, or no steps if it isn't within reach. They're found in the
// first of these ways that applies:
// 1. From the grid's own reasons, if it has filled the mark's cell.
// 2. By supposing a cross's own tick, if that leads from the grid to a clash.
// 3. By supposing every tick, and then pruning the suppositions that the mark can do without.
pub fn steps_to(puzzle: Puzzle, mark: Mark) -> List<Rule> {
  claim if puzzle.has_answer() and is_within_reach(puzzle, mark) {
    any step in result { step.gives == mark }
  }

  claim every step in result { is_allowed(puzzle.grid.rules, puzzle.size, step) }
  claim every at, step in result {
    every need in step.needs {
      any earlier in result[..at] { earlier.gives == need }
    }
  }

  // If a cross's own tick can't stand beside the grid, nothing else is supposed.
  claim if puzzle.has_answer()
      and mark.opposite().is_a_tick_in(puzzle.size)
      and not can_stand(puzzle.grid.rules, unbounded(puzzle.grid.marks()), mark.opposite()) {
    every step in result { step.gives == mark or puzzle.grid.trail.steps.has(step) }
  }

  proof grid_agrees_with_reach(puzzle)
  if is_filled(puzzle, mark) { return puzzle.grid.trail.steps_behind([mark]) }

  book = Rulebook.new(puzzle.grid.rules)
  steps_by_own_tick(puzzle, book, mark) else steps_by_pruning(puzzle, book, mark)
}

// The grid's steps that the clash needs, and then the one supposition. Returns none for a tick, and
// for a cross whose tick can stand.
fn steps_by_own_tick(puzzle: Puzzle, book: Rulebook, mark: Mark) -> List<Rule>? {
  proved require book.rules == puzzle.grid.rules

  if not all_ticks(puzzle.size).has(mark.opposite()) { return none }
  known = puzzle.grid.marks()
  proof grid_is_ready_for_supposing(puzzle, known)
  own = try book.suppose(known, mark.opposite())
  var trail = copy puzzle.grid.trail
  _ = trail.apply(own.step)
  trail.steps_behind([mark])
}

fn steps_by_pruning(puzzle: Puzzle, book: Rulebook, mark: Mark) -> List<Rule> {
  proved require book.rules == puzzle.grid.rules

  var steps = by_supposing(puzzle, book, all_ticks(puzzle.size)).steps_behind([mark])

  // A supposition may be used only because it came first, so each is left out if it can be.
  for spare in supposed_in(steps) {
    invariant every step in steps { is_allowed(puzzle.grid.rules, puzzle.size, step) }

    // So each supposition among the steps is of a tick in one of the grid's cells.
    proof the_grid_never_supposes(puzzle)
    fewer = by_supposing(puzzle, book, supposed_in(steps).filter(tick => tick != spare))
    if fewer.has(mark) { steps = fewer.steps_behind([mark]) }
  }

  steps
}

fn supposed_in(steps: [Rule]) -> List<Mark> {
  claim every tick in result {
    any step in steps { step.basis is :supposed(_) and step.gives.opposite() == tick }
  }

  steps.filter(step => step.basis is :supposed(_)).map(step => step.gives.opposite())
}

// A step from marks that are within reach gives another.
pub proof fn step_stays_within_reach(puzzle: Puzzle, step: Rule) {
  require is_allowed(puzzle.grid.rules, puzzle.size, step)
  require every need in step.needs { is_within_reach(puzzle, need) }

  claim is_within_reach(puzzle, step.gives)

  prove every marks: SpecSet<Mark> {
    if is_stuck(puzzle.grid.rules, puzzle.size, marks) { marks.has(step.gives) }
  } by {
    if not puzzle.grid.rules.has(step) {
      supposing.supposed_tick_cannot_stand(puzzle.grid.rules, step, marks)
    }
  }
}

proof fn first_steps_are_within_reach(puzzle: Puzzle, trail: Trail, count: Int) {
  require 0 <= count <= trail.steps.size
  require every step in trail.steps { is_allowed(puzzle.grid.rules, puzzle.size, step) }

  claim every at in 0..count { is_within_reach(puzzle, trail.steps[at].gives) }

  if count > 0 {
    first_steps_are_within_reach(puzzle, trail, count - 1)
    step_stays_within_reach(puzzle, trail.steps[count - 1])
  }
}

proof fn grid_agrees_with_reach(puzzle: Puzzle) {
  claim every mark: Mark {
    if puzzle.grid.has(mark) { is_within_reach(puzzle, mark) }
  }

  claim every mark: Mark {
    if puzzle.has_answer() and puzzle.grid.has(mark.opposite()) {
      not is_within_reach(puzzle, mark)
    }
  }

  first_steps_are_within_reach(puzzle, puzzle.grid.trail, puzzle.grid.trail.steps.size)
  prove every answer: Answer {
    if answer.solves(puzzle.size, puzzle.clues) {
      every mark: Mark {
        not is_within_reach(puzzle, mark) or not is_within_reach(puzzle, mark.opposite())
      }
    }
  } by {
    marks_within_reach_are_true(puzzle, answer)
  }
}

// `Rulebook.suppose` misses no clash from marks like these.
proof fn grid_is_ready_for_supposing(puzzle: Puzzle, known: Set<Mark>) {
  require every mark: Mark { known.has(mark) == puzzle.grid.has(mark) }

  claim is_settled(puzzle.grid.rules, unbounded(known))
  claim if puzzle.has_answer() { has_no_clash(unbounded(known)) }

  grid_agrees_with_reach(puzzle)
}

pub proof fn no_clash_is_within_reach(puzzle: Puzzle, marks: SpecSet<Mark>) {
  require every mark: Mark {
    if marks.has(mark) { is_within_reach(puzzle, mark) }
  }

  claim if puzzle.has_answer() { has_no_clash(marks) }

  prove every answer: Answer {
    if answer.solves(puzzle.size, puzzle.clues) { has_no_clash(marks) }
  } by {
    marks_within_reach_are_true(puzzle, answer)
  }
}

// Supposing never gives a wrong mark.
pub proof fn marks_within_reach_are_true(puzzle: Puzzle, answer: Answer) {
  require answer.solves(puzzle.size, puzzle.clues)

  claim every mark: Mark {
    if is_within_reach(puzzle, mark) { answer.shows(mark) }
  }

  // Someone who has every true mark is stuck.
  truth = SpecSet.of(every_mark().filter(mark => answer.shows(mark)))
  prove every mark: Mark { truth.has(mark) == answer.shows(mark) }
  prove every rule in puzzle.grid.rules { rule.holds_in(answer) }
  prove is_settled(puzzle.grid.rules, truth) and has_no_clash(truth) and truth.has_all(truth)

  // So whatever is within reach is among them.
  prove is_stuck(puzzle.grid.rules, puzzle.size, truth)
}

// Another clue never puts a mark out of reach.
pub proof fn more_clues_reach_further(part: Puzzle, whole: Puzzle) {
  require part.is_part_of(whole)

  claim every mark: Mark {
    if is_within_reach(part, mark) { is_within_reach(whole, mark) }
  }

  prove every rule in part.grid.rules { whole.grid.rules.has(rule) }
  prove every marks: SpecSet<Mark> {
    if is_settled(whole.grid.rules, marks) { is_settled(part.grid.rules, marks) }
  }
}
