// A puzzle's clues, the grid that follows from them, and the part of it that the pupil can see.
import ./marks { Clue, Mark }
import ./meaning { Answer }
import ./rules { Rule }
import ./solution { has_no_choices }
import ./store { Store }
import ./trail

pub type Puzzle {
  pub readonly size: Size,
  pub readonly clues: Map<Int, Clue>,  // By number, in the order that they were added.
  pub readonly grid: Store,
  pub readonly sheet: Set<Mark>,  // The pupil's own marks, and the hints so far.
}
  // The sheet never keeps a mark that the grid has lost.
  claim every mark in @sheet { @grid.has(mark) }

  claim every _, clue in @clues { clue.makes_sense(@size) }

  // Its rules have been listed once, so a proof needn't fear that there are too many to list.
  claim rules.of_grid(@size) returns _
  claim every number, clue in @clues { rules.of_clue(@size, number, clue) returns _ }

  // The grid has all the rules of the clues that are here, and none of a clue that isn't.
  claim every rule in rules.of_grid(@size) { @grid.rules.has(rule) }
  claim every number, clue in @clues {
    every rule in rules.of_clue(@size, number, clue) { @grid.rules.has(rule) }
  }

  claim every rule in @grid.rules {
    if rule.basis is :clue(number) {
      @clues.get(number) is some(clue) and rules.of_clue(@size, number, clue).has(rule)
    } else {
      rules.of_grid(@size).has(rule)
    }
  }

pub fn Puzzle.new(size: Size) -> Puzzle {
  claim result.size == size and result.clues.is_empty()
  claim result.has_answer()

  // Everyone can live in the house with their own position.
  spec in_order = range_list(0, size)
  grid = Store.new(rules.of_grid(size))
  prove Answer { people: in_order, pets: in_order }.has_size(size)
  Puzzle { size, clues: Map(), grid, sheet: Set() }
}

// Whether some cell has both a tick and a cross. The grid goes on following its rules even then, so
// that it still depends on nothing but the clues.
pub fn Puzzle.has_clash(self) -> Bool { @grid.trail.clash() is not none }

pub fn Puzzle.add(edit self, number: Int, clue: Clue) {
  require not @clues.has(number), clue.makes_sense(@size)

  claim @size == old @size and @clues.get(number) == clue
  claim every other: Int {
    other == number or @clues.get(other) == (old @clues).get(other)
  }

  @clues[number] = clue
  @grid.add(rules.of_clue(@size, number, clue))
}

// Returns the marks that relied on the clue, but have another reason.
pub fn Puzzle.withdraw(edit self, number: Int) -> List<Mark> {
  claim @size == old @size and not @clues.has(number)
  claim every other: Int {
    other == number or @clues.get(other) == (old @clues).get(other)
  }

  // The pupil keeps every mark that's still in the grid.
  claim every mark: Mark {
    @sheet.has(mark) == ((old @sheet).has(mark) and @grid.has(mark))
  }

  @clues.retain((kept, _) => kept != number)
  survivors = @grid.withdraw(number)
  @sheet.retain(mark => @grid.has(mark))
  survivors
}

// Puts the pupil's own mark on the sheet, unless it isn't known to be right.
pub fn Puzzle.write(edit self, mark: Mark) -> Bool {
  claim result == (@grid.has(mark) and not @has_clash())
  claim every other: Mark {
    @sheet.has(other) == ((old @sheet).has(other) or (result and other == mark))
  }

  if @has_clash() or not @grid.has(mark) { return false }
  @sheet.add(mark)
  true
}

// A step that the pupil can take from the sheet. The grid's recorded reasons won't do, since they
// may use marks that the pupil hasn't made. A tick is more use than a cross, so it comes first.
pub fn Puzzle.hint(self) -> Rule? {
  claim if result is some(step) {
    @grid.rules.has(step)
      and not @sheet.has(step.gives)
      and @grid.has(step.gives)
      and every need in step.needs { @sheet.has(need) }
  }

  // There's a hint for as long as the sheet lacks a mark, unless the clues contradict each other.
  claim if @has_clash() { result is none }
  claim if result is none and not @has_clash() {
    every step in @grid.trail.steps { @sheet.has(step.gives) }
  }

  if @has_clash() { return none }

  // The first of the grid's steps that the sheet lacks needs only marks that the sheet has.
  spec steps = @grid.trail.steps
  prove if steps.find_where(step => not @sheet.has(step.gives)) is some(at) {
    @grid.rules.has(steps[at]) and is_next_step(@sheet, steps[at])
  }

  @grid.rules.first_where(rule => rule.gives.is_tick and is_next_step(@sheet, rule))
    else @grid.rules.first_where(rule => is_next_step(@sheet, rule))
}

fn is_next_step(sheet: Set<Mark>, rule: Rule) -> Bool {
  not sheet.has(rule.gives) and rule.needs.all(need => sheet.has(need))
}

// However two puzzles came by their clues, the same clues give the same grid.
pub proof fn same_clues_give_the_same_grid(a: Puzzle, b: Puzzle) {
  require a.size == b.size, a.clues == b.clues

  claim every mark: Mark { a.grid.has(mark) == b.grid.has(mark) }

  store.history_is_ignored(a.grid, b.grid)
  store.history_is_ignored(b.grid, a.grid)
}

pub spec fn Puzzle.is_part_of(self, whole: Puzzle) -> Bool {
  @size == whole.size and every number, clue in @clues { whole.clues.get(number) == clue }
}

// No mark is wrong: each is true of every answer that fits the clues.
pub proof fn marks_are_true(puzzle: Puzzle, answer: Answer) {
  require answer.has_size(puzzle.size), every _, clue in puzzle.clues { answer.fits(clue) }

  claim every mark: Mark {
    if puzzle.grid.has(mark) { answer.shows(mark) }
  }

  // So a clash is never a false alarm.
  claim not puzzle.has_clash()

  // Each rule is the grid's or a clue's, and both kinds hold in this answer.
  prove every rule in puzzle.grid.rules { rule.holds_in(answer) }

  trail.first_steps_are_true(puzzle.grid.trail, answer, puzzle.grid.trail.steps.size)
}

pub spec fn Puzzle.has_answer(self) -> Bool {
  any answer: Answer { answer.solves(@size, @clues) }
}

pub proof fn a_clash_has_no_answer(puzzle: Puzzle) {
  claim if puzzle.has_clash() { not puzzle.has_answer() }

  prove every answer: Answer {
    if answer.solves(puzzle.size, puzzle.clues) { not puzzle.has_clash() }
  } by {
    marks_are_true(puzzle, answer)
  }
}

// The rules may stop short on a grid that has choices left, but never let a full one break a clue.
pub proof fn full_grid_has_an_answer(puzzle: Puzzle) {
  require not puzzle.has_clash(), has_no_choices(puzzle.grid.trail, puzzle.size)

  claim puzzle.has_answer()

  solution.finished_grid_is_an_answer(puzzle.grid.trail, puzzle.size)
  answer = solution.answer_in(puzzle.grid.trail, puzzle.size)
  prove every number, clue in puzzle.clues { answer.fits(clue) } by {
    prove puzzle.grid.trail.obeys_all(rules.of_clue(puzzle.size, number, clue))
  }
}
