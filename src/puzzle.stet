// A puzzle's clues, and the grid that follows from them.
import ./marks { Clue, Mark, Thing, cross, things }
import ./meaning { Answer }
import ./rules
import ./solution { has_no_choices }
import ./store { Store }
import ./trail

pub type Puzzle {
  pub readonly size: Size,
  pub readonly clues: Map<Int, Clue>,  // By number, in the order that they were added.
  pub readonly grid: Store,
}
  claim every _, clue in @clues { clue.makes_sense(@size) }

  // Its rules have been listed once, so a proof needn't fear that there are too many to list.
  claim rules.of_grid(@size) returns _
  claim every number, clue in @clues { rules.of_clue(@size, number, clue) returns _ }

  // The grid has all the rules of the clues that are here, and none of a clue that isn't.
  claim every rule in rules.of_grid(@size) { @grid.rules.has(rule) }
  claim every number, clue in @clues {
    every rule in rules.of_clue(@size, number, clue) { @grid.rules.has(rule) }
  }

  claim every rule in @grid.rules {
    if rule.basis is :clue(number) {
      @clues.get(number) is some(clue) and rules.of_clue(@size, number, clue).has(rule)
    } else {
      rules.of_grid(@size).has(rule)
    }
  }

pub fn Puzzle.new(size: Size) -> Puzzle {
  claim result.size == size and result.clues.is_empty()
  claim result.has_answer()

  // Everyone can live in the house with their own position.
  spec in_order = range_list(0, size)
  grid = Store.new(rules.of_grid(size))
  prove Answer { people: in_order, pets: in_order }.has_size(size)
  Puzzle { size, clues: Map(), grid }
}

// Whether some cell has both a tick and a cross. The grid goes on following its rules even then, so
// that it still depends on nothing but the clues.
pub fn Puzzle.has_clash(self) -> Bool { @grid.trail.clash() is not none }

// The houses that aren't crossed out for it. A house is its own home.
pub fn Puzzle.possible_homes(self, thing: Thing) -> List<Thing> {
  claim every answer: Answer {
    if answer.solves(@size, @clues) and thing.index < @size {
      any house in result { house.index == answer.home(thing) }
    }
  }

  prove every answer: Answer {
    if answer.solves(@size, @clues) and thing.index < @size {
      not @grid.has(cross(thing, answer.housemate(thing, :house)))
    }
  } by {
    marks_are_true(self, answer)
  }

  if thing.kind == :house { return [thing] }
  things(:house, @size).filter(house => not @grid.has(cross(thing, house)))
}

// No clue came, went or changed, except perhaps the one with this number.
pub spec fn other_clues_stay(before: Puzzle, after: Puzzle, number: Int) -> Bool {
  every other: Int {
    other == number or after.clues.get(other) == before.clues.get(other)
  }
}

pub fn Puzzle.add(edit self, number: Int, clue: Clue) {
  require not @clues.has(number), clue.makes_sense(@size)

  claim @size == old @size and @clues.get(number) == clue
  claim other_clues_stay(old self, self, number)

  @clues[number] = clue
  @grid.add(rules.of_clue(@size, number, clue))
}

pub fn Puzzle.withdraw(edit self, number: Int) {
  claim @size == old @size and not @clues.has(number)
  claim other_clues_stay(old self, self, number)

  @clues.retain((kept, _) => kept != number)
  @grid.withdraw(number)
}

// However two puzzles came by their clues, the same clues give the same grid.
pub proof fn same_clues_give_the_same_grid(a: Puzzle, b: Puzzle) {
  require a.size == b.size, a.clues == b.clues

  claim every mark: Mark { a.grid.has(mark) == b.grid.has(mark) }

  store.history_is_ignored(a.grid, b.grid)
  store.history_is_ignored(b.grid, a.grid)
}

// Every rule that the grid follows is a plain one.
pub proof fn the_grid_never_supposes(puzzle: Puzzle) {
  claim every rule in puzzle.grid.rules { rule.basis is not :supposed(_) }
}

pub spec fn Puzzle.is_part_of(self, whole: Puzzle) -> Bool {
  @size == whole.size and every number, clue in @clues { whole.clues.get(number) == clue }
}

// No mark is wrong: each is true of every answer that fits the clues.
pub proof fn marks_are_true(puzzle: Puzzle, answer: Answer) {
  require answer.has_size(puzzle.size), every _, clue in puzzle.clues { answer.fits(clue) }

  claim every mark: Mark {
    if puzzle.grid.has(mark) { answer.shows(mark) }
  }

  // So a clash is never a false alarm.
  claim not puzzle.has_clash()

  // Each rule is the grid's or a clue's, and both kinds hold in this answer.
  prove every rule in puzzle.grid.rules { rule.holds_in(answer) }

  trail.first_steps_are_true(puzzle.grid.trail, answer, puzzle.grid.trail.steps.size)
}

pub spec fn Puzzle.has_answer(self) -> Bool {
  any answer: Answer { answer.solves(@size, @clues) }
}

pub proof fn a_clash_has_no_answer(puzzle: Puzzle) {
  claim if puzzle.has_clash() { not puzzle.has_answer() }

  prove every answer: Answer {
    if answer.solves(puzzle.size, puzzle.clues) { not puzzle.has_clash() }
  } by {
    marks_are_true(puzzle, answer)
  }
}

// The rules may stop short on a grid that has choices left, but never let a full one break a clue.
pub proof fn full_grid_has_an_answer(puzzle: Puzzle) {
  require not puzzle.has_clash(), has_no_choices(puzzle.grid.trail, puzzle.size)

  claim puzzle.has_answer()

  solution.finished_grid_is_an_answer(puzzle.grid.trail, puzzle.size)
  answer = solution.answer_in(puzzle.grid.trail, puzzle.size)
  prove every number, clue in puzzle.clues { answer.fits(clue) } by {
    prove puzzle.grid.trail.obeys_all(rules.of_clue(puzzle.size, number, clue))
  }
}
