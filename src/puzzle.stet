// A puzzle's clues, and the grid that follows from them.
import ./marks { Clue, Mark }
import ./rules
import ./store { Store }

pub type Puzzle {
  pub readonly size: Size,
  pub readonly clues: Map<Int, Clue>,  // By number, in the order that they were added.
  pub readonly grid: Store,
}
  // The grid has all the rules of the clues that are here, and none of a clue that isn't.
  claim every rule in rules.of_grid(@size) { @grid.rules.has(rule) }
  claim every number, clue in @clues {
    every rule in rules.of_clue(@size, number, clue) { @grid.rules.has(rule) }
  }

  claim every rule in @grid.rules {
    if rule.basis is :clue(number) {
      @clues.get(number) is some(clue) and rules.of_clue(@size, number, clue).has(rule)
    } else {
      rules.of_grid(@size).has(rule)
    }
  }

pub fn Puzzle.new(size: Size) -> Puzzle {
  claim result.size == size and result.clues.is_empty()

  Puzzle { size, clues: Map(), grid: Store.new(rules.of_grid(size)) }
}

// Whether some cell has both a tick and a cross. The grid goes on following its rules even then, so
// that it still depends on nothing but the clues.
pub fn Puzzle.has_clash(self) -> Bool { @grid.trail.clash() is not none }

pub fn Puzzle.add(edit self, number: Int, clue: Clue) {
  require not @clues.has(number)

  claim @size == old @size and @clues.get(number) == clue
  claim every other: Int {
    other == number or @clues.get(other) == (old @clues).get(other)
  }

  @clues[number] = clue
  @grid.add(rules.of_clue(@size, number, clue))
}

// Returns the marks that relied on the clue, but have another reason.
pub fn Puzzle.withdraw(edit self, number: Int) -> List<Mark> {
  claim @size == old @size and not @clues.has(number)
  claim every other: Int {
    other == number or @clues.get(other) == (old @clues).get(other)
  }

  @clues.retain((kept, _) => kept != number)
  @grid.withdraw(number)
}

// However two puzzles came by their clues, the same clues give the same grid.
pub proof fn same_clues_give_the_same_grid(a: Puzzle, b: Puzzle) {
  require a.size == b.size, a.clues == b.clues

  claim every mark: Mark { a.grid.has(mark) == b.grid.has(mark) }

  store.history_is_ignored(a.grid, b.grid)
  store.history_is_ignored(b.grid, a.grid)
}
