import random
import ./fixtures { hard_puzzle }
import ./marks { all_ticks, cross, tick }
import ./puzzle { Puzzle }
import ./samples { ann, ben, cy, green, red }
import ./solver { cells, clash_after }

expect all_ticks(3) == cells(3)

test "Ann can't live between two neighbors, but can live beside them" {
  var puzzle = Puzzle.new(3)
  puzzle.add(1, :next_to(ben, cy))
  book = Rulebook.new(puzzle.grid.rules)
  expect book.suppose(Set(), tick(ann, red)) is none

  Refutation { step, rounds } = try book.suppose(Set(), tick(ann, green))
  expect step.gives == cross(ann, green) and step.needs == [] and rounds == 3
}

test "a supposition reaches the clash that the slow solver does, in as many rounds" (seed: u64) {
  set_time_limit(120s)
  var rng = random.new(seed)
  puzzle = hard_puzzle(edit rng, each(2, 3, 4))
  book = Rulebook.new(puzzle.grid.rules)
  known = puzzle.grid.marks()
  for cell in cells(puzzle.size) {
    clash = clash_after(puzzle, known, cell) else {
      expect book.suppose(known, cell) is none
      continue
    }

    Refutation { step, rounds } = try book.suppose(known, cell)
    :supposed(steps) = step.basis else panic("not a supposition")
    expect rounds == clash.rounds.size and step.gives == cell.opposite()
    expect steps.all(plain => puzzle.grid.rules.has(plain))

    // It needs exactly those known marks that it uses.
    used = steps.flat_map(plain => plain.needs) + [steps[steps.size - 1].gives.opposite()]
    expect Set.of(step.needs) == Set.of(used).intersection(known)
    clash.check(puzzle.size, known, steps.map(plain => (plain.gives, Set.of(plain.needs))))
  }
}
