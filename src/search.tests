import random
import ./model { all_clues, answers_to }

test "the search counts what brute force does, and leaves the grid as it was" (seed: u64) {
  var rng = random.new(seed), puzzle = Puzzle.new(3)
  clues = all_clues(3)
  for number in 0..rng.below(7) { puzzle.add(number, rng.choice(clues) else panic("no clues")) }

  before = puzzle.grid.marks()
  expected = answers_to(3, puzzle.clues.values()).size
  expect count_answers(edit puzzle, 100) == expected
  expect count_answers(edit puzzle, 2) == min(expected, 2)
  expect puzzle.grid.marks() == before
}
