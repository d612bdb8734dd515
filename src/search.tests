import random
import ./model { all_clues, answers_to }

test "the search counts what brute force does, and leaves the grid as it was" (seed: u64) {
  var rng = random.new(seed), puzzle = Puzzle.new(3)
  clues = all_clues(3)
  for number in 0..rng.below(7) { puzzle.add(number, rng.choice(clues) else panic("no clues")) }

  before = puzzle.grid.marks()
  expected = answers_to(3, puzzle.clues.values()).size
  expect count_answers(edit puzzle, 100) == expected
  expect count_answers(edit puzzle, 2) == min(expected, 2)
  expect puzzle.grid.marks() == before
}

test "a contradiction among three pets is found without trying every arrangement of the rest" {
  pets = things(:pet, 8)
  var puzzle = Puzzle.new(8)
  for at in 0..3 { puzzle.add(at, :next_to(pets[at], pets[(at + 1) % 3])) }
  expect not puzzle.has_clash()
  expect count_answers(edit puzzle, 1) == 0
}
