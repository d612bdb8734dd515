import random

test "a street of pairs is lopsided exactly if an odd number of them are neighbors" (seed: u64) {
  size = each(2, 3, 6, 7)
  var rng = random.new(seed), puzzle = Puzzle.new(size), pets = things(:pet, size)
  rng.shuffle(edit pets)
  neighbors = rng.below(size + 1)
  for at, person in things(:person, size) {
    puzzle.add(
      at,
      if at < neighbors { :next_to(person, pets[at]) } else { :together(person, pets[at]) },
    )
  }

  // A lone pair of neighbors makes the grid clash, and then the search counts nothing.
  expect puzzle.has_clash() == (neighbors == 1)
  if neighbors != 1 { expect is_lopsided(puzzle) == (neighbors % 2 == 1) }
}

// Three pairs of neighbors leave one house of seven, and it's always an odd one.
test "someone who can only be in odd houses, or only in even ones, is counted there" {
  (residents, houses) = (things(each(Kind.person, Kind.pet), 7), things(:house, 7))
  var puzzle = Puzzle.new(7)
  for at in 0..3 {
    puzzle.add(at, :next_to(residents[2 * at], residents[2 * at + 1]))
  }

  first = each(0..4)
  puzzle.add(3, :either(residents[6], houses[first], houses[first + 2]))
  expect is_lopsided(puzzle) == (first % 2 == 1)
}
