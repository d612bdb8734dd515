import random
import ./model { all_answers }
import ./samples { ann, ben, cat, cy, dog }

test "three people can't share two pets" {
  var puzzle = Puzzle.new(6)
  for number, person in [ann, ben, cy] {
    expect not is_overcrowded(puzzle)
    puzzle.add(number, :either(person, dog, cat))
  }

  expect not puzzle.has_clash() and is_overcrowded(puzzle)
}

// Clues about just two kinds have no answer only if some crowd doesn't fit.
test "a crowd is found as soon as two kinds can't be paired off" (seed: u64) {
  var rng = random.new(seed), puzzle = Puzzle.new(4), answers = all_answers(4)
  kinds = each((Kind.person, Kind.pet), (Kind.person, Kind.house), (Kind.pet, Kind.house))
  var cells = things(kinds.0, 4).flat_map(a => things(kinds.1, 4).map(b => (a, b)))
  rng.shuffle(edit cells)
  for number, (a, b) in cells {
    puzzle.add(number, :apart(a, b))
    answers.retain(answer => answer.fits(:apart(a, b)))
    expect is_overcrowded(puzzle) == answers.is_empty()
  }
}
