import random
import ./fixtures { hard_puzzle }
import ./marks { cross, things }
import ./model { answers_to }
import ./solver { reached_by, within_reach }

test "the marks within reach are the slow solver's, and are true" (seed: u64) {
  set_time_limit(120s)
  var rng = random.new(seed)
  puzzle = hard_puzzle(edit rng, each(1, 2, 3, 4))
  marks = of(puzzle).marks()
  expect marks == within_reach(puzzle)
  for answer in answers_to(puzzle.size, puzzle.clues.values()) {
    expect marks.all(mark => answer.shows(mark))
  }
}

test "the steps to a mark have no supposition that they could do without" (seed: u64) {
  set_time_limit(120s)
  var rng = random.new(seed)
  puzzle = hard_puzzle(edit rng, each(3, 4))
  beyond_the_grid = within_reach(puzzle).difference(puzzle.grid.marks()).keys()
  for _ in 0..4 {
    mark = rng.choice(beyond_the_grid) else return
    steps = steps_to(puzzle, mark)
    expect steps.last()?.gives == mark

    ticks = supposed_in(steps)
    expect reached_by(puzzle, ticks).has(mark)
    for spare in ticks {
      expect not reached_by(puzzle, ticks.filter(tick => tick != spare)).has(mark)
    }
  }
}

// Few random puzzles are like this one.
test "a tick that could stand is supposed again once a later cell is crossed out" {
  (people, pets, houses) = (things(:person, 4), things(:pet, 4), things(:house, 4))
  var puzzle = Puzzle.new(4)
  puzzle.add(1, :next_to(pets[0], pets[2]))
  puzzle.add(2, :next_to(people[3], houses[2]))
  puzzle.add(3, :next_to(pets[3], houses[2]))

  mark = cross(people[3], pets[1])
  expect Rulebook.new(puzzle.grid.rules).suppose(puzzle.grid.marks(), mark.opposite()) is none
  expect of(puzzle).has(mark) and of(puzzle).marks() == within_reach(puzzle)
}
