import random
import ./model { answers_to }
import ./solver { hard_puzzle, within_reach }

test "the marks within reach are the slow solver's, and are true" (seed: u64) {
  set_time_limit(120s)
  var rng = random.new(seed)
  puzzle = hard_puzzle(edit rng, each(1, 2, 3, 4))
  marks = of(puzzle).marks()
  expect marks == within_reach(puzzle)
  for answer in answers_to(puzzle.size, puzzle.clues.values()) {
    expect marks.all(mark => answer.shows(mark))
  }
}
