import random
import ./changes { Tracker }
import ./fixtures { draw_secret }
import ./marks { cross, tick }
import ./model { all_clues, answers_to }
import ./old_helper { Helper }
import ./samples { ann, ben, cat, cy, dog, owl, red }

test "a deduction goes with its clue, unless it has another reason" {
  var puzzle = Puzzle.new(3)
  puzzle.add(1, :together(ann, dog))
  puzzle.add(2, :together(dog, red))
  puzzle.add(3, :together(ben, cat))
  expect puzzle.grid.has(tick(ann, red)) and puzzle.grid.has(tick(cy, owl))

  var tracker = Tracker.new(puzzle.grid)
  puzzle.withdraw(1)
  expect tracker.catch_up(puzzle).rescued
    == Set.of([cross(ann, cat), cross(ben, dog), cross(ben, red)])
  expect not puzzle.grid.has(tick(ann, red)) and not puzzle.grid.has(tick(cy, owl))
}

fn rebuilt(puzzle: Puzzle) -> Puzzle {
  var fresh = Puzzle.new(puzzle.size)
  for entry in reverse puzzle.clues.entry_list() { fresh.add(entry.key, entry.value) }
  fresh
}

// Most of the clues are true of one answer, so that the grid fills up. The rest can be anything, so
// that contradictions come and go.
test "after every change the grid is a fresh one's, the old helper's, and true" (seed: u64) {
  var rng = random.new(seed)
  size = 1 + rng.below(4)
  true_clues = draw_secret(edit rng, size).true_clues
  clues = all_clues(size)
  var puzzle = Puzzle.new(size), helper = Helper.open(List.filled_by(3 * size, at => "n{at}"))
  for number in 0..20 {
    if rng.below(3) == 0 and rng.choice(puzzle.clues.keys()) is some(withdrawn) {
      puzzle.withdraw(withdrawn)
      helper.withdraw(withdrawn)
    } else {
      clue = rng.choice(if rng.below(8) == 0 { clues } else { true_clues }) else panic("no clues")
      puzzle.add(number, clue)
      helper.add(number, clue)
    }

    marks = puzzle.grid.marks()
    expect marks == rebuilt(puzzle).grid.marks()
    expect marks.filter(mark => not mark.is_tick)
      == Set.of(helper.ruled_out().map(((a, b)) => cross(a, b)))
    for answer in answers_to(size, puzzle.clues.values()) {
      expect marks.all(mark => answer.shows(mark))
    }
  }
}
