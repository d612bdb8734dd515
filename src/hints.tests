import random
import ./fixtures { hard_puzzle }
import ./marks { Clue }
import ./model { all_clues, answers_to }
import ./solver { quickest_clash, round_after, within_reach }

// The pupil takes hints and jumps ahead, while clues come and go.
test "a plain hint follows from the sheet and the one clue that it names" (seed: u64) {
  var rng = random.new(seed), puzzle = Puzzle.new(3), sheet = Set<Mark>()
  clues = all_clues(3)
  for number in 0..40 {
    match rng.below(8) {
      0 | 1 => puzzle.add(number, rng.choice(clues) else panic("there are clues"))
      2 => if rng.choice(puzzle.clues.keys()) is some(withdrawn) {
        _ = puzzle.withdraw(withdrawn)
        sheet.retain(mark => puzzle.grid.has(mark))
      }
      3 => if rng.choice(puzzle.grid.marks().keys()) is some(mark) { sheet.add(mark) }
      else => if plain_step(puzzle, sheet) is some(step) {
        var named = List<Clue>()
        if step.basis is :clue(cited) { named.push(puzzle.clues[cited]) }
        expect step.needs.all(need => sheet.has(need))
        for answer in answers_to(3, named) {
          expect answer.shows(step.gives) or step.needs.any(need => not answer.shows(need))
        }

        expect puzzle.grid.has(step.gives) and sheet.add(step.gives)
      }
    }
  }
}

test "hints suppose the slow solver's ticks, and end with all that's within reach" (seed: u64) {
  set_time_limit(120s)
  var rng = random.new(seed), sheet = Set<Mark>()
  puzzle = hard_puzzle(edit rng, each(3, 4))
  while next(puzzle, sheet) is some(step) {
    if step.basis is :supposed(_) {
      expect round_after(puzzle.grid.rules, sheet).is_empty()
      expect quickest_clash(puzzle, sheet)?.tick == step.gives.opposite()
    }

    expect sheet.has_all(Set.of(step.needs)) and sheet.add(step.gives)
  }

  expect sheet == within_reach(puzzle)
}
