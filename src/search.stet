// Counts a puzzle's answers by trial and error. The rules take one step at a time, so they can miss
// a contradiction, such as three people who have only two pets between them.
import ./marks { Clue, Mark }
import ./puzzle { Puzzle }

// Stops counting at `enough`. Each guess is added as a clue and then withdrawn, under a number
// below those in use, so the puzzle ends with the clues that it began with.
pub fn count_answers(edit puzzle: Puzzle, enough: Int) -> Int {
  if puzzle.has_clash() { return 0 }
  cell = open_cell(puzzle) else return 1

  number = (puzzle.clues.keys().min() else 0) - 1
  var found = 0
  for guess in [Clue.together(cell.first, cell.second), Clue.apart(cell.first, cell.second)] {
    if found == enough { break }
    puzzle.add(number, guess)
    found += count_answers(edit puzzle, enough - found)
    _ = puzzle.withdraw(number)
  }

  found
}

// A blank cell from a row or a column that has the fewest blanks, where a bad guess shows soonest.
fn open_cell(puzzle: Puzzle) -> Mark? {
  var best: Mark? = none, fewest = Int.max_value()
  for rule in puzzle.grid.rules {
    if rule.basis != :last_left { continue }
    if puzzle.grid.has(rule.gives) or puzzle.grid.has(rule.gives.opposite()) { continue }
    blanks = rule.needs.count(need => not puzzle.grid.has(need))
    if blanks < fewest {
      best = rule.gives
      fewest = blanks
    }
  }

  best
}
