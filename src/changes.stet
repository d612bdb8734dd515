// What has happened to the grid since its changes were last listed. That's several additions and
// withdrawals ago if there has been a contradiction.
import ./marks { Mark }
import ./puzzle { Puzzle }
import ./rules { Rule }
import ./store { Store }

pub data Changes {
  added: Set<Mark>,
  removed: Set<Mark>,
  rescued: Set<Mark>,  // These relied on a withdrawn clue, and found another reason.
}

pub type Tracker {
  pub readonly listed: Set<Mark>,  // The grid as of the last list.
  reasons: List<Rule>,             // The steps that had made those marks, in order.
}

pub fn Tracker.new(grid: Store) -> Tracker {
  Tracker { listed: grid.marks(), reasons: grid.trail.steps }
}

pub fn Tracker.catch_up(edit self, puzzle: Puzzle) -> Changes {
  // Someone who follows the lists always has the grid.
  claim every mark: Mark {
    @listed.has(mark) == puzzle.grid.has(mark)
      and result.added.has(mark) == (puzzle.grid.has(mark) and not (old @listed).has(mark))
      and result.removed.has(mark) == ((old @listed).has(mark) and not puzzle.grid.has(mark))
  }

  claim every mark in result.rescued { (old @listed).has(mark) and puzzle.grid.has(mark) }

  doubted = @doubted(puzzle)
  before = replace(edit @listed, puzzle.grid.marks())
  @reasons = puzzle.grid.trail.steps
  Changes {
    added: @listed.difference(before),
    removed: before.difference(@listed),
    rescued: doubted.intersection(before).intersection(@listed),
  }
}

// The listed marks that relied on a clue that the puzzle no longer has, directly or not. A clue
// that went and was restored doesn't count.
fn Tracker.doubted(self, puzzle: Puzzle) -> Set<Mark> {
  var marks = Set<Mark>()
  for step in @reasons {
    has_gone = step.basis is :clue(number) and not puzzle.clues.has(number)
    if has_gone or step.needs.any(need => marks.has(need)) { marks.add(step.gives) }
  }

  marks
}
