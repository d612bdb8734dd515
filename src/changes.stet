// What has happened to the grid since its changes were last listed. That's several additions and
// withdrawals ago if there has been a contradiction.
import ./marks { Mark }
import ./store { Store }

pub data Changes {
  added: Set<Mark>,
  removed: Set<Mark>,
  rescued: Set<Mark>,  // These relied on a withdrawn clue, and found another reason.
}

pub type Tracker {
  pub readonly listed: Set<Mark>,  // The grid as of the last list.
  doubted: Set<Mark> = Set(),      // The marks that have lost a reason since then.
}

pub fn Tracker.new(grid: Store) -> Tracker { Tracker { listed: grid.marks() } }

// A mark that went with the clue counts too, since a new clue may bring it back before the next
// list.
pub fn Tracker.note_withdrawal(edit self, grid: Store, survivors: [Mark]) {
  @doubted.extend(survivors)
  @doubted.add_all(@listed.filter(mark => not grid.has(mark)))
}

pub fn Tracker.catch_up(edit self, grid: Store) -> Changes {
  // Someone who follows the lists always has the grid.
  claim every mark: Mark {
    @listed.has(mark) == grid.has(mark)
      and result.added.has(mark) == (grid.has(mark) and not (old @listed).has(mark))
      and result.removed.has(mark) == ((old @listed).has(mark) and not grid.has(mark))
  }

  claim every mark in result.rescued { (old @listed).has(mark) and grid.has(mark) }

  before = replace(edit @listed, grid.marks())
  doubted = replace(edit @doubted, Set())
  Changes {
    added: @listed.difference(before),
    removed: before.difference(@listed),
    rescued: doubted.intersection(before).intersection(@listed),
  }
}
