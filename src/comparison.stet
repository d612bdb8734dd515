// Compares the new grid with the old helper's. That has no ticks, so only crosses can be compared.
import ./marks { Mark, Thing, cross }
import ./store { Store }

pub data Difference { only_old: Set<Mark>, only_new: Set<Mark> }

pub fn Difference.is_empty(self) -> Bool { @only_old.is_empty() and @only_new.is_empty() }

spec fn rules_out(pairs: [(Thing, Thing)], mark: Mark) -> Bool {
  any pair in pairs { cross(pair.0, pair.1) == mark }
}

pub spec fn agree(grid: Store, ruled_out: [(Thing, Thing)]) -> Bool {
  opaque
  every mark: Mark { mark.is_tick or grid.has(mark) == rules_out(ruled_out, mark) }
}

pub fn of(grid: Store, ruled_out: [(Thing, Thing)]) -> Difference {
  claim result.is_empty() == agree(grid, ruled_out)
  claim every mark: Mark {
    result.only_old.has(mark) == (rules_out(ruled_out, mark) and not grid.has(mark))
      and result.only_new.has(mark)
        == (not mark.is_tick and grid.has(mark) and not rules_out(ruled_out, mark))
  }

  theirs = Set.of(ruled_out.map(((a, b)) => cross(a, b)))
  ours = grid.marks().filter(mark => not mark.is_tick)
  prove every mark: Mark { theirs.has(mark) == rules_out(ruled_out, mark) }
  prove every mark: Mark { ours.has(mark) == (not mark.is_tick and grid.has(mark)) }

  only_old = theirs.difference(ours)
  only_new = ours.difference(theirs)

  // Each side has just the crosses that the other lacks.
  prove every mark: Mark {
    only_old.has(mark) == (theirs.has(mark) and not ours.has(mark))
  }

  prove every mark: Mark {
    only_new.has(mark) == (ours.has(mark) and not theirs.has(mark))
  }

  Difference { only_old, only_new }
}
