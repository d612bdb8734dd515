// Proves that a grid with no clash and no choices left is an answer. None of this is ever run.
import ./marks { Kind, Mark, Thing, cross, is_cell, tick }
import ./meaning { Answer }
import ./rules { has_drawn_conclusions }
import ./trail { Trail }

// At most one thing of this kind isn't crossed out for `thing`.
pub spec fn has_no_choice(trail: Trail, size: Size, thing: Thing, kind: Kind) -> Bool {
  every a: Thing {
    every b: Thing {
      if a.kind == kind and b.kind == kind and a.index < b.index < size {
        trail.has(cross(thing, a)) or trail.has(cross(thing, b))
      }
    }
  }
}

pub spec fn has_no_choices(trail: Trail, size: Size) -> Bool {
  every thing: Thing {
    every kind: Kind {
      if thing.index < size and thing.kind != kind { has_no_choice(trail, size, thing, kind) }
    }
  }
}

pub spec fn is_finished(trail: Trail, size: Size) -> Bool {
  has_no_choices(trail, size)
    and has_drawn_conclusions(trail, size)
    and every mark: Mark { not trail.has(mark) or not trail.has(mark.opposite()) }
}

// The first thing of this kind that isn't crossed out for `thing`.
spec fn partner(trail: Trail, size: Size, thing: Thing, kind: Kind) -> Thing {
  opaque

  claim result.kind == kind
  claim if is_finished(trail, size) and thing.index < size and thing.kind != kind {
    result.index < size and trail.has(tick(thing, result)) and not trail.has(cross(thing, result))
  }

  index = range_list(0, size).find_where(at => not trail.has(cross(thing, nth(kind, at)))) else 0
  prove if is_finished(trail, size) and thing.index < size and thing.kind != kind {
    trail.has(tick(thing, nth(kind, index)))
  } by {
    prove is_cell(size, thing, nth(kind, index))
    prove every rival: Thing {
      if rival.kind == kind and rival.index < size and rival.index != index {
        trail.has(cross(thing, rival))
      }
    } by {
      prove range_list(0, size)[rival.index] == rival.index and nth(kind, rival.index) == rival
    }
  }

  nth(kind, index)
}

spec fn nth(kind: Kind, index: Int) -> Thing { Thing { kind, index: Size.of(index) else 0 } }

spec fn homes(trail: Trail, size: Size, kind: Kind) -> [Int] {
  range_list(0, size).map(at => Int(partner(trail, size, nth(kind, at), :house).index))
}

// An Answer's lists are ordinary ones, which can only hold so many items. Every puzzle is within
// that bound, as `rules.of_grid` claims.
pub spec fn answer_in(trail: Trail, size: Size) -> Answer {
  require size <= Size.max_items()

  Answer { people: homes(trail, size, :person), pets: homes(trail, size, :pet) }
}

pub proof fn finished_grid_is_an_answer(trail: Trail, size: Size) {
  require size <= Size.max_items(), is_finished(trail, size)

  claim trail.spells_out(size, answer_in(trail, size))

  answer = answer_in(trail, size)
  prove every thing: Thing {
    if thing.index < size and thing.kind != :house {
      answer.home(thing) == partner(trail, size, thing, :house).index
    }
  }

  prove every thing: Thing {
    every house: Thing {
      if is_cell(size, thing, house) and house.kind == :house {
        trail.has(tick(thing, house)) == (answer.home(thing) == house.index)
          and trail.has(cross(thing, house)) == (answer.home(thing) != house.index)
      }
    }
  }

  // Every house has a person and a pet, and no two of a kind share one.
  prove every at in 0..size { answer.people.has(at) and answer.pets.has(at) } by {
    prove answer.home(partner(trail, size, nth(:house, at), :person)) == at
    prove answer.home(partner(trail, size, nth(:house, at), :pet)) == at
  }

  prove every a: Thing {
    every b: Thing {
      if a.index < size
          and b.index < size
          and a.kind == b.kind
          and answer.home(a) == answer.home(b) {
        a == b
      }
    }
  }

  // A person shares their pet's tick for a house, so the third block agrees with the other two.
  prove every person: Thing {
    if person.kind == :person and person.index < size {
      answer.home(person) == answer.home(partner(trail, size, person, :pet))
    }
  }

  prove every person: Thing {
    every pet: Thing {
      if is_cell(size, person, pet) and person.kind == :person and pet.kind == :pet {
        trail.has(tick(person, pet)) == (answer.home(person) == answer.home(pet))
          and trail.has(cross(person, pet)) == (answer.home(person) != answer.home(pet))
      }
    }
  }
}
