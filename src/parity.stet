// Spots clues that can't share the street out between its odd houses and its even ones, as when
// nine people each live next to a different pet. Guessing only finds that by trying every order.
import ./marks { Kind, Mark, Thing, things, tick }
import ./meaning { Answer }
import ./puzzle { Puzzle, marks_are_true }

// Two things that are on the same side, odd or even, or else on opposite sides.
data Link { a: Thing, b: Thing, is_same_side: Bool }

spec fn is_even(answer: Answer, thing: Thing) -> Bool { answer.home(thing) % 2 == 0 }

spec fn Link.holds_in(self, answer: Answer) -> Bool {
  (is_even(answer, @a) == is_even(answer, @b)) == @is_same_side
}

// How many more people than houses there are among some things, and how many more pets.
data Surplus { people: Int, pets: Int }

spec fn even_count(answer: Answer, part: [Thing], kind: Kind) -> Int {
  part.count(thing => thing.kind == kind and is_even(answer, thing))
}

spec fn even_surplus(answer: Answer, part: [Thing], kind: Kind) -> Int {
  even_count(answer, part, kind) - even_count(answer, part, :house)
}

// One of the totals is the surplus of those things that are on the even side.
spec fn has_even_surplus(totals: Set<Surplus>, answer: Answer, part: [Thing]) -> Bool {
  opaque
  any total in totals {
    total.people == even_surplus(answer, part, :person)
      and total.pets == even_surplus(answer, part, :pet)
  }
}

// This part of the group is on the even side, and the rest of it is on the odd one.
spec fn is_even_part(answer: Answer, sides: Map<Thing, Bool>, part: Bool) -> Bool {
  every thing, side in sides { is_even(answer, thing) == (side == part) }
}

// Linked things form a group, which has one part on each side, either way round. The street is
// lopsided if no way to turn the groups gives a side as many people and pets as it has houses.
pub fn is_lopsided(puzzle: Puzzle) -> Bool {
  claim if result { not puzzle.has_answer() }

  links = links_in(puzzle)
  var left = things(:person, puzzle.size) + things(:pet, puzzle.size) + things(:house, puzzle.size)

  // Each surplus that the things that are left could have, to make up for the groups so far.
  var wanted = Set.of([Surplus { people: 0, pets: 0 }])
  prove every answer: Answer {
    if answer.has_size(puzzle.size) { has_even_surplus(wanted, answer, left) }
  } by {
    even_houses_are_filled(answer, puzzle.size, :person)
    even_houses_are_filled(answer, puzzle.size, :pet)
  }

  while not left.is_empty() {
    invariant every answer: Answer {
      if answer.solves(puzzle.size, puzzle.clues) { has_even_surplus(wanted, answer, left) }
    }

    sides = group_of(left[0], links)
    wanted = less(wanted, left, sides, true).union(less(wanted, left, sides, false))
    left = outside(left, sides)
  }

  not wanted.has(Surplus { people: 0, pets: 0 })
}

// Takes the surplus of one part of a group from each total.
fn less(totals: Set<Surplus>, left: [Thing], sides: Map<Thing, Bool>, side: Bool) -> Set<Surplus> {
  claim every answer: Answer {
    if has_even_surplus(totals, answer, left) and is_even_part(answer, sides, side) {
      has_even_surplus(result, answer, outside(left, sides))
    }
  }

  part = left.filter(thing => sides.get(thing) == side)
  houses = part.count(thing => thing.kind == :house)
  people = part.count(thing => thing.kind == :person) - houses
  pets = part.count(thing => thing.kind == :pet) - houses
  prove every answer: Answer {
    if is_even_part(answer, sides, side) {
      even_surplus(answer, outside(left, sides), :person)
          == even_surplus(answer, left, :person) - people
        and even_surplus(answer, outside(left, sides), :pet)
          == even_surplus(answer, left, :pet) - pets
    }
  } by {
    one_part_is_even(answer, left, sides, side, :person)
    one_part_is_even(answer, left, sides, side, :pet)
    one_part_is_even(answer, left, sides, side, :house)
  }

  Set.of(totals.map(total => Surplus { people: total.people - people, pets: total.pets - pets }))
}

fn outside(left: [Thing], sides: Map<Thing, Bool>) -> List<Thing> {
  left.filter(thing => not sides.has(thing))
}

// All that's linked to `first`, directly or not, and whether each is on the same side as it.
fn group_of(first: Thing, links: [Link]) -> Map<Thing, Bool> {
  claim every answer: Answer {
    if every link in links { link.holds_in(answer) } {
      is_even_part(answer, result, is_even(answer, first))
    }
  }

  var sides = Map.of_pairs([(first, true)])
  loop {
    count = sides.size
    for Link { a, b, is_same_side } in links {
      if sides.get(a) is some(side) { _ = sides.get_or_insert(b, side == is_same_side) }
      if sides.get(b) is some(side) { _ = sides.get_or_insert(a, side == is_same_side) }
    }

    if sides.size == count { return sides }
  }
}

fn links_in(puzzle: Puzzle) -> List<Link> {
  claim every answer: Answer {
    if answer.solves(puzzle.size, puzzle.clues) {
      every link in result { link.holds_in(answer) }
    }
  }

  prove every answer: Answer {
    every mark: Mark {
      if answer.solves(puzzle.size, puzzle.clues) and puzzle.grid.has(mark) { answer.shows(mark) }
    }
  } by {
    marks_are_true(puzzle, answer)
  }

  var links = List<Link>()
  for _, clue in puzzle.clues {
    if clue is :next_to(a, b) { links.push(Link { a, b, is_same_side: false }) }
  }

  for a in things(:person, puzzle.size) {
    for b in things(:pet, puzzle.size) {
      if puzzle.grid.has(tick(a, b)) { links.push(Link { a, b, is_same_side: true }) }
    }
  }

  // Whatever can only be on one side is linked to the first house, and so is every house.
  b = Thing { kind: :house, index: 0 }
  for a in Kind.all.flat_map(kind => things(kind, puzzle.size)) {
    homes = puzzle.possible_homes(a)
    if homes.all(home => home.index % 2 == 0) { links.push(Link { a, b, is_same_side: true }) }
    if homes.all(home => home.index % 2 == 1) { links.push(Link { a, b, is_same_side: false }) }
  }

  links
}

// The things on the even side are one part of a group, and some from outside it.
proof fn one_part_is_even(
  answer: Answer,
  all: [Thing],
  sides: Map<Thing, Bool>,
  even_side: Bool,
  kind: Kind,
) {
  require is_even_part(answer, sides, even_side)

  claim even_count(answer, all, kind)
    == even_count(answer, all.filter(thing => not sides.has(thing)), kind)
      + all.filter(thing => sides.get(thing) == even_side).count(thing => thing.kind == kind)

  if not all.is_empty() {
    one_part_is_even(answer, all[..all.size - 1], sides, even_side, kind)
  }
}

// There's one of each kind to a house.
proof fn even_houses_are_filled(answer: Answer, size: Size, kind: Kind) {
  require answer.has_size(size)

  spec all = things(:person, size) + things(:pet, size) + things(:house, size)
  claim even_count(answer, all, kind) == even_count(answer, all, :house)

  residents = all.filter(thing => thing.kind == kind and is_even(answer, thing))
  houses = all.filter(thing => thing.kind == :house and is_even(answer, thing))
  prove all.all_distinct(thing => thing)
  prove residents.all_distinct(thing => thing) and houses.all_distinct(thing => thing)
  prove every thing: Thing { all.has(thing) == (thing.index < size) }
  prove every thing: Thing {
    residents.has(thing) == (thing.index < size and thing.kind == kind and is_even(answer, thing))
  }

  prove every thing: Thing {
    houses.has(thing) == (thing.index < size and thing.kind == :house and is_even(answer, thing))
  }

  prove residents.all_distinct(resident => answer.housemate(resident, :house))
  prove houses.all_distinct(house => answer.housemate(house, kind))
  pigeonhole(residents, resident => answer.housemate(resident, :house), houses)
  pigeonhole(houses, house => answer.housemate(house, kind), residents)
}
