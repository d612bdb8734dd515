// Spots clues that can't share the street out between its odd houses and its even ones, as when
// nine people each live next to a different pet. Guessing only finds that by trying every order.
import ./marks { Kind, Mark, Thing, all_things, things, tick }
import ./meaning { Answer }
import ./puzzle { Puzzle, marks_are_true }

// Two things whose houses have the same parity, both odd or both even, or else have one of each.
// Houses count from 0 here, so the first is even.
data Link { a: Thing, b: Thing, has_same_parity: Bool }

spec fn is_even(answer: Answer, thing: Thing) -> Bool { answer.home(thing) % 2 == 0 }

spec fn Link.holds_in(self, answer: Answer) -> Bool {
  (is_even(answer, @a) == is_even(answer, @b)) == @has_same_parity
}

// How many more people than houses there are among some things, and how many more pets.
data Surplus { people: Int, pets: Int }

spec fn even_count(answer: Answer, members: [Thing], kind: Kind) -> Int {
  members.count(thing => thing.kind == kind and is_even(answer, thing))
}

spec fn even_surplus(answer: Answer, members: [Thing], kind: Kind) -> Int {
  even_count(answer, members, kind) - even_count(answer, members, :house)
}

// One of the totals is the surplus of those things that are in even houses.
spec fn has_even_surplus(totals: Set<Surplus>, answer: Answer, members: [Thing]) -> Bool {
  opaque
  any total in totals {
    total.people == even_surplus(answer, members, :person)
      and total.pets == even_surplus(answer, members, :pet)
  }
}

// A group says which of its two parts each thing is in. This part is in even houses, and the other
// is in odd ones.
spec fn is_even_part(answer: Answer, group: Map<Thing, Bool>, even_part: Bool) -> Bool {
  every thing, part in group { is_even(answer, thing) == (part == even_part) }
}

// Linked things form a group, which has one part in even houses and one in odd houses, either way
// round. The street is lopsided if no way to turn the groups gives the even houses a person and a
// pet each.
pub fn is_lopsided(puzzle: Puzzle) -> Bool {
  claim if result { not puzzle.has_answer() }

  links = links_in(puzzle)
  var remaining = all_things(puzzle.size)

  // Each surplus that the remaining things could have, to make up for the groups so far.
  var wanted = Set.of([Surplus { people: 0, pets: 0 }])
  prove every answer: Answer {
    if answer.has_size(puzzle.size) { has_even_surplus(wanted, answer, remaining) }
  } by {
    even_houses_are_filled(answer, puzzle.size, :person)
    even_houses_are_filled(answer, puzzle.size, :pet)
  }

  while not remaining.is_empty() {
    invariant every answer: Answer {
      if answer.solves(puzzle.size, puzzle.clues) { has_even_surplus(wanted, answer, remaining) }
    }

    group = group_of(remaining[0], links)
    one_way = minus_surplus_of_part(wanted, remaining, group, true)
    other_way = minus_surplus_of_part(wanted, remaining, group, false)
    wanted = one_way.union(other_way)
    remaining = outside(remaining, group)
  }

  not wanted.has(Surplus { people: 0, pets: 0 })
}

// What the things outside the group have to make up, if this part of it is the even one.
fn minus_surplus_of_part(
  totals: Set<Surplus>,
  remaining: [Thing],
  group: Map<Thing, Bool>,
  even_part: Bool,
) -> Set<Surplus> {
  claim every answer: Answer {
    if has_even_surplus(totals, answer, remaining) and is_even_part(answer, group, even_part) {
      has_even_surplus(result, answer, outside(remaining, group))
    }
  }

  part = remaining.filter(thing => group.get(thing) == even_part)
  houses = part.count(thing => thing.kind == :house)
  people = part.count(thing => thing.kind == :person) - houses
  pets = part.count(thing => thing.kind == :pet) - houses
  prove every answer: Answer {
    if is_even_part(answer, group, even_part) {
      even_surplus(answer, outside(remaining, group), :person)
          == even_surplus(answer, remaining, :person) - people
        and even_surplus(answer, outside(remaining, group), :pet)
          == even_surplus(answer, remaining, :pet) - pets
    }
  } by {
    one_part_is_even(answer, remaining, group, even_part, :person)
    one_part_is_even(answer, remaining, group, even_part, :pet)
    one_part_is_even(answer, remaining, group, even_part, :house)
  }

  Set.of(totals.map(total => Surplus { people: total.people - people, pets: total.pets - pets }))
}

fn outside(remaining: [Thing], group: Map<Thing, Bool>) -> List<Thing> {
  remaining.filter(thing => not group.has(thing))
}

// All that's linked to `first`, directly or not, and whether each has the same parity as it.
fn group_of(first: Thing, links: [Link]) -> Map<Thing, Bool> {
  claim every answer: Answer {
    if every link in links { link.holds_in(answer) } {
      is_even_part(answer, result, is_even(answer, first))
    }
  }

  var group = Map.of_pairs([(first, true)])
  loop {
    count = group.size
    for Link { a, b, has_same_parity } in links {
      if group.get(a) is some(part) { _ = group.get_or_insert(b, part == has_same_parity) }
      if group.get(b) is some(part) { _ = group.get_or_insert(a, part == has_same_parity) }
    }

    if group.size == count { return group }
  }
}

fn links_in(puzzle: Puzzle) -> List<Link> {
  claim every answer: Answer {
    if answer.solves(puzzle.size, puzzle.clues) {
      every link in result { link.holds_in(answer) }
    }
  }

  prove every answer: Answer {
    every mark: Mark {
      if answer.solves(puzzle.size, puzzle.clues) and puzzle.grid.has(mark) { answer.shows(mark) }
    }
  } by {
    marks_are_true(puzzle, answer)
  }

  var links = List<Link>()
  for _, clue in puzzle.clues {
    if clue is :next_to(a, b) { links.push(Link { a, b, has_same_parity: false }) }
  }

  for a in things(:person, puzzle.size) {
    for b in things(:pet, puzzle.size) {
      if puzzle.grid.has(tick(a, b)) { links.push(Link { a, b, has_same_parity: true }) }
    }
  }

  // Whatever can only be in odd houses, or only in even ones, is linked to the first house. So is
  // every house.
  b = Thing { kind: :house, index: 0 }
  for a in all_things(puzzle.size) {
    homes = puzzle.possible_homes(a)
    if homes.all(home => home.index % 2 == 0) { links.push(Link { a, b, has_same_parity: true }) }
    if homes.all(home => home.index % 2 == 1) { links.push(Link { a, b, has_same_parity: false }) }
  }

  links
}

// The things in even houses are one part of a group, and some from outside it.
proof fn one_part_is_even(
  answer: Answer,
  all: [Thing],
  group: Map<Thing, Bool>,
  even_part: Bool,
  kind: Kind,
) {
  require is_even_part(answer, group, even_part)

  claim even_count(answer, all, kind)
    == even_count(answer, all.filter(thing => not group.has(thing)), kind)
      + all.filter(thing => group.get(thing) == even_part).count(thing => thing.kind == kind)

  if not all.is_empty() {
    one_part_is_even(answer, all[..all.size - 1], group, even_part, kind)
  }
}

// There's one of each kind to a house.
proof fn even_houses_are_filled(answer: Answer, size: Size, kind: Kind) {
  require answer.has_size(size)

  spec all = all_things(size)
  claim even_count(answer, all, kind) == even_count(answer, all, :house)

  residents = all.filter(thing => thing.kind == kind and is_even(answer, thing))
  houses = all.filter(thing => thing.kind == :house and is_even(answer, thing))
  prove all.all_distinct(thing => thing)
  prove residents.all_distinct(thing => thing) and houses.all_distinct(thing => thing)
  prove every thing: Thing {
    residents.has(thing) == (thing.index < size and thing.kind == kind and is_even(answer, thing))
  }

  prove every thing: Thing {
    houses.has(thing) == (thing.index < size and thing.kind == :house and is_even(answer, thing))
  }

  // No two residents share a house, and no two houses a resident, so there are as many of each.
  prove residents.all_distinct(resident => answer.housemate(resident, :house))
  prove houses.all_distinct(house => answer.housemate(house, kind))
  pigeonhole(residents, resident => answer.housemate(resident, :house), houses)
  pigeonhole(houses, house => answer.housemate(house, kind), residents)
}
