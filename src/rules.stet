// Every step of reasoning that the command can take, spelled out as "these marks give that one".
// A rule never needs a mark to be absent, so the order of the steps can't change where they end.
import ./marks { Clue, Kind, Mark, Thing, all_things, cross, is_cell, things, tick }
import ./meaning { Answer }
import ./trail { Trail }

pub type Basis =
  | clue(Int)  // The clue with this number says so.
  | taken      // A tick crosses out the rest of its row and column.
  | last_left  // A row or a column that's crossed out but for one cell gets a tick there.
  | linked     // Two things that are with each other share their ticks and crosses.
  // A tick in this cell leads to a clash by these plain steps. The grid has no such rule. The steps
  // are behind a pointer, since `add` slows down if every rule is larger.
  | supposed(Frozen<List<Rule>>)

pub data Rule { basis: Basis, needs: List<Mark>, gives: Mark }

// Whether it gives a new mark from these.
pub fn Rule.is_next_step(self, marks: Set<Mark>) -> Bool {
  not marks.has(@gives) and @needs.all(need => marks.has(need))
}

// If the marks that the rule needs are true of the answer, so is the one that it gives.
pub spec fn Rule.holds_in(self, answer: Answer) -> Bool {
  answer.shows(@gives) or any need in @needs { not answer.shows(need) }
}

// This is as much of the grid's rules as it takes to show that a full grid is an answer.
pub spec fn has_drawn_conclusions(trail: Trail, size: Size) -> Bool {
  every a: Thing {
    every b: Thing {
      if is_cell(size, a, b) {
        ticks_if_last(trail, size, a, b) and shares_ticks(trail, size, a, b)
      }
    }
  }
}

spec fn ticks_if_last(trail: Trail, size: Size, a: Thing, b: Thing) -> Bool {
  trail.has(tick(a, b)) or any rival: Thing {
    rival.kind == b.kind and rival.index < size and rival != b and not trail.has(cross(a, rival))
  }
}

spec fn shares_ticks(trail: Trail, size: Size, a: Thing, b: Thing) -> Bool {
  every c: Thing {
    if is_cell(size, a, c)
        and c.kind != b.kind
        and trail.has(tick(a, b))
        and trail.has(tick(b, c)) {
      trail.has(tick(a, c))
    }
  }
}

// The rules that hold in any puzzle with `size` things of each kind. The simplest come first, so
// that they're the ones that get recorded as reasons.
pub fn of_grid(size: Size) -> List<Rule> {
  claim every answer: Answer {
    if answer.has_size(size) {
      every rule in result { rule.holds_in(answer) }
    }
  }

  claim every rule in result { rule.basis is not :clue(_) | :supposed(_) }

  // No list could hold the rules of a larger puzzle. solution.stet relies on that, to list an
  // answer.
  claim size <= Size.max_items()

  claim every trail: Trail {
    if trail.obeys_all(result) { has_drawn_conclusions(trail, size) }
  }

  pairs = all_pairs(size)
  var rules = List<Rule>()
  for (a, b) in pairs { rules.append(taken(size, a, b)) }
  for at, (a, b) in pairs {
    invariant every trail: Trail {
      if trail.obeys_all(rules) {
        every done in pairs[..at] { ticks_if_last(trail, size, done.0, done.1) }
      }
    }

    rules.push(last_left(size, a, b))
  }

  for at, (a, b) in pairs {
    invariant every trail: Trail {
      if trail.obeys_all(rules) {
        (every done in pairs { ticks_if_last(trail, size, done.0, done.1) })
          and every done in pairs[..at] { shares_ticks(trail, size, done.0, done.1) }
      }
    }

    rules.append(linked(size, a, b))
  }

  rules
}

// Each cell of the grid comes twice, once for its row and once for its column.
fn all_pairs(size: Size) -> List<(Thing, Thing)> {
  claim every pair in result { is_cell(size, pair.0, pair.1) }
  claim size <= Size.max_items()
  claim every a: Thing {
    every b: Thing {
      if is_cell(size, a, b) { result.has((a, b)) }
    }
  }

  everything = all_things(size)
  var pairs = List<(Thing, Thing)>()
  for row, a in everything {
    for b in everything {
      invariant every first in everything[..row] {
        every second in everything { first.kind == second.kind or pairs.has((first, second)) }
      }

      if a.kind != b.kind { pairs.push((a, b)) }
    }
  }

  pairs
}

fn rivals(size: Size, thing: Thing) -> List<Thing> {
  claim every other: Thing {
    result.has(other) == (other.kind == thing.kind and other.index < size and other != thing)
  }

  things(thing.kind, size).filter(rival => rival != thing)
}

fn taken(size: Size, a: Thing, b: Thing) -> List<Rule> {
  claim every answer: Answer {
    if answer.has_size(size) {
      every rule in result { rule.holds_in(answer) }
    }
  }

  rivals(size, b).map(rival => Rule { basis: :taken, needs: [tick(a, b)], gives: cross(a, rival) })
}

fn last_left(size: Size, a: Thing, b: Thing) -> Rule {
  claim every answer: Answer {
    if answer.has_size(size) and a.index < size { result.holds_in(answer) }
  }

  claim every trail: Trail {
    if trail.obeys(result) { ticks_if_last(trail, size, a, b) }
  }

  needs = rivals(size, b).map(rival => cross(a, rival))

  // If a isn't with b, it's with one of b's rivals, so one of the crosses is false.
  prove every answer: Answer {
    if answer.has_size(size) and a.index < size {
      answer.shows(tick(a, b)) or any need in needs { not answer.shows(need) }
    }
  } by {
    housemate = answer.housemate(a, b.kind)
    prove answer.shows(tick(a, housemate)) and not answer.shows(cross(a, housemate))
    prove housemate == b or rivals(size, b).has(housemate)
    prove housemate == b or needs.has(cross(a, housemate))
  }

  Rule { basis: :last_left, needs, gives: tick(a, b) }
}

fn linked(size: Size, a: Thing, b: Thing) -> List<Rule> {
  claim every answer: Answer {
    every rule in result { rule.holds_in(answer) }
  }

  claim every trail: Trail {
    if a.kind != b.kind and trail.obeys_all(result) { shares_ticks(trail, size, a, b) }
  }

  var rules = List<Rule>()
  others = things(third_kind(a.kind, b.kind), size)
  for at, c in others {
    invariant every trail: Trail {
      if trail.obeys_all(rules) and trail.has(tick(a, b)) {
        every done in others[..at] { trail.has(tick(a, done)) or not trail.has(tick(b, done)) }
      }
    }

    rules.push(Rule { basis: :linked, needs: [tick(a, b), tick(b, c)], gives: tick(a, c) })
    rules.push(Rule { basis: :linked, needs: [tick(a, b), cross(b, c)], gives: cross(a, c) })
  }

  rules
}

table third_kind(a: Kind, b: Kind) -> Kind {
  :pet or :house    | :pet or :house    => :person
  :person or :house | :person or :house => :pet
  _                 | _                 => :house
}

// The rules that a clue adds.
pub fn of_clue(size: Size, number: Int, clue: Clue) -> List<Rule> {
  claim every answer: Answer {
    if answer.has_size(size) and answer.fits(clue) {
      every rule in result { rule.holds_in(answer) }
    }
  }

  claim every rule in result { rule.basis == :clue(number) }

  // They're strong enough that a full grid can't break the clue and obey them.
  claim every answer: Answer {
    every trail: Trail {
      if clue.makes_sense(size) and trail.spells_out(size, answer) and trail.obeys_all(result) {
        answer.fits(clue)
      }
    }
  }

  basis = Basis.clue(number)
  match clue {
    :together(a, b) => [Rule { basis, needs: [], gives: tick(a, b) }]
    :apart(a, b) => [Rule { basis, needs: [], gives: cross(a, b) }]
    :either(a, b, c) => of_choice(size, basis, a, b, c)
    :next_to(a, b) => of_neighbors(size, basis, a, b, :beside, :beside)
    :left_of(a, b) => of_neighbors(size, basis, a, b, :to_the_right, :to_the_left)
  }
}

fn of_choice(size: Size, basis: Basis, a: Thing, b: Thing, c: Thing) -> List<Rule> {
  claim every answer: Answer {
    if answer.has_size(size) and answer.fits(:either(a, b, c)) {
      every rule in result { rule.holds_in(answer) }
    }
  }

  claim every trail: Trail {
    if trail.obeys_all(result) and trail.has(cross(a, b)) { trail.has(tick(a, c)) }
  }

  var rules: List<Rule> = [
    Rule { basis, needs: [cross(a, b)], gives: tick(a, c) },
    Rule { basis, needs: [cross(a, c)], gives: tick(a, b) },
  ]

  if b.kind != c.kind { return rules }
  for other in things(b.kind, size) {
    if other != b and other != c {
      rules.push(Rule { basis, needs: [], gives: cross(a, other) })
    }
  }

  rules
}

type Side = beside | to_the_left | to_the_right

// Whether `house` is on this side of the house `from`.
fn Side.includes(self, from: Size, house: Size) -> Bool {
  match self {
    :beside => house == from - 1 or house == from + 1
    :to_the_left => house < from
    :to_the_right => house > from
  }
}

spec fn is_placed(answer: Answer, thing: Thing, neighbor: Thing, side: Side) -> Bool {
  neighbor.index < answer.people.size
    and Size.of(answer.home(thing)) is some(from)
    and Size.of(answer.home(neighbor)) is some(house)
    and side.includes(from, house)
}

// `b` is on `b_side` of `a`, and `a` is on `a_side` of `b`.
fn of_neighbors(
  size: Size,
  basis: Basis,
  a: Thing,
  b: Thing,
  b_side: Side,
  a_side: Side,
) -> List<Rule> {
  claim every answer: Answer {
    if answer.has_size(size)
        and is_placed(answer, a, b, b_side)
        and is_placed(answer, b, a, a_side) {
      every rule in result { rule.holds_in(answer) }
    }
  }

  claim every answer: Answer {
    every trail: Trail {
      if trail.spells_out(size, answer)
          and trail.obeys_all(result)
          and a.index < size
          and b.index < size {
        (a.kind == :house or is_placed(answer, a, b, b_side))
          and (b.kind == :house or is_placed(answer, b, a, a_side))
      }
    }
  }

  var rules = List<Rule>()
  if a.kind != b.kind { rules.push(Rule { basis, needs: [], gives: cross(a, b) }) }
  rules + of_placing(size, basis, a, b, b_side) + of_placing(size, basis, b, a, a_side)
}

// `thing` can't be in a house that leaves no place for `neighbor` on the given side.
fn of_placing(size: Size, basis: Basis, thing: Thing, neighbor: Thing, side: Side) -> List<Rule> {
  claim every answer: Answer {
    if answer.has_size(size) and is_placed(answer, thing, neighbor, side) {
      every rule in result { rule.holds_in(answer) }
    }
  }

  claim every answer: Answer {
    every trail: Trail {
      if trail.spells_out(size, answer)
          and trail.obeys_all(result)
          and thing.index < size
          and neighbor.index < size {
        thing.kind == :house or is_placed(answer, thing, neighbor, side)
      }
    }
  }

  var rules = List<Rule>()
  if thing.kind == :house { return rules }

  houses = things(:house, size)
  for at, house in houses {
    invariant every answer: Answer {
      every trail: Trail {
        if trail.spells_out(size, answer) and trail.obeys_all(rules) and neighbor.index < size {
          every done in houses[..at] {
            is_placed(answer, done, neighbor, side) or trail.has(cross(thing, done))
          }
        }
      }
    }

    if no_room(size, house, neighbor, side) is some(needs) {
      rules.push(Rule { basis, needs, gives: cross(thing, house) })
    }
  }

  prove every answer: Answer {
    if answer.has_size(size) and thing.index < size { houses.has(answer.housemate(thing, :house)) }
  }

  rules
}

// The marks that would show that `neighbor` isn't on this side of `house`, or none if it surely is.
fn no_room(size: Size, house: Thing, neighbor: Thing, side: Side) -> List<Mark>? {
  claim every answer: Answer {
    if answer.has_size(size)
        and house.kind == :house
        and is_placed(answer, house, neighbor, side)
        and result is some(needs) {
      any need in needs { not answer.shows(need) }
    }
  }

  claim every answer: Answer {
    every trail: Trail {
      if trail.spells_out(size, answer)
          and house.kind == :house
          and neighbor.index < size
          and not is_placed(answer, house, neighbor, side) {
        result is some(needs) and every need in needs { trail.has(need) }
      }
    }
  }

  places = things(:house, size).filter(place => side.includes(house.index, place.index))
  if neighbor.kind == :house {
    return if places.has(neighbor) { none } else { [] }
  }

  crosses = places.map(place => cross(neighbor, place))
  prove every answer: Answer {
    if answer.has_size(size) and house.kind == :house and is_placed(answer, house, neighbor, side) {
      any need in crosses { not answer.shows(need) }
    }
  } by {
    home = answer.housemate(neighbor, :house)
    prove places.has(home)
    prove crosses.has(cross(neighbor, home))
  }

  crosses
}
