// Spots a crowd that has too few choices, such as three people who have only two pets between them.
// The rules can't see that, and guessing only finds it by trying every order of the crowd.
import ./marks { Kind, Thing, cross, things }
import ./meaning { Answer }
import ./puzzle { Puzzle, marks_are_true }

pub fn is_overcrowded(puzzle: Puzzle) -> Bool {
  claim if result { not puzzle.has_answer() }

  for (kind, partner_kind) in [(Kind.person, Kind.pet), (:person, :house), (:pet, :house)] {
    partners = things(partner_kind, puzzle.size)
    crowd = find_crowd(Map.of(things(kind, puzzle.size), thing => {
      (thing, partners.filter(partner => not puzzle.grid.has(cross(thing, partner))))
    }))

    if crowd.is_empty() { continue }
    if not has_too_few_choices(puzzle, crowd, kind, partner_kind) { panic("a crowd doesn't fit") }
    return true
  }

  false
}

fn has_too_few_choices(puzzle: Puzzle, crowd: Set<Thing>, kind: Kind, partner_kind: Kind) -> Bool {
  claim if result { not puzzle.has_answer() }

  members = things(kind, puzzle.size).filter(thing => crowd.has(thing))
  choices = things(partner_kind, puzzle.size)
    .filter(partner => members.any(member => not puzzle.grid.has(cross(member, partner))))

  // In an answer, each member has a different partner, which is one of the choices.
  prove every answer: Answer {
    if answer.solves(puzzle.size, puzzle.clues) { members.size <= choices.size }
  } by {
    marks_are_true(puzzle, answer)
    pigeonhole(members, member => answer.housemate(member, partner_kind), choices)
  }

  choices.size < members.size
}

// Tries to give each member a partner of its own, from its choices. The crowd is all those that are
// left out, and those that were asked to make way for them. It's empty if everyone fits.
pub fn find_crowd<T: Key + Copy + Owned>(choices: Map<T, List<T>>) -> Set<T> {
  var holders = Map<T, T>(), crowd = Set<T>()
  for member, _ in choices {
    var asked = Set<T>()
    if not find_partner(choices, member, edit holders, edit asked) { crowd.add_all(asked) }
  }

  crowd
}

// Takes a partner that's free, or whose holder can find another. `holders` is keyed by partner.
fn find_partner<T: Key + Copy + Owned>(
  choices: Map<T, List<T>>,
  member: T,
  edit holders: Map<T, T>,
  edit asked: Set<T>,
) -> Bool {
  if not asked.add(member) { return false }
  for partner in choices[member] {
    if holders.get(partner) is some(holder) {
      if not find_partner(choices, holder, edit holders, edit asked) { continue }
    }

    holders[partner] = member
    return true
  }

  false
}
