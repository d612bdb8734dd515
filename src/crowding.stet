// Spots a crowd that has too few choices, such as three people who have only two pets between them.
// The rules can't see that, and guessing only finds it by trying every order of the crowd.
import ./marks { Kind, Thing, cross, things }
import ./matching { find_crowd }
import ./meaning { Answer }
import ./puzzle { Puzzle, marks_are_true }

pub fn is_overcrowded(puzzle: Puzzle) -> Bool {
  claim if result { not puzzle.has_answer() }

  for (kind, partner_kind) in [(Kind.person, Kind.pet), (:person, :house), (:pet, :house)] {
    partners = things(partner_kind, puzzle.size)
    crowd = find_crowd(Map.of(things(kind, puzzle.size), thing => {
      (thing, partners.filter(partner => not puzzle.grid.has(cross(thing, partner))))
    }))

    if crowd.is_empty() { continue }
    if not has_too_few_choices(puzzle, crowd, kind, partner_kind) { panic("a crowd doesn't fit") }
    return true
  }

  false
}

fn has_too_few_choices(puzzle: Puzzle, crowd: Set<Thing>, kind: Kind, partner_kind: Kind) -> Bool {
  claim if result { not puzzle.has_answer() }

  members = things(kind, puzzle.size).filter(thing => crowd.has(thing))
  choices = things(partner_kind, puzzle.size)
    .filter(partner => members.any(member => not puzzle.grid.has(cross(member, partner))))

  // In an answer, each member has a different partner, which is one of the choices.
  prove every answer: Answer {
    if answer.solves(puzzle.size, puzzle.clues) { members.size <= choices.size }
  } by {
    marks_are_true(puzzle, answer)
    pigeonhole(members, member => answer.housemate(member, partner_kind), choices)
  }

  choices.size < members.size
}
