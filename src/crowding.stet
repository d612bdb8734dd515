// Spots a crowd that has too few choices, such as three people who have only two pets between them.
// The rules can't see that, and guessing only finds it by trying every order of the crowd.
import ./marks { Kind, Thing, cross, things }
import ./meaning { Answer }
import ./puzzle { Puzzle, marks_are_true }

pub fn is_overcrowded(puzzle: Puzzle) -> Bool {
  claim if result { not puzzle.has_answer() }

  for (kind, partner_kind) in [(Kind.person, Kind.pet), (:person, :house), (:pet, :house)] {
    crowd = find_crowd(puzzle, kind, partner_kind) else continue
    if not has_too_few_choices(puzzle, crowd, kind, partner_kind) { panic("a crowd doesn't fit") }
    return true
  }

  false
}

fn has_too_few_choices(puzzle: Puzzle, crowd: Set<Thing>, kind: Kind, partner_kind: Kind) -> Bool {
  claim if result { not puzzle.has_answer() }

  members = things(kind, puzzle.size).filter(thing => crowd.has(thing))
  choices = things(partner_kind, puzzle.size)
    .filter(partner => members.any(member => not puzzle.grid.has(cross(member, partner))))

  // In an answer, each member has a different partner, which is one of the choices.
  prove every answer: Answer {
    if answer.solves(puzzle.size, puzzle.clues) { members.size <= choices.size }
  } by {
    marks_are_true(puzzle, answer)
    pigeonhole(members, member => answer.housemate(member, partner_kind), choices)
  }

  choices.size < members.size
}

// Tries to give each thing of `kind` a partner of its own. If one is left out, the crowd is that
// thing and all those that were asked to make way for it.
fn find_crowd(puzzle: Puzzle, kind: Kind, partner_kind: Kind) -> Set<Thing>? {
  var holders = Map<Thing, Thing>()
  for thing in things(kind, puzzle.size) {
    var asked = Set<Thing>()
    if not find_partner(puzzle, thing, partner_kind, edit holders, edit asked) { return asked }
  }

  none
}

// Takes a partner that's free, or whose holder can find another. `holders` is keyed by partner.
fn find_partner(
  puzzle: Puzzle,
  thing: Thing,
  kind: Kind,
  edit holders: Map<Thing, Thing>,
  edit asked: Set<Thing>,
) -> Bool {
  if not asked.add(thing) { return false }
  for partner in things(kind, puzzle.size) {
    if puzzle.grid.has(cross(thing, partner)) { continue }
    if holders.get(partner) is some(holder) {
      if not find_partner(puzzle, holder, kind, edit holders, edit asked) { continue }
    }

    holders[partner] = thing
    return true
  }

  false
}
