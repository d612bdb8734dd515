// Spots more pairs of neighbors than the street has room for, such as four pairs of people in
// gaps of three and five houses. Guessing only finds that by trying every order of the pairs.
import ./marks { Kind, Thing }
import ./matching { find_crowd }
import ./meaning { Answer }
import ./puzzle { Puzzle }

// A house has one spot for a person, and one for a pet.
data Spot { kind: Kind, house: Int }

// Two spots that a pair of neighbors could take. One is in an even house, and one in an odd house.
data Lodging { even: Spot, odd: Spot }

fn lodging(a: Spot, b: Spot) -> Lodging {
  if a.house % 2 == 0 { Lodging { even: a, odd: b } } else { Lodging { even: b, odd: a } }
}

pub fn lack_room(puzzle: Puzzle) -> Bool {
  claim if result { not puzzle.has_answer() }

  pairs = separate_pairs(puzzle)
  lodgings = pairs.flat_map(((a, b)) => lodgings_of(puzzle, a, b))
  var choices = Map<Spot, List<Spot>>()
  for Lodging { even, odd } in lodgings { choices.get_or_insert(even, []).push_unique(odd) }

  // Wherever a pair lives, it takes one of these spots, so there have to be enough to go round.
  crowd = find_crowd(choices)
  spots = Set.of(lodgings.map(taken => scarce_spot(crowd, taken)))
  prove every answer: Answer {
    if answer.solves(puzzle.size, puzzle.clues) { pairs.size <= spots.size }
  } by {
    prove every pair in pairs { lodgings.has(lodging_in(answer, pair.0, pair.1)) }
    prove every pair in pairs {
      spots.has(scarce_spot(crowd, lodging_in(answer, pair.0, pair.1)))
    }

    pigeonhole(pairs, pair => scarce_spot(crowd, lodging_in(answer, pair.0, pair.1)), spots.keys())
  }

  spots.size < pairs.size
}

// Picks the one of a lodging's two spots that's counted. Either would be sound, but the fewer
// different spots are picked, the more shortages are seen. The crowd's even spots outnumber the odd
// ones beside them, so there it's the odd spots that run out. Each other even spot can have an odd
// one to itself, so there it's the even ones. That picks as few as there can be (König's theorem).
fn scarce_spot(crowd: Set<Spot>, taken: Lodging) -> Spot {
  if crowd.has(taken.even) { taken.odd } else { taken.even }
}

spec fn lodging_in(answer: Answer, a: Thing, b: Thing) -> Lodging {
  lodging(
    Spot { kind: a.kind, house: answer.home(a) },
    Spot { kind: b.kind, house: answer.home(b) },
  )
}

// Some of the people and pets that clues put next to each other, with nobody in two pairs.
fn separate_pairs(puzzle: Puzzle) -> List<(Thing, Thing)> {
  claim every pair in result {
    pair.0.kind != :house
      and pair.1.kind != :house
      and any _, clue in puzzle.clues { clue == :next_to(pair.0, pair.1) }
  }

  claim every at, pair in result {
    every earlier in result[..at] { are_separate(earlier, pair) }
  }

  var pairs = List<(Thing, Thing)>()
  for _, clue in puzzle.clues {
    :next_to(a, b) = clue else continue
    if a.kind == :house or b.kind == :house { continue }
    if pairs.all(earlier => are_separate(earlier, (a, b))) { pairs.push((a, b)) }
  }

  pairs
}

fn are_separate(one: (Thing, Thing), other: (Thing, Thing)) -> Bool {
  one.0 != other.0 and one.0 != other.1 and one.1 != other.0 and one.1 != other.1
}

fn lodgings_of(puzzle: Puzzle, a: Thing, b: Thing) -> List<Lodging> {
  claim every answer: Answer {
    if answer.solves(puzzle.size, puzzle.clues)
        and answer.fits(:next_to(a, b))
        and a.kind != :house
        and b.kind != :house {
      result.has(lodging_in(answer, a, b))
    }
  }

  homes = puzzle.possible_homes(b)
  puzzle.possible_homes(a)
    .flat_map(home => lodgings_beside(Spot { kind: a.kind, house: home.index }, b.kind, homes))
}

fn lodgings_beside(spot: Spot, kind: Kind, homes: [Thing]) -> List<Lodging> {
  claim every home in homes {
    if (home.index - spot.house).abs() == 1 {
      result.has(lodging(spot, Spot { kind, house: home.index }))
    }
  }

  homes
    .filter(home => (home.index - spot.house).abs() == 1)
    .map(home => lodging(spot, Spot { kind, house: home.index }))
}
