// The words that the whole program shares: the things in a puzzle, and clues about them.

pub type Kind = person | pet | house

// A person, a pet or a house, by its position among its kind. Houses count from the left.
pub data Thing { kind: Kind, index: Size }

// Two things are "with" each other if they share a house. A house is with whatever lives in it.
pub type Clue =
  | together(Thing, Thing)
  | apart(Thing, Thing)
  | either(Thing, Thing, Thing)  // The first is with at least one of the other two.
  | next_to(Thing, Thing)
  | left_of(Thing, Thing)  // The first is anywhere to the left of the second.
