// The words that the whole program shares: a puzzle's things, and clues and marks about them.

pub type Kind = person | pet | house

// A person, a pet or a house, by its position among its kind. Houses count from the left.
pub data Thing { kind: Kind, index: Size }

pub fn things(kind: Kind, size: Size) -> List<Thing> {
  claim result.size == size
  claim every thing: Thing {
    result.has(thing) == (thing.kind == kind and thing.index < size)
  }

  List.filled_by(size, index => Thing { kind, index })
}

// The people, then the pets, and then the houses.
pub fn all_things(size: Size) -> List<Thing> {
  claim every thing: Thing { result.has(thing) == (thing.index < size) }

  things(:person, size) + things(:pet, size) + things(:house, size)
}

// Two things are "with" each other if they share a house. A house is with whatever lives in it.
pub type Clue =
  | together(Thing, Thing)
  | apart(Thing, Thing)
  | either(Thing, Thing, Thing)  // The first is with at least one of the other two.
  | next_to(Thing, Thing)
  | left_of(Thing, Thing)  // The first is anywhere to the left of the second.

// Whether it's about things that exist, and could be true or false. The checker gives no others.
pub fn Clue.makes_sense(self, size: Size) -> Bool {
  match self {
    :together(a, b) | :apart(a, b) => is_cell(size, a, b)
    :either(a, b, c) => is_cell(size, a, b) and is_cell(size, a, c)
    :next_to(a, b) | :left_of(a, b) =>
      a.index < size and b.index < size and (a.kind != :house or b.kind != :house)
  }
}

// Whether the grid has a cell for these two.
pub fn is_cell(size: Size, a: Thing, b: Thing) -> Bool {
  a.kind != b.kind and a.index < size and b.index < size
}

// A tick says that two things are with each other, and a cross rules that out. Make one with `tick`
// or `cross`, which put a person before a pet and a pet before a house, so that each cell of the
// grid has only one spelling.
pub data Mark { first: Thing, second: Thing, is_tick: Bool }

pub fn tick(a: Thing, b: Thing) -> Mark {
  if Int(a.kind) < Int(b.kind) {
    Mark { first: a, second: b, is_tick: true }
  } else {
    Mark { first: b, second: a, is_tick: true }
  }
}

pub fn cross(a: Thing, b: Thing) -> Mark { tick(a, b).opposite() }

pub fn Mark.opposite(self) -> Mark { Mark { ..self, is_tick: not @is_tick } }

// Cells go row by row: each person's pets and then their houses, and after those each pet's houses.
pub fn Mark.cell_order(self) -> (Int, Int, Int, Int) {
  (Int(@first.kind), @first.index, Int(@second.kind), @second.index)
}

// Marks are listed with the ticks before the crosses.
pub fn Mark.list_order(self) -> (Bool, (Int, Int, Int, Int)) { (not @is_tick, @cell_order()) }

pub spec fn Mark.is_a_tick_in(self, size: Size) -> Bool {
  @is_tick and Int(@first.kind) < Int(@second.kind) and is_cell(size, @first, @second)
}

// A tick for each cell, in order.
pub fn all_ticks(size: Size) -> List<Mark> {
  claim every mark: Mark { result.has(mark) == mark.is_a_tick_in(size) }

  everything = all_things(size)
  pairs =
    everything.flat_map(first => everything.map(second => Mark { first, second, is_tick: true }))
  prove every mark: Mark {
    pairs.has(mark) == (mark.is_tick and everything.has(mark.first) and everything.has(mark.second))
  }

  pairs.filter(mark => Int(mark.first.kind) < Int(mark.second.kind))
}

// The marks of every puzzle, however large.
pub spec fn every_mark() -> [Mark] {
  opaque

  claim every mark: Mark { result.has(mark) }

  // A thing's index is a Size, so these are all that there can be.
  indexes = range_list(0, Size.largest() + 1)
  everything =
    Kind.all.flat_map(kind => indexes.map(index => Thing { kind, index: Size.of(index) else 0 }))
  prove every thing: Thing { everything.has(thing) } by {
    prove indexes[thing.index] == thing.index
  }

  ticks =
    everything.flat_map(first => everything.map(second => Mark { first, second, is_tick: true }))
  prove every mark: Mark {
    if mark.is_tick { ticks.has(mark) }
  } by {
    prove everything.has(mark.first) and everything.has(mark.second)
  }

  prove every mark: Mark { ticks.has(mark) or ticks.has(mark.opposite()) }
  ticks + ticks.map(tick => tick.opposite())
}
