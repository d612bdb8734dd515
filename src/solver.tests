// A slow solver, written from the words of NOTES.md. It shares only the plain rules with the
// program, and tries every one of them in every round.
import ./marks { Kind, Mark, Thing }
import ./puzzle { Puzzle }
import ./rules { Rule }

// A tick for each cell, in the order that `+` lists them.
pub fn cells(size: Size) -> List<Mark> {
  var ticks = List<Mark>()
  for (kind, others) in [(Kind.person, Kind.all[1..]), (Kind.pet, Kind.all[2..])] {
    for index in 0..size {
      for other in others {
        ticks += List.filled_by(size, at => Mark {
          first: Thing { kind, index },
          second: Thing { kind: other, index: at },
          is_tick: true,
        })
      }
    }
  }

  ticks
}

// Every mark, in the order that `+` lists them.
pub fn marks_in_order(size: Size) -> List<Mark> {
  cells(size) + cells(size).map(tick => tick.opposite())
}

pub fn round_after(rules: [Rule], marks: Set<Mark>) -> Set<Mark> {
  var round = Set<Mark>()
  for rule in rules {
    if rule.needs.all(need => marks.has(need)) and not marks.has(rule.gives) {
      round.add(rule.gives)
    }
  }

  round
}

pub data Clash { tick: Mark, rounds: List<Set<Mark>>, cell: Mark }

// The first clash that a tick in an empty cell leads to.
pub fn clash_after(puzzle: Puzzle, known: Set<Mark>, tick: Mark) -> Clash? {
  if known.has(tick) or known.has(tick.opposite()) { return none }
  var marks = known.union(Set.of([tick])), rounds = List<Set<Mark>>()
  in_order = cells(puzzle.size)
  loop {
    round = round_after(puzzle.grid.rules, marks)
    if round.is_empty() { return none }
    marks.add_all(round)
    rounds.push(round)
    cell = in_order.first_where(it => marks.has(it) and marks.has(it.opposite()))
    if cell is some(found) { return Clash { tick, rounds, cell: found } }
  }
}

pub fn quickest_clash(puzzle: Puzzle, known: Set<Mark>) -> Clash? {
  var best: Clash? = none
  for tick in cells(puzzle.size) {
    clash = clash_after(puzzle, known, tick) else continue
    if best is some(first) and first.rounds.size <= clash.rounds.size { continue }
    best = clash
  }

  best
}

// The clues need an answer.
pub fn within_reach(puzzle: Puzzle) -> Set<Mark> { reached_by(puzzle, cells(puzzle.size)) }

// Supposes only these ticks.
pub fn reached_by(puzzle: Puzzle, ticks: [Mark]) -> Set<Mark> {
  var marks = Set<Mark>()
  loop {
    var found = round_after(puzzle.grid.rules, marks)
    if found.is_empty() {
      refuted = ticks.filter(tick => clash_after(puzzle, marks, tick) is not none)
      found = Set.of(refuted.map(tick => tick.opposite()))
    }

    if found.is_empty() { return marks }
    marks.add_all(found)
  }
}

// Holds a supposition's steps, as what each gives and needs, to the clash that they should reach.
pub fn Clash.check(self, size: Size, known: Set<Mark>, steps: [(Mark, Set<Mark>)]) {
  given = steps.map(step => step.0)
  last = given.last() else panic("a clash takes a step")
  expect last == @cell or last == @cell.opposite()

  in_order = @rounds.flat_map(round => marks_in_order(size).filter(mark => round.has(mark)))
  expect given == in_order.filter(mark => given.has(mark))

  var before = known.union(Set.of([@tick])), used = Set.of([last, last.opposite()])
  for round in @rounds {
    for (gives, needs) in steps {
      if round.has(gives) { expect before.has_all(needs) }
      used.add_all(needs)
    }

    before.extend(given.filter(mark => round.has(mark)))
  }

  expect before.has(last.opposite()) and used.has_all(Set.of(given))
}
