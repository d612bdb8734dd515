// What clues and marks mean, by brute force: list every answer, and see which of them fit. This
// uses none of the program's reasoning.
import ./marks { Clue, Kind, Mark, Thing }

// The house of each person, and of each pet.
pub data Answer { people: List<Int>, pets: List<Int> }

fn orders(size: Size) -> List<List<Int>> {
  if size == 0 { return [[]] }
  var found = List<List<Int>>()
  for shorter in orders(size - 1) {
    for at in 0..size {
      var order = copy shorter
      order.insert(at, size - 1)
      found.push(order)
    }
  }

  found
}

pub fn all_answers(size: Size) -> List<Answer> {
  homes = orders(size)
  homes.flat_map(people => homes.map(pets => Answer { people, pets }))
}

pub fn answers_to(size: Size, clues: [Clue]) -> List<Answer> {
  all_answers(size).filter(answer => clues.all(clue => answer.fits(clue)))
}

// None of these answers fits all of the blamed clues, but if any clue is left out, one fits the
// rest.
pub fn check_blame(answers: [Answer], culprits: [Clue]) {
  expect not any_fits(answers, culprits)
  for at in 0..culprits.size {
    expect any_fits(answers, culprits[..at] + culprits[at + 1..])
  }
}

fn any_fits(answers: [Answer], clues: [Clue]) -> Bool {
  answers.any(answer => clues.all(clue => answer.fits(clue)))
}

fn Answer.house(self, thing: Thing) -> Int {
  match thing.kind {
    :person => @people[thing.index]
    :pet => @pets[thing.index]
    :house => thing.index
  }
}

pub fn Answer.fits(self, clue: Clue) -> Bool {
  match clue {
    :together(a, b) => @house(a) == @house(b)
    :apart(a, b) => @house(a) != @house(b)
    :either(a, b, c) => @house(a) == @house(b) or @house(a) == @house(c)
    :next_to(a, b) => (@house(a) - @house(b)).abs() == 1
    :left_of(a, b) => @house(a) < @house(b)
  }
}

pub fn Answer.shows(self, mark: Mark) -> Bool {
  (@house(mark.first) == @house(mark.second)) == mark.is_tick
}

// Every clue that the checker accepts.
pub fn all_clues(size: Size) -> List<Clue> {
  everything = Kind.all.flat_map(kind => List.filled_by(size, index => Thing { kind, index }))
  var clues = List<Clue>()
  for a in everything {
    for b in everything {
      if a != b and (a.kind != :house or b.kind != :house) {
        clues.extend([:next_to(a, b), :left_of(a, b)])
      }

      if a.kind == b.kind { continue }
      clues.extend([:together(a, b), :apart(a, b)])
      for c in everything {
        if c != b and c.kind != a.kind { clues.push(:either(a, b, c)) }
      }
    }
  }

  clues
}
