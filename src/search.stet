// Counts a puzzle's answers by trial and error. The rules take one step at a time, so they can miss
// a contradiction, such as three people who are all next to each other.
//
// Three shortcuts spot dead ends that guessing would only find by trying every order:
// - crowding.stet: some people or pets have too few choices between them.
// - parity.stet: neighbors can't be shared out between the odd houses and the even ones.
// - neighbors.stet: pairs of neighbors don't fit the gaps in the street.
// They only affect speed. Each is proved to give up only where there's no answer, and guessing
// finds any dead end that they miss.
import ./crowding { is_overcrowded }
import ./marks { Clue, Kind, Thing, all_things, cross, things }
import ./meaning { Answer }
import ./neighbors
import ./parity { is_lopsided }
import ./puzzle { Puzzle, a_clash_has_no_answer, full_grid_has_an_answer, marks_are_true }
import ./solution { has_no_choice, has_no_choices }

// A row or a column of the grid, which asks which of that kind the thing is with.
data Question { thing: Thing, kind: Kind }

// Stops counting at `enough`. The puzzle ends with the clues that it began with.
pub fn count_answers(edit puzzle: Puzzle, enough: Int) -> Int {
  claim puzzle.size == old puzzle.size and puzzle.clues == old puzzle.clues
  claim result >= 0
  claim if enough > 0 { (result > 0) == (old puzzle).has_answer() }

  if is_dead_end(puzzle) { return 0 }

  // A question gains weight for each clue about it, and for each dead end that it leads to.
  // Otherwise a contradiction among a few pets would be found again for every arrangement of the
  // people.
  var weights = Map<Question, Int>()
  for question in puzzle.clues.values().flat_map(clue => questions_of(clue)) {
    weights.increment(question)
  }

  count_by_guessing(edit puzzle, enough, edit weights)
}

// Whether it's plain, without guessing, that there's no answer.
fn is_dead_end(puzzle: Puzzle) -> Bool {
  claim if result { not puzzle.has_answer() } else { not puzzle.has_clash() }

  proof a_clash_has_no_answer(puzzle)
  puzzle.has_clash() or is_overcrowded(puzzle) or is_lopsided(puzzle) or neighbors.lack_room(puzzle)
}

// Each guess is added as a clue, under a number below those in use, and is then withdrawn.
fn count_by_guessing(edit puzzle: Puzzle, enough: Int, edit weights: Map<Question, Int>) -> Int {
  proved require not puzzle.has_clash()
  claim puzzle.size == old puzzle.size and puzzle.clues == old puzzle.clues
  claim result >= 0
  claim every answer: Answer {
    if enough > 0 and answer.solves(old puzzle.size, old puzzle.clues) { result > 0 }
  }

  claim if result > 0 { (old puzzle).has_answer() }

  question = hardest_question(puzzle, weights) else {
    proof full_grid_has_an_answer(puzzle)
    return 1
  }

  number = (puzzle.clues.keys().min() else 0) - 1
  var found = 0
  guesses = choices(puzzle, question)
  prove every answer: Answer {
    if answer.solves(puzzle.size, puzzle.clues) {
      any guess in guesses { answer.fits(:together(question.thing, guess)) }
    }
  } by {
    marks_are_true(puzzle, answer)
    housemate = answer.housemate(question.thing, question.kind)
    prove not answer.shows(cross(question.thing, housemate))
    prove guesses.has(housemate)
  }

  for at, guess in guesses {
    invariant puzzle.size == old puzzle.size and puzzle.clues == old puzzle.clues
    invariant found == 0 or (found > 0 and (old puzzle).has_answer())
    invariant every answer: Answer {
      if enough > 0 and found == 0 and answer.solves(old puzzle.size, old puzzle.clues) {
        every tried in guesses[..at] { not answer.fits(:together(question.thing, tried)) }
      }
    }

    if found == enough { break }
    puzzle.add(number, :together(question.thing, guess))
    prove every other, clue in puzzle.clues {
      clue == :together(question.thing, guess) or (old puzzle.clues).get(other) == clue
    }

    prove every answer: Answer {
      if answer.solves(old puzzle.size, old puzzle.clues)
          and answer.fits(:together(question.thing, guess)) {
        answer.solves(puzzle.size, puzzle.clues) and not puzzle.has_clash()
      }
    } by {
      marks_are_true(puzzle, answer)
    }

    if is_dead_end(puzzle) {
      weights.increment(question)
    } else {
      found += count_by_guessing(edit puzzle, enough - found, edit weights)
    }

    puzzle.withdraw(number)
  }

  found
}

fn choices(puzzle: Puzzle, question: Question) -> List<Thing> {
  claim every other: Thing {
    result.has(other)
      == (other.kind == question.kind
        and other.index < puzzle.size
        and not puzzle.grid.has(cross(question.thing, other)))
  }

  things(question.kind, puzzle.size)
    .filter(other => not puzzle.grid.has(cross(question.thing, other)))
}

fn all_questions(size: Size) -> List<Question> {
  claim every question: Question {
    result.has(question) == (question.thing.index < size and question.thing.kind != question.kind)
  }

  everything = all_things(size)
  questions = everything.flat_map(thing => Kind.all.map(kind => Question { thing, kind }))
  prove every question: Question { questions.has(question) == everything.has(question.thing) }

  questions.filter(question => question.kind != question.thing.kind)
}

// The open question that has the most weight for each of its choices.
fn hardest_question(puzzle: Puzzle, weights: Map<Question, Int>) -> Question? {
  claim if result is some(question) { question.thing.index < puzzle.size }
  claim if result is none { has_no_choices(puzzle.grid.trail, puzzle.size) }

  var open = List<(Question, F64)>()
  questions = all_questions(puzzle.size)
  for at, question in questions {
    invariant every entry in open { entry.0.thing.index < puzzle.size }
    invariant if open.is_empty() {
      every done in questions[..at] {
        has_no_choice(puzzle.grid.trail, puzzle.size, done.thing, done.kind)
      }
    }

    choice_count = choices(puzzle, question).size
    weight = weights.get(question) else 0
    if choice_count > 1 { open.push((question, F64(weight) / F64(choice_count))) }
  }

  prove every thing: Thing {
    every kind: Kind {
      thing.index >= puzzle.size or thing.kind == kind or questions.has(Question { thing, kind })
    }
  }

  open.max_by(((_, hardness)) => hardness).map(((question, _)) => question)
}

fn questions_of(clue: Clue) -> List<Question> {
  match clue {
    :together(a, b) | :apart(a, b) => [Question { thing: a, kind: b.kind }]
    :either(a, b, c) => [Question { thing: a, kind: b.kind }, Question { thing: a, kind: c.kind }]
    :next_to(a, b) | :left_of(a, b) => [
      Question { thing: a, kind: :house },
      Question { thing: b, kind: :house },
    ]
  }
}
