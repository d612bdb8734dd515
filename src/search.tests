import random
import ./fixtures { draw_secret }
import ./model { all_answers, all_clues, answers_to }

test "the search counts what brute force does, and leaves the grid as it was" (seed: u64) {
  var rng = random.new(seed), puzzle = Puzzle.new(3)
  clues = all_clues(3)
  for number in 0..rng.below(7) { puzzle.add(number, rng.choice(clues) else panic("no clues")) }

  before = puzzle.grid.marks()
  expected = answers_to(3, puzzle.clues.values()).size
  expect count_answers(edit puzzle, 100) == expected
  expect count_answers(edit puzzle, 2) == min(expected, 2)
  expect puzzle.grid.marks() == before
}

// The clues are true of one answer, and there are enough of them that counting the rest is quick.
test "the search counts what brute force does with four and five houses" (seed: u64) {
  set_time_limit(120s)
  size = each(4, 5)
  var rng = random.new(seed), puzzle = Puzzle.new(size), answers = all_answers(size)
  clues = draw_secret(edit rng, size).true_clues
  while answers.size > 12 {
    clue = rng.choice(clues) else panic("there are clues")
    puzzle.add(puzzle.clues.size, clue)
    answers.retain(answer => answer.fits(clue))
  }

  before = copy puzzle
  expect count_answers(edit puzzle, 100) == answers.size
  expect count_answers(edit puzzle, 2) == min(answers.size, 2)
  expect puzzle.clues == before.clues and puzzle.grid.marks() == before.grid.marks()
}

test "a contradiction among three pets is found without trying every arrangement of the rest" {
  pets = things(:pet, 8)
  var puzzle = Puzzle.new(8)
  for at in 0..3 { puzzle.add(at, :next_to(pets[at], pets[(at + 1) % 3])) }
  expect not puzzle.has_clash()
  expect count_answers(edit puzzle, 1) == 0
}

// Most guesses about the dog leave too little room for them.
test "nine people who are left of the dog are housed without trying every order" {
  dog = Thing { kind: :pet, index: 0 }
  var puzzle = Puzzle.new(12)
  for number, person in things(:person, 9) { puzzle.add(number, :left_of(person, dog)) }
  expect count_answers(edit puzzle, 1) == 1
}

// A crowd of people or pets has to live on one side of a thing that isn't one of them, and that in
// turn on one side of a house. They fit exactly if that leaves a house for each of them, and
// finding out mustn't take as long as trying their orders would.
test "a crowd fits if there's room for it, and the search soon says so" (seed: u64) {
  set_time_limit(120s)
  size = 11
  var rng = random.new(seed), residents = things(:person, size) + things(:pet, size)
  rng.shuffle(edit residents)
  landmark = residents[0]
  kind = residents[1].kind
  crowd = residents[1..].filter(thing => thing.kind == kind)[..9]
  room = crowd.size - each(0, 1)
  houses = things(:house, size)

  var puzzle = Puzzle.new(size)
  is_on_the_left = rng.below(2) == 0
  for number, thing in crowd {
    puzzle.add(
      number,
      if is_on_the_left { :left_of(thing, landmark) } else { :left_of(landmark, thing) },
    )
  }

  limit: Clue = if is_on_the_left {
    :left_of(landmark, houses[room + 1])
  } else {
    :left_of(houses[size - room - 2], landmark)
  }

  puzzle.add(crowd.size, limit)
  expect count_answers(edit puzzle, 1) == if room == crowd.size { 1 } else { 0 }
}
