import random
import ./fixtures { puzzle_of }
import ./marks { Clue }
import ./model { all_answers, all_clues, answers_to, check_blame }
import ./samples { ann, ben, blue, cat, cy, dog, green, owl, red }

fn blamed(clues: [Clue]) -> List<Int>? { find(puzzle_of(3, clues)) }

test "a clue that has no part in the clash isn't blamed" {
  expect blamed([:together(ann, dog), :apart(cy, blue), :together(dog, red), :together(ben, red)])
    == [0, 2, 3]
}

test "a clue that was only a detour isn't blamed" {
  expect blamed([:apart(ann, cat), :either(ann, dog, owl), :apart(ann, owl), :apart(ann, dog)])
    == [0, 2, 3]
  expect blamed([:apart(ann, green), :together(ann, blue), :left_of(ann, ben)]) == [1, 2]
}

test "a clue that only brings another contradiction to light isn't blamed" {
  two_pets: List<Clue> = [ann, ben, cy].map(person => Clue.either(person, dog, cat))
  expect find(puzzle_of(5, [Clue.apart(ann, dog)] + two_pets)) == [1, 2, 3]
}

test "one clue can be impossible by itself" {
  expect blamed([:together(ben, cat), :left_of(ann, red)]) == [1]
}

test "the clues that are blamed for a clash have no answer, and none is spare" (seed: u64) {
  var rng = random.new(seed), clues = List<Clue>()
  size = 2 + rng.below(3)
  choices = all_clues(size)
  while not puzzle_of(size, clues).has_clash() {
    clues.push(rng.choice(choices) else panic("there are clues"))
  }

  numbers = find(puzzle_of(size, clues)) else panic("the clash was missed")
  check_blame(all_answers(size), numbers.map(number => clues[number]))
}

// Clues about neighbors are the likeliest to contradict each other without a clash.
test "clues are blamed exactly when there's no answer" (seed: u64) {
  var rng = random.new(seed)
  size = 2 + rng.below(3)
  choices = all_clues(size).filter(clue => clue is :next_to(_, _) | :either(_, _, _))
  count = rng.below(3 * size)
  clues = List.filled_by(count, _ => rng.choice(choices) else panic("there are clues"))
  match find(puzzle_of(size, clues)) {
    none => expect not answers_to(size, clues).is_empty()
    some(numbers) => expect answers_to(size, numbers.map(number => clues[number])).is_empty()
  }
}

// Clues that have no answer and no clash, and that would have an answer without the last one.
// Random clues are seldom like that, so this passes over any that clashes, and starts again if it's
// stuck.
fn hidden_contradiction(edit rng: random.Rng, size: Size) -> List<Clue> {
  choices = all_clues(size).filter(clue => clue is not :together(_, _))
  loop {
    var puzzle = Puzzle.new(size), answers = all_answers(size)
    for number in 0..5 * size {
      clue = rng.choice(choices) else panic("there are clues")
      puzzle.add(number, clue)
      if puzzle.has_clash() {
        puzzle.withdraw(number)
        continue
      }

      answers.retain(answer => answer.fits(clue))
      if answers.is_empty() { return puzzle.clues.values() }
    }
  }
}

fn check_hidden_contradiction(seed: u64, size: Size) {
  var rng = random.new(seed)
  clues = hidden_contradiction(edit rng, size)
  expect find(puzzle_of(size, clues[..clues.size - 1])) is none

  numbers = find(puzzle_of(size, clues)) else panic("the contradiction was missed")
  expect numbers.is_sorted()
  check_blame(all_answers(size), numbers.map(number => clues[number]))
}

test "a hidden contradiction is found, and needs each clue that's blamed" (seed: u64) {
  set_time_limit(120s)
  check_hidden_contradiction(seed, each(3, 4))
}

test "a hidden contradiction among five houses is found, with no spare clue" (seed: u64) {
  set_time_limit(120s)
  check_hidden_contradiction(seed, 5)
}
