import random
import ./marks { Clue }
import ./model { all_clues, answers_to }
import ./samples { ann, ben, blue, cat, cy, dog, green, owl, red }

fn puzzle_of(size: Size, clues: [Clue]) -> Puzzle {
  var puzzle = Puzzle.new(size)
  for number, clue in clues { puzzle.add(number, clue) }
  puzzle
}

fn blamed(clues: [Clue]) -> List<Int> { behind_clash(puzzle_of(3, clues)) }

test "a clue that has no part in the clash isn't blamed" {
  expect blamed([:together(ann, dog), :apart(cy, blue), :together(dog, red), :together(ben, red)])
    == [0, 2, 3]
}

test "nor is a clue that was only a detour" {
  expect blamed([:apart(ann, cat), :either(ann, dog, owl), :apart(ann, owl), :apart(ann, dog)])
    == [0, 2, 3]
  expect blamed([:apart(ann, green), :together(ann, blue), :left_of(ann, ben)]) == [1, 2]
}

test "one clue can be impossible by itself" {
  expect blamed([:together(ben, cat), :left_of(ann, red)]) == [1]
}

test "the blamed clues have no answer, and the clash needs each of them" (seed: u64) {
  var rng = random.new(seed), clues = List<Clue>()
  size = 2 + rng.below(3)
  choices = all_clues(size)
  while not puzzle_of(size, clues).has_clash() {
    clues.push(rng.choice(choices) else panic("there are clues"))
  }

  culprits = behind_clash(puzzle_of(size, clues)).map(number => clues[number])
  expect answers_to(size, culprits).is_empty()
  for at in 0..culprits.size {
    expect not puzzle_of(size, culprits[..at] + culprits[at + 1..]).has_clash()
  }
}

// Clues about neighbors are the likeliest to contradict each other without a clash.
test "clues are blamed exactly when there's no answer" (seed: u64) {
  var rng = random.new(seed)
  choices = all_clues(3).filter(clue => clue is :next_to(_, _) | :either(_, _, _))
  clues = List.filled_by(rng.below(8), _ => rng.choice(choices) else panic("there are clues"))
  match find(puzzle_of(3, clues)) {
    none => expect not answers_to(3, clues).is_empty()
    some(numbers) => expect answers_to(3, numbers.map(number => clues[number])).is_empty()
  }
}
