// Makes the puzzles and the clues that tests play with.
import random
import ./marks { Clue }
import ./model { Answer, all_answers, all_clues }
import ./puzzle { Puzzle }

// Each clue's number is its position, from 0.
pub fn puzzle_of(size: Size, clues: [Clue]) -> Puzzle {
  var puzzle = Puzzle.new(size)
  for number, clue in clues { puzzle.add(number, clue) }
  puzzle
}

// An answer that's drawn at random, and all the clues that are true of it.
pub data Secret { answer: Answer, true_clues: List<Clue> }

pub fn draw_secret(edit rng: random.Rng, size: Size) -> Secret {
  answer = copy rng.choice(all_answers(size)) else panic("every size has an answer")
  Secret { true_clues: all_clues(size).filter(clue => answer.fits(clue)), answer }
}

// Its clues are true of one answer. None gives a tick outright, so plain steps often stop short.
pub fn hard_puzzle(edit rng: random.Rng, size: Size) -> Puzzle {
  clues = draw_secret(edit rng, size).true_clues.filter(clue => clue is not :together(_, _))
  neighbors = clues.filter(clue => clue is :next_to(_, _) | :left_of(_, _))
  var puzzle = Puzzle.new(size)
  for number in 0..rng.below(3 * size) {
    if rng.choice(if rng.below(2) == 0 { clues } else { neighbors }) is some(clue) {
      puzzle.add(number, clue)
    }
  }

  puzzle
}
