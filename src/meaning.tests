import ./model { all_answers, all_clues }

// The claims would be empty if no answer could meet these definitions.
test "the claims mean what the brute-force model does" {
  plain = all_answers(3)[each(0..36)]
  answer = Answer { people: plain.people, pets: plain.pets }
  clues = all_clues(3)
  claim answer.has_size(3)
  claim every clue in clues { answer.fits(clue) == plain.fits(clue) }
}
