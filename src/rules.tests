import ./model { all_answers, all_clues }

fn holds(rule: Rule, answer: model.Answer) -> Bool {
  answer.shows(rule.gives) or rule.needs.any(need => not answer.shows(need))
}

test "the grid's rules hold in every answer" {
  size = each(1, 2, 3, 4)
  rules = of_grid(size)
  for answer in all_answers(size) { expect rules.all(rule => holds(rule, answer)) }
}

test "a clue's rules hold in just the answers that fit the clue" {
  size = each(1, 2, 3, 4)
  answers = all_answers(size)
  for clue in all_clues(size) {
    rules = of_clue(size, 1, clue)
    for answer in answers {
      expect rules.all(rule => holds(rule, answer)) == answer.fits(clue)
    }
  }
}
