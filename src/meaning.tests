import ./marks { cross, tick }
import ./model { all_answers, all_clues }

// The claims would be empty if no answer could meet these definitions.
test "the claims mean what the brute-force model does" {
  plain = all_answers(3)[each(0..36)]
  answer = Answer { people: plain.people, pets: plain.pets }
  clues = all_clues(3)
  claim answer.has_size(3)
  claim every clue in clues { answer.fits(clue) == plain.fits(clue) }
  claim every clue in clues {
    if clue is :together(a, b) {
      answer.shows(tick(a, b)) == plain.fits(clue) and answer.shows(cross(a, b)) != plain.fits(clue)
    }
  }
}

// "The clues have an answer" would say too little if anything else counted as one.
test "an answer puts one person and one pet in each house" {
  homes: List<Int> = [each(-1, 0, 1, 2), each(0, 1, 2)]
  is_order = homes == [0, 1] or homes == [1, 0]
  claim Answer { people: homes, pets: [0, 1] }.has_size(2) == is_order
  claim Answer { people: [0, 1], pets: homes }.has_size(2) == is_order
  claim not Answer { people: homes, pets: homes }.has_size(3)
}
