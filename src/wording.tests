import ./marks { all_things }
import ./model { all_clues }
import ./old_helper { Helper }
import ./samples { ann, ben, blue, cat, dog, name_list, names, owl, red }

test "the checker reads back every clue as it's printed" {
  helper = Helper.open(name_list)
  for clue in all_clues(3) { expect helper.check(names.clue(clue)) == clue }
}

test "the checker accepts just the model's clues, and they all make sense" {
  helper = Helper.open(name_list)
  everything = all_things(3)
  var accepted = Set<Clue>()
  for a in everything {
    for b in everything {
      var clues: List<Clue> = [:together(a, b), :apart(a, b), :next_to(a, b), :left_of(a, b)]
      for c in everything { clues.push(:either(a, b, c)) }
      for clue in clues {
        accepted.add(helper.check(names.clue(clue)) catch _ { continue })
      }
    }
  }

  expect accepted == Set.of(all_clues(3))
  expect accepted.all(clue => clue.makes_sense(3))
}

test "marks are listed by row, with the ticks first" {
  marks = [cross(ann, owl), cross(red, ann), tick(ben, blue), cross(ann, dog)]
  expect names.list(marks) == ["Ben is in blue", "Ann is not with dog, owl", "Ann is not in red"]
}

test "the grid shows ticks, crosses, blanks and clashes" {
  marks = Set.of([tick(ann, cat), cross(ben, red), tick(owl, blue), cross(owl, blue)])
  expect names.grid(marks).join("\n") == """
         red  green  blue  |  dog  cat  owl
    Ann  .    .      .     |  .    O    .
    Ben  x    .      .     |  .    .    .
    Cy   .    .      .     |  .    .    .

    dog  .    .      .
    cat  .    .      .
    owl  .    .      !
    """
}
