// These tests call the real C code.
import ./samples { name_list, ann, ben, cy, dog, cat, owl, red, green, blue }

fn refusal(text: Str) -> Text {
  helper = Helper.open(name_list)
  _ = helper.check(text) catch e { return e.message }
  "accepted"
}

test "the checker reads every form of clue" {
  helper = Helper.open(name_list)
  expect helper.check("Ann is with dog") == :together(ann, dog)
  expect helper.check("  owl \t is in  blue ") == :together(owl, blue)
  expect helper.check("dog is not with Cy") == :apart(dog, cy)
  expect helper.check("Cy is not in red") == :apart(cy, red)
  expect helper.check("Ben is with owl or red") == :either(ben, owl, red)
  expect helper.check("Ben is in red or blue") == :either(ben, red, blue)
  expect helper.check("Ann is next to Ben") == :next_to(ann, ben)
  expect helper.check("red is left of owl") == :left_of(red, owl)
}

test "the checker says what's wrong with a clue" {
  expect refusal("Ann is with do") == "nothing is named do"
  expect refusal("Ann is next to Ann") == "the clue repeats Ann"
  expect refusal("Ann is with dog or dog") == "the clue repeats dog"
  expect refusal(each("Ann is with Ben", "Ann is not with Ben", "Ann is with dog or Ben"))
    == "two people, two pets or two houses are never paired"
  expect refusal("red is left of blue") == "the order of the houses is already known"
  expect refusal("Ann is with dog\0 or cat") == "a clue can't have a zero byte"
}

test "the checker refuses too few words and too many" {
  expect refusal(each("", "Ann", "Ann is with", "Ann is with dog too", "Ann is with dog or cat or"))
    .starts_with("expected A is with B")
}

test "a name may be one of the checker's own words" {
  helper = Helper.open(["not", "with", "or"])
  expect helper.check("not is not with with") == :apart(ann, dog)
  expect helper.check("not is with with or or") == :either(ann, dog, red)
}

test "names that can't be told apart are refused" {
  expect Helper.open(["Sam", "Sam", "red"]) fails glue.LibraryError {
    message: "two things are named Sam",
  }

  expect Helper.open(["Sam", "dog\0", "red"]) fails glue.LibraryError { .. }
  expect Helper.open(["Sam", "dog"]) fails glue.LibraryError { .. }
}

fn ruled_out_by(clues: [Clue]) -> List<(Thing, Thing)> {
  var helper = Helper.open(name_list)
  for number, clue in clues { helper.add(number, clue) }
  helper.ruled_out()
}

test "each form of clue rules out its pairings" {
  expect ruled_out_by([]) == []
  expect ruled_out_by([:apart(red, ann)]) == [(ann, red)]
  expect ruled_out_by([:together(ann, dog)]) == [(ann, cat), (ann, owl), (ben, dog), (cy, dog)]
  expect ruled_out_by([:either(ann, dog, owl)]) == [(ann, cat)]
  expect ruled_out_by([:left_of(ann, dog)]) == [(ann, dog), (ann, blue), (dog, red)]
  expect ruled_out_by([:next_to(ann, green)]) == [(ann, green)]
}

test "what a person can't have, nor can their pet" {
  expect ruled_out_by([:apart(dog, red), :together(ann, dog)]).has((ann, red))
}

test "a withdrawal starts over from the other clues" {
  var helper = Helper.open(name_list)
  helper.add(1, :apart(ann, dog))
  helper.add(2, :apart(ann, cat))
  expect helper.ruled_out().has((ben, owl))
  helper.withdraw(1)
  expect helper.ruled_out() == [(ann, cat)]
}
