// These tests call the real C code.
import ./samples { names, ann, ben, cy, dog, owl, red, blue }

fn refusal(text: Str) -> Text {
  helper = Helper.open(names)
  _ = helper.check(text) catch e { return e.message }
  "accepted"
}

test "the checker reads every form of clue" {
  helper = Helper.open(names)
  expect helper.check("Ann is with dog") == :together(ann, dog)
  expect helper.check("  owl \t is in  blue ") == :together(owl, blue)
  expect helper.check("dog is not with Cy") == :apart(dog, cy)
  expect helper.check("Cy is not in red") == :apart(cy, red)
  expect helper.check("Ben is with owl or red") == :either(ben, owl, red)
  expect helper.check("Ben is in red or blue") == :either(ben, red, blue)
  expect helper.check("Ann is next to Ben") == :next_to(ann, ben)
  expect helper.check("red is left of owl") == :left_of(red, owl)
}

test "the checker says what's wrong with a clue" {
  expect refusal("Ann is with do") == "nothing is named do"
  expect refusal("Ann is next to Ann") == "the clue repeats Ann"
  expect refusal("Ann is with dog or dog") == "the clue repeats dog"
  expect refusal(each("Ann is with Ben", "Ann is not with Ben", "Ann is with dog or Ben"))
    == "two people, two pets or two houses are never paired"
  expect refusal("red is left of blue") == "the order of the houses is already known"
  expect refusal("Ann is with dog\0 or cat") == "a clue can't have a zero byte"
}

test "the checker refuses too few words and too many" {
  expect refusal(each("", "Ann", "Ann is with", "Ann is with dog too", "Ann is with dog or cat or"))
    .starts_with("expected A is with B")
}

test "a name may be one of the checker's own words" {
  helper = Helper.open(["not", "with", "or"])
  expect helper.check("not is not with with") == :apart(ann, dog)
  expect helper.check("not is with with or or") == :either(ann, dog, red)
}

test "names that can't be told apart are refused" {
  expect Helper.open(["Sam", "Sam", "red"]) fails glue.LibraryError {
    message: "two things are named Sam",
  }

  expect Helper.open(["Sam", "dog\0", "red"]) fails glue.LibraryError { .. }
  expect Helper.open(["Sam", "dog"]) fails glue.LibraryError { .. }
}
