test "the crowd is those who have too few partners between them, and is empty if all fit" {
  var choices = Map<Int, List<Int>>()
  choices[1] = [10, 20]
  choices[2] = [10]
  choices[3] = [20, 30]
  expect find_crowd(choices).is_empty()

  choices[4] = [20]
  expect find_crowd(choices) == Set.of([1, 2, 4])
}
