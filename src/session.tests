// The commands' replies, grouped by subject. history.tests plays random histories of them.
import ./old_helper { OldHelper }
import ./samples { ann, blue, cat, dog, green, owl, red }

fn Session.say(edit self, line: Str) -> Text {
  (command, rest) = line.cut(' ')
  @run(command, rest else "").join("\n")
}

fn session_after(lines: [Str], is_quiet: Bool = false) -> Session {
  var session = Session.new(samples.names, is_quiet)
  for line in lines { _ = session.say(line) }
  session
}

// --- Adding, withdrawing and restoring clues ---

test "an addition lists the new marks" {
  var session = session_after([])
  expect session.say("add dog is with Ann") == """
    Added clue 1: dog is with Ann
      + Ann is with dog
      + Ann is not with cat, owl
      + Ben is not with dog
      + Cy is not with dog
    """
  expect session.say("add Ann is not with cat") == """
    Added clue 2: Ann is not with cat
      The grid is unchanged.
    """
}

test "a withdrawal lists the marks that went, and those that found another reason" {
  var session = session_after(["add Ann is with dog", "add Ann is not with cat"])
  expect session.say("withdraw 1") == """
    Withdrew clue 1: Ann is with dog
      - Ann is with dog
      - Ann is not with owl
      - Ben is not with dog
      - Cy is not with dog
      = Ann is not with cat
    """
  expect not session.have_grids_differed
}

test "a clue's number is never used again" {
  var session = session_after(["add Ann is with dog", "withdraw 1"])
  expect session.say("clues") == "There are no clues."
  _ = session.say("add Ben is next to owl")
  expect session.say("withdraw 1") fails Refusal { message: "there's no clue 1" }
  expect session.say("clues") == "clue 2: Ben is next to owl"
}

test "a restored clue has its old number and its marks, and can be withdrawn again" {
  var session = session_after([
    "add Ann is with dog",
    "add Ben is not in red",
    "mark Ann is not with owl",
    "mark Ann is with dog",
    "mark Ann is not with cat",
    "withdraw 1",
  ])

  expect session.say("restore 1") == """
    Restored clue 1: Ann is with dog
      + Ann is with dog
      + Ann is not with cat, owl
      + Ben is not with dog
      + Cy is not with dog
      Back on the sheet: Ann is with dog
      Back on the sheet: Ann is not with cat, owl
    """
  expect session.say("add Cy is not with owl").starts_with("Added clue 3: ")
  expect session.say("clues") == """
    clue 1: Ann is with dog
    clue 2: Ben is not in red
    clue 3: Cy is not with owl
    """
  expect session.say("withdraw 1").starts_with("Withdrew clue 1: Ann is with dog\n  - ")
  expect not session.have_grids_differed
}

test "only a withdrawn clue can be restored" {
  var session = session_after(["add Ann is with dog", "add Ben is in red", "withdraw 1"])
  expect session.say("restore 2") fails Refusal { message: "clue 2 hasn't been withdrawn" }
  for number in [3, 0, -1] {
    expect (session.say("restore {number}") catch e { e.message }) == "there's no clue {number}"
  }

  for line in ["restore", "restore one", "restore 1 2"] {
    expect session.say(line) fails Refusal { message: "restore takes the number of a clue" }
  }

  expect session.say("clues") == "clue 2: Ben is in red"
  expect session.say("restore 1").starts_with("Restored clue 1: Ann is with dog\n")
  expect session.say("restore 1") fails Refusal { message: "clue 1 hasn't been withdrawn" }
  expect session.say("clues") == "clue 1: Ann is with dog\nclue 2: Ben is in red"
}

test "a difference from the old helper is reported both ways" {
  var session = session_after([])
  OldHelper.ruled_out.answer_next([(ann, cat)])
  expect session.say("add Ann is not with dog") == """
    Added clue 1: Ann is not with dog
      + Ann is not with dog
      Only in the old helper's grid: Ann is not with cat
      Only in the new grid: Ann is not with dog
    """
  expect session.have_grids_differed
}

test "an unknown command is told the others" {
  var session = session_after([])
  expect session.say("undo") fails Refusal {
    message: "expected add CLUE, withdraw NUMBER, restore NUMBER, why MARK, mark MARK, hint, sheet, grid, clues or check",
  }
}

// --- Contradictions: the blame, and what waits until they end ---

test "a contradiction names its clues, and withdrawing one picks up from the last good grid" {
  var session = session_after(["add Ann is not with dog", "add Cy is not in red"])
  expect session.say("add Ann is with dog") == """
    Added clue 3: Ann is with dog
    Contradiction! These clues can't all be true:
      clue 1: Ann is not with dog
      clue 3: Ann is with dog
    """
  expect session.say("grid").contains("Contradiction!")
  expect session.say("withdraw 2").contains("Contradiction!")
  expect session.say("withdraw 3") == """
    Withdrew clue 3: Ann is with dog
      - Cy is not in red
    """
  expect not session.have_grids_differed
}

test "a contradiction that no single step shows is found too" {
  var session =
    session_after(["add Ann is next to Ben", "add Ann is not with dog", "add Ben is next to Cy"])

  report = """
    Contradiction! These clues can't all be true:
      clue 1: Ann is next to Ben
      clue 3: Ben is next to Cy
      clue 4: Cy is next to Ann
    """
  expect session.say("add Cy is next to Ann") == "Added clue 4: Cy is next to Ann\n{report}"
  expect not session.book.puzzle.has_clash()
  expect session.say(each("check", "hint", "mark Ann is not with dog")) == report
  _ = session.say("withdraw 3")
  expect session.say("check") == "The clues have more than one answer."
}

test "a restored clue is blamed in its place, whether or not there's a clash" {
  clues: List<Text> = each(
    ["Ann is with dog", "dog is in red", "Ann is not in red"],
    ["Ann is next to Ben", "Ben is next to Cy", "Cy is next to Ann"],
  )

  var session = session_after([])
  for clue in clues { _ = session.say("add {clue}") }
  number = each(1, 2, 3)
  _ = session.say("withdraw {number}")
  expect session.say("restore {number}") == """
    Restored clue {number}: {clues[number - 1]}
    Contradiction! These clues can't all be true:
      clue 1: {clues[0]}
      clue 2: {clues[1]}
      clue 3: {clues[2]}
    """
}

test "the sheet warns of a contradiction, even when quiet, and why doesn't" {
  var session =
    session_after(["add Ann is with dog", "mark Ann is with dog"], is_quiet: each(true, false))

  for line in ["add Ben is in red", "add Ben is not in red", "withdraw 1"] { _ = session.say(line) }
  expect session.say("sheet") == """
         red  green  blue  |  dog  cat  owl
    Ann  .    .      .     |  O    .    .
    Ben  .    .      .     |  .    .    .
    Cy   .    .      .     |  .    .    .

    dog  .    .      .
    cat  .    .      .
    owl  .    .      .
    Contradiction! These clues can't all be true:
      clue 2: Ben is in red
      clue 3: Ben is not in red
    """
  expect session.say("why Ben is in red")
    == "Step 1: Ben is in red\n  reason: clue 2: Ben is in red"
}

test "nothing goes on the sheet during a contradiction" {
  var session = session_after(["add Ann is with dog", "add Ben is with dog"])
  expect session.say(each("hint", "mark Ann is with dog")).starts_with("Contradiction!")
  expect session.book.sheet.is_empty()
}

test "nothing is rubbed off during a contradiction, and the withdrawal that ends it catches up" {
  var session = session_after(["add Ben is next to Cy", "mark Ann is not in green"], is_quiet: true)
  for line in ["add Ann is with dog", "add Ann is not with dog"] { _ = session.say(line) }
  expect session.say("withdraw 1") == """
    Withdrew clue 1: Ben is next to Cy
    Contradiction! These clues can't all be true:
      clue 2: Ann is with dog
      clue 3: Ann is not with dog
    """
  expect session.say("withdraw 3")
    == "Withdrew clue 3: Ann is not with dog\n  Rubbed off the sheet: Ann is not in green"
}

test "a mark that found another reason during a contradiction is listed when that ends" {
  // The second reason comes either before the first one goes, or after the mark has gone with it.
  changes = each(["add Ann is not in red", "withdraw 1"], ["withdraw 1", "add Ann is not in red"])
  var session =
    session_after(["add Ann is not in red", "add Cy is with dog", "add Cy is not with dog"])

  for line in changes { expect session.say(line).contains("Contradiction!") }
  expect session.say("withdraw 3") == """
    Withdrew clue 3: Cy is not with dog
      = Ann is not in red
    """
  expect session.say("add Cy is with dog").ends_with("The grid is unchanged.")
}

test "a clue that goes and comes back during a contradiction gives its marks no `=`" {
  var session =
    session_after(["add Ann is not in red", "add Cy is with dog", "add Cy is not with dog"])

  for line in ["withdraw 1", "restore 1"] { expect session.say(line).contains("Contradiction!") }
  expect session.say("withdraw 3")
    == "Withdrew clue 3: Cy is not with dog\n  The grid is unchanged."
}

test "a mark gets `=` if it relied on a restored clue and on one that's still withdrawn" {
  var session = session_after([
    "add Ann is not in red",
    "add Ann is not in green",
    "add Ann is in blue",
    "add Ann is not in blue",
  ])

  for line in ["withdraw 1", "withdraw 2", "restore 1"] { _ = session.say(line) }
  expect session.say("withdraw 4") == """
    Withdrew clue 4: Ann is not in blue
      = Ann is in blue
      = Ann is not in green
      = Ben is not in blue
      = Cy is not in blue
    """
}

// --- Hints ---

test "hints start from a blank sheet, and build on each other" {
  var session = session_after(["add Ann is with dog", "add dog is in red"])
  expect session.say("hint") == "Hint: Ann is with dog\n  reason: clue 1: Ann is with dog"
  expect session.say("hint") == "Hint: dog is in red\n  reason: clue 2: dog is in red"
  expect session.say("hint") == """
    Hint: Ann is in red
      reason: things that are together share their ticks and crosses
      using: Ann is with dog
      using: dog is in red
    """
}

test "a hint uses the pupil's own marks, and not the reason in the grid" {
  var session = session_after(["add Ann is with dog", "mark Ann is not with cat"])
  expect session.say("mark owl is not with Ann") == "Marked: Ann is not with owl"
  expect session.say("hint") == """
    Hint: Ann is with dog
      reason: it's the only choice left
      using: Ann is not with cat, owl
    """
}

test "hints alone solve a puzzle" {
  var session =
    session_after(["add Ann is left of Ben", "add Ben is left of owl", "add dog is next to Cy"])

  for _ in 0..27 { expect session.say("hint").starts_with("Hint:") }
  expect session.say("hint") == "The puzzle is solved!"
}

const ann_is_not_between = """
    suppose: Ann is in green
    then: Ann is not in red
      reason: a tick crosses out the rest of its row and column
      using: Ann is in green
    then: Ben is not in green
      reason: a tick crosses out the rest of its row and column
      using: Ann is in green
    then: Cy is not in green
      reason: a tick crosses out the rest of its row and column
      using: Ann is in green
    then: Ben is not in red
      reason: clue 1: Ben is next to Cy
      using: Cy is not in green
    then: Cy is not in red
      reason: clue 1: Ben is next to Cy
      using: Ben is not in green
    then: Ann is in red
      reason: it's the only choice left
      using: Ben is not in red
      using: Cy is not in red
    but: Ann is not in red
  """

test "a hint supposes when there's no plain step, and puts just the cross on the sheet" {
  var session = session_after(["add Ben is next to Cy"])
  expect session.say("hint") == "Hint: Ann is not in green\n{ann_is_not_between}"
  expect session.say("hint") == "No hint: supposing gives nothing more."
  expect session.book.sheet == Set.of([cross(ann, green)])
    and session.book.puzzle.grid.marks().is_empty()
  expect session.say("grid").ends_with("The old helper agrees.")
}

test "a hint supposes from the sheet, and picks the tick that clashes in the fewest rounds" {
  var session = session_after(["add Ben is next to Cy", "add Ann is not in red"])
  expect session.say("hint") == "Hint: Ann is not in red\n  reason: clue 2: Ann is not in red"
  expect session.say("hint") == """
    Hint: Ben is not in blue
      suppose: Ben is in blue
      then: Ben is not in red
        reason: a tick crosses out the rest of its row and column
        using: Ben is in blue
      then: Ben is not in green
        reason: a tick crosses out the rest of its row and column
        using: Ben is in blue
      then: Cy is in red
        reason: it's the only choice left
        using: Ann is not in red
        using: Ben is not in red
      then: Cy is not in red
        reason: clue 1: Ben is next to Cy
        using: Ben is not in green
      but: Cy is in red
    """
  expect session.say("hint") == """
    Hint: Ann is not in green
      suppose: Ann is in green
      then: Ben is not in green
        reason: a tick crosses out the rest of its row and column
        using: Ann is in green
      then: Cy is not in green
        reason: a tick crosses out the rest of its row and column
        using: Ann is in green
      then: Ben is in red
        reason: it's the only choice left
        using: Ben is not in green, blue
      then: Ben is not in red
        reason: clue 1: Ben is next to Cy
        using: Cy is not in green
      but: Ben is in red
    """
}

// --- The pupil's own marks ---

test "a guess or a wrong mark stays off the sheet" {
  var session = session_after(["add Ann is with dog"])
  expect session.say("mark Ben is with dog") == "Not marked: the clues say otherwise."
  expect session.say("mark Ben is with cat") == "Not marked: the hints don't reach that."
  expect session.say("mark Ben is left of Ann") fails Refusal { .. }
  expect session.book.sheet.is_empty()
}

// Ben has to be in blue, so the last clue puts the owl there either way. No rule goes by cases.
test "a pupil can make a true mark that the grid's rules stop short of" {
  var session = session_after([
    "add Ann is in red",
    "add cat is in green",
    "add Ben is not in green",
    "add owl is with Ben or blue",
  ])

  expect session.say("check") == "The clues have exactly one answer.\nHints solve it by supposing."
  expect session.say("mark owl is in blue") == "Marked: owl is in blue"
  for _ in 1..27 { expect session.say("hint").starts_with("Hint:") }
  expect session.say("hint") == "The puzzle is solved!"
}

test "a mark is accepted if it's within reach, and goes when it no longer is" {
  var session = session_after(["add Ben is next to Cy"], is_quiet: true)
  expect session.say("mark Ann is in green") == "Not marked: the clues say otherwise."
  expect session.say("mark Ann is in red") == "Not marked: the hints don't reach that."
  expect session.say("mark Ann is not in green") == "Marked: Ann is not in green"
  expect session.say("add Ann is not in red") == "Added clue 2: Ann is not in red"
  expect session.say("mark Ann is in blue") == "Marked: Ann is in blue"
  expect session.say("withdraw 1") == """
    Withdrew clue 1: Ben is next to Cy
      Rubbed off the sheet: Ann is in blue
      Rubbed off the sheet: Ann is not in green
    """
  expect session.say("mark Ann is not in green") == "Not marked: the hints don't reach that."
}

// --- Why ---

test "why follows the recorded reasons, which change when a clue goes" {
  var session = session_after(["add Ann is with dog", "add Ben is not with dog"])
  expect session.say("why Ben is not with dog") == """
    Step 1: Ann is with dog
      reason: clue 1: Ann is with dog
    Step 2: Ben is not with dog
      reason: a tick crosses out the rest of its row and column
      using: Ann is with dog
    """
  _ = session.say("withdraw 1")
  expect session.say("why Ben is not with dog")
    == "Step 1: Ben is not with dog\n  reason: clue 2: Ben is not with dog"
  expect session.say("why Ann is with dog") == "That isn't in the grid."
}

test "why traces a mark that's within reach, with a supposition as one step" {
  var session = session_after(["add Ben is next to Cy"])
  expect session.say("why Ann is not in green")
    == "Step 1: Ann is not in green\n{ann_is_not_between}"
  expect session.say("why Ann is in {each("green", "red")}") == "That isn't in the grid."

  _ = session.say("add Ann is not in red")
  expect session.say("why Ann is in blue").lines().filter(line => line.starts_with("Step"))
    == ["Step 1: Ann is not in red", "Step 2: Ann is not in green", "Step 3: Ann is in blue"]
  expect session.book.sheet.is_empty()
}

test "why supposes a cross's own tick, if that reaches a clash from the grid" {
  var session =
    session_after(["add green is with cat or Ben", "add owl is next to Ann", "add Ben is with dog"])
  expect session.say("why Cy is not in green") == """
    Step 1: Ann is not with owl
      reason: clue 2: owl is next to Ann
    Step 2: Ben is with dog
      reason: clue 3: Ben is with dog
    Step 3: Ben is not with owl
      reason: a tick crosses out the rest of its row and column
      using: Ben is with dog
    Step 4: Cy is with owl
      reason: it's the only choice left
      using: Ann is not with owl
      using: Ben is not with owl
    Step 5: Cy is not with cat
      reason: a tick crosses out the rest of its row and column
      using: Cy is with owl
    Step 6: Cy is not in green
      suppose: Cy is in green
      then: Ben is not in green
        reason: a tick crosses out the rest of its row and column
        using: Cy is in green
      then: cat is not in green
        reason: things that are together share their ticks and crosses
        using: Cy is in green
        using: Cy is not with cat
      then: Ben is in green
        reason: clue 1: green is with cat or Ben
        using: cat is not in green
      but: Ben is not in green
    """
}

test "why supposes nothing during a contradiction" {
  var session =
    session_after(["add Ben is next to Cy", "add Ann is with dog", "add Ann is not with dog"])

  expect session.say("why Ann is not in green") == "That isn't in the grid."
}

// --- Check ---

test "check counts the answers" {
  var session = session_after(["add Ann is left of Ben", "add Ben is left of owl"])
  expect session.say("check") == "The clues have more than one answer."
  _ = session.say("add dog is next to Cy")
  expect session.say("check")
    == "The clues have exactly one answer.\nHints solve it without supposing."
}

test "hints finish a puzzle that needs supposing, and check says so whatever is on the sheet" {
  var session = session_after(["add dog is next to Cy", "add owl is left of Cy"])
  expect session.say("check") == "The clues have more than one answer."
  _ = session.say("add dog is next to Ben")
  by_supposing = "The clues have exactly one answer.\nHints solve it by supposing."
  expect session.say("check") == by_supposing
  expect session.say("mark Ann is with dog") == "Marked: Ann is with dog"
  for _ in 1..27 { expect session.say("hint").starts_with("Hint:") }
  expect session.say("hint") == "The puzzle is solved!" and session.say("check") == by_supposing

  _ = session.say("add Ann is in green")
  expect session.say("check").ends_with("one answer.\nHints solve it without supposing.")
}

test "check says when even supposing can't finish a puzzle" {
  var session = Session.new(Names {
    people: ["Ann", "Ben", "Cy", "Di", "Ed", "Flo", "Gus"],
    pets: ["dog", "cat", "owl", "fish", "rat", "hen", "frog"],
    houses: ["red", "green", "blue", "white", "pink", "grey", "gold"],
  })

  clues = """
    dog is in red or green
    cat is in green or blue
    owl is in blue or white
    fish is in white or pink
    rat is in pink or grey
    hen is in grey or gold
    frog is in gold or red
    red is with Ann or dog
    green is with Ben or cat
    blue is with Cy or owl
    white is with Di or fish
    pink is with Ed or rat
    grey is with Flo or hen
    gold is with Gus or frog
    Ann is left of white
    Ben is left of white
    Cy is left of white
    Di is left of pink
    Di is not with fish
    """
  for at, clue in clues.lines() {
    expect session.say("add {clue}").lines()[0] == "Added clue {at + 1}: {clue}"
  }

  expect session.say("check") == "The clues have exactly one answer.\nHints can't finish it."
}

// --- Marks that are rubbed off the sheet ---

test "a withdrawal rubs out just the marks that have no reason left" {
  var session = session_after(["add Ann is with dog", "add Ann is not with cat", "hint", "hint"])
  expect session.say("withdraw 1").ends_with("cat\n  Rubbed off the sheet: Ann is with dog")
  expect session.book.sheet == Set.of([cross(ann, cat)])
  expect session.say("sheet").contains("Ann  .    .      .     |  .    x    .")
  expect session.say("hint") == "No hint: supposing gives nothing more."
}

test "a mark that the grid loses stays on the sheet while it's within reach" {
  var session =
    session_after(["add Ann is not in green", "hint", "add Ben is next to Cy"], is_quiet: true)

  expect session.say("withdraw 1") == "Withdrew clue 1: Ann is not in green"
  expect not session.book.puzzle.grid.has(cross(ann, green))
  expect session.say("add Cy is next to Ben") == "Added clue 3: Cy is next to Ben"
  expect session.say("withdraw 2") == "Withdrew clue 2: Ben is next to Cy"
  expect session.say("withdraw 3")
    == "Withdrew clue 3: Cy is next to Ben\n  Rubbed off the sheet: Ann is not in green"
}

// --- Marks that go back on the sheet ---

test "marks that take supposing go back on the sheet too" {
  clues = ["add dog is next to Cy", "add owl is left of Cy", "add dog is next to Ben"]
  var session = session_after(clues, is_quiet: true)
  for mark in ["Ann is with dog", "Ann is in green", "owl is not in blue"] {
    expect session.say("mark {mark}") == "Marked: {mark}"
  }

  _ = session.say("withdraw 3")
  expect session.say("check") == "The clues have more than one answer."
  expect session.say("restore 3") == """
    Restored clue 3: dog is next to Ben
      Back on the sheet: Ann is with dog
      Back on the sheet: Ann is in green
    """
  expect session.say("check") == "The clues have exactly one answer.\nHints solve it by supposing."
  expect session.book.sheet == Set.of([tick(ann, dog), tick(ann, green), cross(owl, blue)])
}

test "marks come back when clues are restored in the order that they went" {
  var session = session_after(["add Ann is with dog", "add dog is in red"], is_quiet: true)
  for line in ["mark Ann is in red", "mark Ann is with dog"] { _ = session.say(line) }
  expect session.say("withdraw 1") == """
    Withdrew clue 1: Ann is with dog
      Rubbed off the sheet: Ann is with dog
      Rubbed off the sheet: Ann is in red
    """
  expect session.say("withdraw 2") == "Withdrew clue 2: dog is in red"
  expect session.say("restore 1")
    == "Restored clue 1: Ann is with dog\n  Back on the sheet: Ann is with dog"
  expect session.say("restore 2")
    == "Restored clue 2: dog is in red\n  Back on the sheet: Ann is in red"
  expect session.book.sheet == Set.of([tick(ann, dog), tick(ann, red)])
}

test "a mark that's on the sheet again isn't listed as back" {
  var session = session_after(["add Ann is with dog", "mark Ann is with dog"], is_quiet: true)
  for line in ["mark Ann is not with cat", "withdraw 1", "add Ann is not with cat"] {
    _ = session.say(line)
  }

  expect session.say("mark Ann is not with cat") == "Marked: Ann is not with cat"
  expect session.say("restore 1")
    == "Restored clue 1: Ann is with dog\n  Back on the sheet: Ann is with dog"
  expect session.say("withdraw 2") == "Withdrew clue 2: Ann is not with cat"
  expect session.book.sheet == Set.of([tick(ann, dog), cross(ann, cat)])
}

test "a mark that's rubbed off also waits on a clue that went before" {
  mark = "Ann is not in red"
  var session = session_after(["add {mark}", "mark {mark}", "withdraw 1"], is_quiet: true)
  expect session.say("restore 1") == "Restored clue 1: {mark}\n  Back on the sheet: {mark}"
  _ = session.say("add {mark}")
  expect session.say("withdraw 1") == "Withdrew clue 1: {mark}"
  expect session.say("withdraw 2") == "Withdrew clue 2: {mark}\n  Rubbed off the sheet: {mark}"
  expect session.say("restore 1") == "Restored clue 1: {mark}\n  Back on the sheet: {mark}"
  expect session.say("restore 2") == "Restored clue 2: {mark}"
}

// With the dog in blue, "Ann is in red" would be false of every answer.
test "a mark that also needed a clue that has gone since stays off until that's back" {
  var session = session_after(["add Ann is with dog", "add dog is in red"], is_quiet: true)
  for line in ["mark Ann is with dog", "mark Ann is in red", "withdraw 1", "withdraw 2"] {
    _ = session.say(line)
  }

  if each(false, true) { _ = session.say("add dog is in blue") }
  expect session.say("restore 1")
    == "Restored clue 1: Ann is with dog\n  Back on the sheet: Ann is with dog"
  expect session.book.sheet == Set.of([tick(ann, dog)])
  _ = session.say("restore 2")
  expect session.book.sheet == Set.of([tick(ann, dog), tick(ann, red)])
}

// "Ann is in red" is off the sheet, and waits on clue 2 alone.
fn session_with_a_waiting_mark() -> Session {
  var session = session_after(["add Ann is with dog", "add dog is in red"], is_quiet: true)
  for line in ["mark Ann is in red", "withdraw 1", "withdraw 2"] { _ = session.say(line) }
  expect session.say("restore 1") == "Restored clue 1: Ann is with dog"
  session
}

test "a mark isn't put back by an addition, or by a clue that it doesn't wait on" {
  var session = session_with_a_waiting_mark()
  expect session.say("add Ann is in red") == "Added clue 3: Ann is in red"
  expect session.say("withdraw 3") == "Withdrew clue 3: Ann is in red"
  expect session.say("restore 3") == "Restored clue 3: Ann is in red"
  expect session.say("restore 2")
    == "Restored clue 2: dog is in red\n  Back on the sheet: Ann is in red"
}

// --- Marks that go back during a contradiction, or after one ---

test "the marks go back even if that leaves a contradiction" {
  var session = session_after(["add Ann is with dog", "mark Ann is with dog"], is_quiet: true)
  for line in ["withdraw 1", "add Ann is with cat", "mark Ann is with cat"] {
    _ = session.say(line)
  }

  expect session.say("restore 1") == """
    Restored clue 1: Ann is with dog
    Contradiction! These clues can't all be true:
      clue 1: Ann is with dog
      clue 2: Ann is with cat
      Back on the sheet: Ann is with dog
    """
  expect session.say("withdraw 2")
    == "Withdrew clue 2: Ann is with cat\n  Rubbed off the sheet: Ann is with cat"
  expect session.book.sheet == Set.of([tick(ann, dog)])
}

test "a mark that was left off goes back with a restore that leaves a contradiction" {
  var session = session_with_a_waiting_mark()
  _ = session.say("add dog is not in red")
  expect session.say("restore 2") == """
    Restored clue 2: dog is in red
    Contradiction! These clues can't all be true:
      clue 2: dog is in red
      clue 3: dog is not in red
      Back on the sheet: Ann is in red
    """
  expect session.say("withdraw 3") == "Withdrew clue 3: dog is not in red"
  expect session.book.sheet == Set.of([tick(ann, red)])
}

test "a mark that the end of a contradiction rubs off goes back with the clue that ended it" {
  var session = session_after(["add Ann is not in red", "mark Ann is not in red"], is_quiet: true)
  for line in ["add Cy is with dog", "add Cy is not with dog", "withdraw 1", "withdraw 3"] {
    _ = session.say(line)
  }

  expect session.say("restore 3").ends_with("dog\n  Back on the sheet: Ann is not in red")
}

test "a clue that was withdrawn during a contradiction comes back with its marks" {
  var session = session_after(["add Ann is with dog", "mark Ann is with dog"], is_quiet: true)
  for line in ["add Ben is in red", "add Ben is not in red", "withdraw 1"] { _ = session.say(line) }
  expect session.say("withdraw 3")
    == "Withdrew clue 3: Ben is not in red\n  Rubbed off the sheet: Ann is with dog"
  expect session.say("restore 1")
    == "Restored clue 1: Ann is with dog\n  Back on the sheet: Ann is with dog"
  expect session.book.sheet == Set.of([tick(ann, dog)])
}
