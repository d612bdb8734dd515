import ./old_helper { OldHelper }
import ./samples { ann, cat }

fn Session.say(edit self, line: Str) -> Text {
  (command, rest) = line.cut(' ')
  @run(command, rest else "").join("\n")
}

fn session_after(lines: [Str]) -> Session {
  names = samples.names
  var session = Session.new(Names { people: names[..3], pets: names[3..6], houses: names[6..] })
  for line in lines { _ = session.say(line) }
  session
}

test "an addition lists the new marks" {
  var session = session_after([])
  expect session.say("add dog is with Ann") == """
    Added clue 1: dog is with Ann
      + Ann is with dog
      + Ann is not with cat, owl
      + Ben is not with dog
      + Cy is not with dog
    """
  expect session.say("add Ann is not with cat") == """
    Added clue 2: Ann is not with cat
      The grid is unchanged.
    """
}

test "a withdrawal lists the marks that went, and those that found another reason" {
  var session = session_after(["add Ann is with dog", "add Ann is not with cat"])
  expect session.say("withdraw 1") == """
    Withdrew clue 1: Ann is with dog
      - Ann is with dog
      - Ann is not with owl
      - Ben is not with dog
      - Cy is not with dog
      = Ann is not with cat
    """
  expect not session.have_grids_differed
}

test "a clue's number is never used again" {
  var session = session_after(["add Ann is with dog", "withdraw 1"])
  expect session.say("clues") == "There are no clues."
  _ = session.say("add Ben is next to owl")
  expect session.say("withdraw 1") fails Refusal { message: "there's no clue 1" }
  expect session.say("clues") == "clue 2: Ben is next to owl"
}

test "a difference from the old helper is reported both ways" {
  var session = session_after([])
  OldHelper.ruled_out.answer_next([(ann, cat)])
  expect session.say("add Ann is not with dog") == """
    Added clue 1: Ann is not with dog
      + Ann is not with dog
      Only in the old helper's grid: Ann is not with cat
      Only in the new grid: Ann is not with dog
    """
  expect session.have_grids_differed
}

test "a contradiction names its clues, and withdrawing one picks up from the last good grid" {
  var session = session_after(["add Ann is not with dog", "add Cy is not in red"])
  expect session.say("add Ann is with dog") == """
    Added clue 3: Ann is with dog
    Contradiction! These clues can't all be true:
      clue 1: Ann is not with dog
      clue 3: Ann is with dog
    """
  expect session.say("grid").contains("Contradiction!")
  expect session.say("withdraw 2").contains("Contradiction!")
  expect session.say("withdraw 3") == """
    Withdrew clue 3: Ann is with dog
      - Cy is not in red
    """
  expect not session.have_grids_differed
}
