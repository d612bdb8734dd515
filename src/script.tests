// What the last line prints, or why it's refused.
fn last_reply(lines: [[u8]]) -> Text {
  var script = Script.new(), reply = ""
  for line in lines {
    reply = script.run(line).join("\n") catch refusal { refusal.message }
  }

  reply
}

test "the names come first, and then stay" {
  expect last_reply(["people A", "grid"]) == "name the people, pets and houses first"
  expect last_reply(["pets"]) == "pets needs at least one name"
  expect last_reply(["people A", "pets b", "houses c", "pets d"])
    == "the names can't change once they're set"
}

test "lists that don't agree are refused, and can be mended" {
  expect last_reply(["people A B", "pets c", "houses d"])
    == "there must be as many pets and houses as people"
  expect last_reply(["people A", "pets A", "houses d"]) == "two things are named A"
  expect last_reply(["people A", "pets A", "houses d", "pets c", "clues"]) == "There are no clues."
}

test "text that can't be shown is refused" {
  expect last_reply([[0xff]]) == "the line isn't UTF-8"
  expect last_reply([each("people A\0", "people \x1b[2J", "\x0b")])
    == "the line has a control character"
}

test "no line causes a panic" (line: List<u8>) {
  _ = last_reply(["people A", "pets b", "houses c", line, concat(["add ", line])])
}
