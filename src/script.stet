// Reads lines: first the three lists of names, which start a session, and then its commands.
import ./session { Refusal, Session }
import ./wording { Names }

pub type Script { names: Names, is_quiet: Bool, pub readonly session: Session? }

pub fn Script.new(is_quiet: Bool = false) -> Script {
  Script { names: Names { people: [], pets: [], houses: [] }, is_quiet, session: none }
}

// Returns the lines to print.
pub fn Script.run(edit self, line: [u8]) -> List<Text> {
  if line.trim().is_empty() or line.trim().starts_with("#") { return [] }

  text = line.utf8() else fail Refusal { message: "the line isn't UTF-8" }
  if text.char_list().any(char => char != '\t' and char.is_unsafe_to_print()) {
    fail Refusal { message: "the line has a control character" }
  }

  words = text.words().map(word => "{word}")
  command = words[0]
  if command is "people" | "pets" | "houses" {
    @set_names(command, words[1..])
    return []
  }

  edit started = @session else fail Refusal { message: "name the people, pets and houses first" }
  started.run(command, words[1..].join(" "))
}

// Until the three lists agree, any of them can be given again to mend it.
fn Script.set_names(edit self, list: Str, names: [Text]) {
  if @session is not none {
    fail Refusal { message: "the names can't change once they're set" }
  }

  if names.is_empty() { fail Refusal { message: "{list} needs at least one name" } }

  match list {
    "people" => @names.people = names
    "pets" => @names.pets = names
    else => @names.houses = names
  }

  sizes = [@names.people.size, @names.pets.size, @names.houses.size]
  if sizes.has(0) { return }
  if sizes.any(size => size != names.size) {
    fail Refusal { message: "there must be as many pets and houses as people" }
  }

  @session = Session.new(@names, @is_quiet)
}
