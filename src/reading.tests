// Types clues and reads what's printed, as a user does. This uses none of the program's wording.
// The people are p0, p1 and so on, the pets are a0, a1…, and the houses are h0, h1….
import ./marks { Clue, Kind, Mark, Thing }

table letter(kind: Kind) -> Str {
  :person => "p"
  :pet    => "a"
  :house  => "h"
}

fn name(thing: Thing) -> Text { "{letter(thing.kind)}{thing.index}" }

fn named(word: Str) -> Thing {
  kind = Kind.all.first_where(kind => word.starts_with(letter(kind))) else panic("not a name")
  Thing { kind, index: word[1..].to_int() else panic("not a name") }
}

// The three lines that begin a puzzle.
pub fn name_lines(size: Size) -> List<Text> {
  [("people", Kind.person), ("pets", :pet), ("houses", :house)].map(((list, kind)) => {
    "{list} " + List.filled_by(size, index => name(Thing { kind, index })).join(" ")
  })
}

fn with_or_in(thing: Thing) -> Text {
  if thing.kind == :house { "in {name(thing)}" } else { "with {name(thing)}" }
}

pub fn clue_text(clue: Clue) -> Text {
  match clue {
    :together(a, b) => "{name(a)} is {with_or_in(b)}"
    :apart(a, b) => "{name(a)} is not {with_or_in(b)}"
    :either(a, b, c) => "{name(a)} is {with_or_in(b)} or {name(c)}"
    :next_to(a, b) => "{name(a)} is next to {name(b)}"
    :left_of(a, b) => "{name(a)} is left of {name(b)}"
  }
}

pub fn mark_text(mark: Mark) -> Text {
  "{name(mark.first)} is {if mark.is_tick { "" } else { "not " }}{with_or_in(mark.second)}"
}

// Reads a line such as "p0 is not with a1, a2".
fn marks_in(text: Str) -> List<Mark> {
  words = text.words().map(word => "{word.trim_suffix(",")}")
  is_tick = words[2] != "not"
  others = words[if is_tick { 3 } else { 4 }..]
  others.map(other => Mark { first: named(words[0]), second: named(other), is_tick })
}

// The marks on the lines that have this label. None may be listed twice.
pub fn listed(lines: [Text], label: Str) -> Set<Mark> {
  var marks = Set<Mark>()
  for line in lines {
    text = line.strip_prefix("  {label} ") else continue
    for mark in marks_in(text) { expect marks.add(mark) }
  }

  marks
}

// A drawing has a heading, a line for each person, a blank line, and a line for each pet.
pub fn drawing_height(size: Size) -> Int { 2 * size + 2 }

// Reads the drawing of a grid, which is these lines' start.
pub fn drawn(size: Size, lines: [Text]) -> Set<Mark> {
  columns = lines[0].words().filter(word => word != "|").map(word => named(word))
  var marks = Set<Mark>()
  for row in lines[1..drawing_height(size)] {
    words = row.words().filter(word => word != "|")
    for at in 1..words.size {
      cross = Mark { first: named(words[0]), second: columns[at - 1], is_tick: false }
      if words[at] is "x" | "!" { marks.add(cross) }
      if words[at] is "O" | "!" { marks.add(Mark { ..cross, is_tick: true }) }
    }
  }

  marks
}

// A hint, or one step of a `why`.
pub type Move = plain(Step) | supposed(Supposition)

pub data Step { gives: Mark, reason: Text, needs: Set<Mark> }
pub data Supposition { gives: Mark, tick: Mark, steps: List<Step>, but: Mark }

fn mark_after(label: Str, line: Str) -> Mark {
  text = line.strip_prefix("{label} ") else panic("expected {label} in: {line}")
  [mark] = marks_in(text) else panic("not one mark: {line}")
  mark
}

// Each line that isn't indented, along with those below it that are.
fn paragraphs(lines: [Text]) -> List<List<Text>> {
  var found = List<List<Text>>()
  for line in lines {
    if not line.starts_with(" ") { found.push([]) }
    found[found.size - 1].push(line)
  }

  found
}

fn step_in(lines: [Text], label: Str) -> Step {
  reason = lines[1].strip_prefix("  reason: ") else panic("not a reason: {lines[1]}")
  expect lines[2..].all(line => line.starts_with("  using: "))
  Step { gives: mark_after(label, lines[0]), reason, needs: listed(lines, "using:") }
}

fn move_in(lines: [Text], label: Str) -> Move {
  if not lines[1].starts_with("  suppose: ") { return :plain(step_in(lines, label)) }
  middle = lines[2..lines.size - 1].map(line => "{line.strip_prefix("  ") else panic("{line}")}")
  :supposed(Supposition {
    gives: mark_after(label, lines[0]),
    tick: mark_after("  suppose:", lines[1]),
    steps: paragraphs(middle).map(step => step_in(step, "then:")),
    but: mark_after("  but:", lines[lines.size - 1]),
  })
}

// `label` gives the start of each move's first line, from its position.
pub fn moves_in(lines: [Text], label: fn(Int) -> Text) -> List<Move> {
  var moves = List<Move>()
  for at, paragraph in paragraphs(lines) { moves.push(move_in(paragraph, label(at))) }
  moves
}
