// Puts clues, marks, reasons and grids into the puzzle's own words.
import unicode
import ./changes { Changes }
import ./comparison { Difference }
import ./marks { Clue, Kind, Mark, Thing, cross, things, tick }
import ./rules { Rule }

pub data Names { people: List<Text>, pets: List<Text>, houses: List<Text> }

fn Names.name(self, thing: Thing) -> Str {
  match thing.kind {
    :person => @people[thing.index]
    :pet => @pets[thing.index]
    :house => @houses[thing.index]
  }
}

table preposition(kind: Kind) -> Str {
  :person or :pet => "with"
  :house          => "in"
}

// The checker reads this back as the same clue.
pub fn Names.clue(self, clue: Clue) -> Text {
  match clue {
    :together(a, b) => "{@name(a)} is {preposition(b.kind)} {@name(b)}"
    :apart(a, b) => "{@name(a)} is not {preposition(b.kind)} {@name(b)}"
    :either(a, b, c) => "{@name(a)} is {preposition(b.kind)} {@name(b)} or {@name(c)}"
    :next_to(a, b) => "{@name(a)} is next to {@name(b)}"
    :left_of(a, b) => "{@name(a)} is left of {@name(b)}"
  }
}

pub fn Names.numbered(self, clues: Map<Int, Clue>, number: Int) -> Text {
  "clue {number}: {@clue(clues[number])}"
}

pub fn Names.contradiction(self, clues: Map<Int, Clue>, blamed: [Int]) -> List<Text> {
  var lines: List<Text> = ["Contradiction! These clues can't all be true:"]
  lines + blamed.map(number => "  {@numbered(clues, number)}")
}

pub fn Names.mark(self, mark: Mark) -> Text {
  Mark { first, second, is_tick } = mark
  @clue(if is_tick { :together(first, second) } else { :apart(first, second) })
}

// Lists the ticks and then the crosses, in the grid's order. A row's crosses share a line.
fn Names.list(self, marks: [Mark]) -> List<Text> {
  var lines = List<Text>()
  for row in marks.sorted_by(mark => mark.list_order()).chunks_by(row_of) {
    others = row[1..].map(mark => ", {@name(mark.second)}")
    lines.push(@mark(row[0]) + others.join(""))
  }

  lines
}

fn row_of(mark: Mark) -> (Bool, Int, Int, Int) {
  (not mark.is_tick, Int(mark.first.kind), mark.first.index, Int(mark.second.kind))
}

// A list of marks that's indented, with the label on each line.
pub fn Names.labeled(self, label: Str, marks: [Mark]) -> List<Text> {
  @list(marks).map(line => "  {label} {line}")
}

pub fn Names.changes(self, changes: Changes) -> List<Text> {
  Changes { added, removed, rescued } = changes
  lines =
    @labeled("+", added.keys()) + @labeled("-", removed.keys()) + @labeled("=", rescued.keys())
  if lines.is_empty() { ["  The grid is unchanged."] } else { lines }
}

pub fn Names.difference(self, difference: Difference) -> List<Text> {
  @labeled("Only in the old helper's grid:", difference.only_old.keys())
    + @labeled("Only in the new grid:", difference.only_new.keys())
}

// Numbers the steps, and explains each.
pub fn Names.steps(self, clues: Map<Int, Clue>, steps: [Rule]) -> List<Text> {
  var lines = List<Text>()
  for at, step in steps { lines += @explained(clues, "Step {at + 1}:", step) }

  lines
}

// The mark that a step gives, after the label, and below that its reason and the marks that it
// uses.
pub fn Names.explained(self, clues: Map<Int, Clue>, label: Str, step: Rule) -> List<Text> {
  reason = match step.basis {
    :clue(number) => @numbered(clues, number)
    :taken => "a tick crosses out the rest of its row and column"
    :last_left => "it's the only choice left"
    :linked => "things that are together share their ticks and crosses"
    :supposed(steps) => return @supposition(clues, label, step.gives, steps)
  }

  var lines: List<Text> = ["{label} {@mark(step.gives)}", "  reason: {reason}"]
  lines + @labeled("using:", step.needs)
}

fn Names.supposition(
  self,
  clues: Map<Int, Clue>,
  label: Str,
  gives: Mark,
  steps: [Rule],
) -> List<Text> {
  last = steps.last() else panic("a clash takes a step")
  var lines: List<Text> = ["{label} {@mark(gives)}", "  suppose: {@mark(gives.opposite())}"]
  for step in steps {
    lines += @explained(clues, "then:", step).map(line => "  {line}")
  }

  lines + ["  but: {@mark(last.gives.opposite())}"]
}

table symbol(has_tick: Bool, has_cross: Bool) -> Str {
  false | false => "."
  true  | false => "O"
  false | true  => "x"
  true  | true  => "!"
}

// Draws the usual staircase: people against houses and pets, and below that, pets against houses.
pub fn Names.grid(self, marks: Set<Mark>) -> List<Text> {
  size = @people.size
  houses = things(:house, size)
  pets = things(:pet, size)
  var rows: List<List<Text>> = [table_row("", @houses, @pets)]
  for person in things(:person, size) {
    rows.push(table_row(@name(person), cells(marks, person, houses), cells(marks, person, pets)))
  }

  rows.push([])
  for pet in pets {
    rows.push(table_row(@name(pet), cells(marks, pet, houses), []))
  }

  unicode.format_table(rows, []).lines().map(line => "{line}")
}

fn cells(marks: Set<Mark>, row: Thing, columns: [Thing]) -> List<Text> {
  columns.map(column => "{symbol(marks.has(tick(row, column)), marks.has(cross(row, column)))}")
}

fn table_row(heading: Str, left: [Text], right: [Text]) -> List<Text> {
  var row: List<Text> = [heading]
  row.extend(left)
  if not right.is_empty() { row.push("|") }
  row.extend(right)
  row
}
