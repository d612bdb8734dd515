// Puts clues, marks and grids into the puzzle's own words.
import unicode
import ./marks { Clue, Kind, Mark, Thing, cross, things, tick }

pub data Names { people: List<Text>, pets: List<Text>, houses: List<Text> }

fn Names.name(self, thing: Thing) -> Str {
  match thing.kind {
    :person => @people[thing.index]
    :pet => @pets[thing.index]
    :house => @houses[thing.index]
  }
}

table preposition(kind: Kind) -> Str {
  :person or :pet => "with"
  :house          => "in"
}

// The checker reads this back as the same clue.
pub fn Names.clue(self, clue: Clue) -> Text {
  match clue {
    :together(a, b) => "{@name(a)} is {preposition(b.kind)} {@name(b)}"
    :apart(a, b) => "{@name(a)} is not {preposition(b.kind)} {@name(b)}"
    :either(a, b, c) => "{@name(a)} is {preposition(b.kind)} {@name(b)} or {@name(c)}"
    :next_to(a, b) => "{@name(a)} is next to {@name(b)}"
    :left_of(a, b) => "{@name(a)} is left of {@name(b)}"
  }
}

pub fn Names.mark(self, mark: Mark) -> Text {
  Mark { first, second, is_tick } = mark
  @clue(if is_tick { :together(first, second) } else { :apart(first, second) })
}

// Lists the ticks and then the crosses, in the grid's order. A row's crosses share a line.
pub fn Names.list(self, marks: [Mark]) -> List<Text> {
  var lines = List<Text>()
  for row in marks.sorted_by(mark => mark.list_order()).chunks_by(row_of) {
    others = row[1..].map(mark => ", {@name(mark.second)}")
    lines.push(@mark(row[0]) + others.join(""))
  }

  lines
}

fn row_of(mark: Mark) -> (Bool, Int, Int, Int) {
  (not mark.is_tick, Int(mark.first.kind), mark.first.index, Int(mark.second.kind))
}

table symbol(has_tick: Bool, has_cross: Bool) -> Str {
  false | false => "."
  true  | false => "O"
  false | true  => "x"
  true  | true  => "!"
}

// Draws the usual staircase: people against houses and pets, and below that, pets against houses.
pub fn Names.grid(self, marks: Set<Mark>) -> List<Text> {
  size = @people.size
  houses = things(:house, size)
  pets = things(:pet, size)
  var rows: List<List<Text>> = [table_row("", @houses, @pets)]
  for person in things(:person, size) {
    rows.push(table_row(@name(person), cells(marks, person, houses), cells(marks, person, pets)))
  }

  rows.push([])
  for pet in pets {
    rows.push(table_row(@name(pet), cells(marks, pet, houses), []))
  }

  unicode.format_table(rows, []).lines().map(line => "{line}")
}

fn cells(marks: Set<Mark>, row: Thing, columns: [Thing]) -> List<Text> {
  columns.map(column => "{symbol(marks.has(tick(row, column)), marks.has(cross(row, column)))}")
}

fn table_row(heading: Str, left: [Text], right: [Text]) -> List<Text> {
  var row: List<Text> = [heading]
  row.extend(left)
  if not right.is_empty() { row.push("|") }
  row.extend(right)
  row
}
