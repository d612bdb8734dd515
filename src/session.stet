// The commands on one puzzle. Every change goes to both the new grid and the old helper.
import ./conflict
import ./marks { Clue, Mark, cross }
import ./old_helper { Helper }
import ./puzzle { Puzzle }
import ./wording { Names }

// A line that can't be carried out.
pub data Refusal { message: Text }

pub type Session {
  names: Names,
  helper: Helper,
  puzzle: Puzzle,
  last_number: Int = 0,  // Numbers are never used again, so that an old one can't name a new clue.
  reported: Set<Mark>,   // The grid as of the last list of changes.
  pub readonly have_grids_differed: Bool = false,
}

pub fn Session.new(take names: Names) -> Session {
  helper = Helper.open(names.people + names.pets + names.houses) catch e {
    fail Refusal { message: e.message }
  }

  puzzle = Puzzle.new(names.people.size)
  Session { names, helper, reported: puzzle.grid.marks(), puzzle }
}

// Carries out a command, and returns the lines to print.
pub fn Session.run(edit self, command: Str, rest: Str) -> List<Text> {
  match (command, rest) {
    ("add", _) => @add(@checked(rest))
    ("withdraw", _) => @withdraw(@clue_number(rest))
    ("clues", "") => @list_clues()
    ("grid", "") => @draw_grid()
    else => fail Refusal { message: "expected add CLUE, withdraw NUMBER, clues or grid" }
  }
}

fn Session.checked(self, text: Str) -> Clue {
  @helper.check(text) catch e { fail Refusal { message: e.message } }
}

fn Session.clue_number(self, text: Str) -> Int {
  number = text.to_int() else fail Refusal { message: "withdraw takes the number of a clue" }
  if not @puzzle.clues.has(number) { fail Refusal { message: "there's no clue {number}" } }
  number
}

fn Session.add(edit self, clue: Clue) -> List<Text> {
  @last_number += 1
  @puzzle.add(@last_number, clue)
  @helper.add(@last_number, clue)
  var lines: List<Text> = ["Added {@numbered(@last_number)}"]
  lines + @report_change([])
}

fn Session.withdraw(edit self, number: Int) -> List<Text> {
  var lines: List<Text> = ["Withdrew {@numbered(number)}"]
  survivors = @puzzle.withdraw(number)
  @helper.withdraw(number)
  lines + @report_change(survivors)
}

fn Session.numbered(self, number: Int) -> Text {
  "clue {number}: {@names.clue(@puzzle.clues[number])}"
}

fn Session.labeled(self, label: Str, marks: [Mark]) -> List<Text> {
  @names.list(marks).map(line => "  {label} {line}")
}

fn Session.report_change(edit self, survivors: [Mark]) -> List<Text> {
  differences = @differences()
  if not differences.is_empty() { @have_grids_differed = true }

  // Almost anything follows from a contradiction, so changes aren't listed until it's gone.
  lines = if @puzzle.has_clash() { @contradiction() } else { @grid_changes(survivors) }
  lines + differences
}

fn Session.contradiction(self) -> List<Text> {
  var lines: List<Text> = ["Contradiction! These clues can't all be true:"]
  lines + conflict.behind_clash(@puzzle).map(number => "  {@numbered(number)}")
}

fn Session.grid_changes(edit self, survivors: [Mark]) -> List<Text> {
  before = replace(edit @reported, @puzzle.grid.marks())
  lines = @labeled("+", @reported.difference(before).keys())
    + @labeled("-", before.difference(@reported).keys())
    + @labeled("=", survivors.filter(mark => before.has(mark)))

  if lines.is_empty() { ["  The grid is unchanged."] } else { lines }
}

// The old helper has no ticks, so only the crosses can be compared.
fn Session.differences(self) -> List<Text> {
  theirs = Set.of(@helper.ruled_out().map(((a, b)) => cross(a, b)))
  ours = @puzzle.grid.marks().filter(mark => not mark.is_tick)
  @labeled("Only in the old helper's grid:", theirs.difference(ours).keys())
    + @labeled("Only in the new grid:", ours.difference(theirs).keys())
}

fn Session.list_clues(self) -> List<Text> {
  if @puzzle.clues.is_empty() { return ["There are no clues."] }
  @puzzle.clues.keys().map(number => @numbered(number))
}

fn Session.draw_grid(self) -> List<Text> {
  var drawing = @names.grid(@puzzle.grid.marks())
  if @puzzle.has_clash() { drawing += @contradiction() }
  differences = @differences()
  if differences.is_empty() { drawing + ["The old helper agrees."] } else { drawing + differences }
}
