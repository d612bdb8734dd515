// The commands on one puzzle. Every change goes to both the workbook and the old helper.
part round_trip

import ./changes { Tracker }
import ./comparison
import ./hints
import ./marks { Clue, Mark, cross, tick }
import ./old_helper { Helper, OldHelper }
import ./puzzle
import ./reach { is_within_reach }
import ./rules { Rule }
import ./search
import ./supposing { is_allowed, unbounded }
import ./withdrawals { waits_on }
import ./wording { Names }
import ./workbook { Earned, Workbook }

// A line that can't be carried out.
pub data Refusal { message: Text }

pub type Session {
  names: Names,
  is_quiet: Bool,  // Whether to leave out the grid's changes, which give the answer away.
  helper: Helper,
  book: Workbook,
  tracker: Tracker,
  pub readonly have_grids_differed: Bool = false,
}
  claim every method { @book.last_number >= old @book.last_number }

  // A difference between the grids is never forgotten.
  claim every method { @have_grids_differed or not old @have_grids_differed }

spec fn is_up_to_date(session: Session) -> Bool {
  session.is_quiet or session.book.blamed is not none or every mark: Mark {
    session.tracker.listed.has(mark) == session.book.puzzle.grid.has(mark)
  }
}

pub fn Session.new(take names: Names, is_quiet: Bool = false) -> Session {
  claim if succeeds { is_up_to_date(result) }

  helper = Helper.open(names.people + names.pets + names.houses) catch e {
    fail Refusal { message: e.message }
  }

  book = Workbook.new(names.people.size)
  Session { names, is_quiet, helper, tracker: Tracker.new(book.puzzle.grid), book }
}

// Carries out a command, and returns the lines to print.
pub fn Session.run(edit self, command: Str, rest: Str) -> List<Text> {
  // A line that's refused changes nothing.
  claim if fails { identical(self, old self) }

  // Only `add` and `restore` bring a clue. `add` brings the one that the checker read.
  claim every number, clue in @book.puzzle.clues {
    (old @book.puzzle.clues).get(number) == clue
      or (command == "add" and number == @book.last_number)
      or (command == "restore" and rest.to_int() == number)
  }

  claim command == "add" or @book.last_number == old @book.last_number

  claim every OldHelper.check returned clue {
    command != "add"
      or (@book.last_number > old @book.last_number
        and @book.puzzle.clues.get(@book.last_number) == clue)
  }

  // `withdraw` takes back the clue that it names, and nothing else ever goes.
  claim every number, _ in old @book.puzzle.clues {
    @book.puzzle.clues.has(number) != (command == "withdraw" and rest.to_int() == number)
  }

  // A withdrawn clue is kept as it was.
  claim every number, kept in @book.withdrawn {
    (old @book.withdrawn).get(number)?.clue == kept.clue
      or (old @book.puzzle.clues).get(number) == kept.clue
  }

  // A mark that's rubbed off, or that a restore leaves off, waits on every withdrawn clue from then
  // on. No other mark does.
  claim every number, kept in @book.withdrawn {
    every mark: Mark {
      kept.waiting.has(mark)
        == (waits_on(old @book.withdrawn, number, mark)
          or (not @book.sheet.has(mark)
            and ((old @book.sheet).has(mark)
              or (command == "restore"
                and rest.to_int() is some(restored)
                and waits_on(old @book.withdrawn, restored, mark)))))
    }
  }

  // `restore` brings back the clue that it names, with the marks that wait on it and may go back.
  claim if command == "restore" {
    if rest.to_int() is some(number) and (old @book.withdrawn).get(number) is some(kept) {
      succeeds and @book.puzzle.clues.get(number) == kept.clue and every mark: Mark {
        @book.sheet.has(mark)
          == ((old @book.sheet).has(mark)
            or (kept.waiting.has(mark)
              and (@book.blamed is not none or is_within_reach(@book.puzzle, mark))))
      }
    } else {
      fails
    }
  }

  // Each new hint or mark counts as earned, and goes on doing so.
  claim every work in old @book.earned { @book.earned.has(work) }
  claim if command is "hint" | "mark" {
    every mark in @book.sheet {
      (old @book.sheet).has(mark) or @book.earned.has(Earned { mark, puzzle: @book.puzzle })
    }
  }

  // A withdrawal puts nothing on the sheet.
  claim if command == "withdraw" {
    every mark in @book.sheet { (old @book.sheet).has(mark) }
  }

  // No command costs the pupil a mark that's still within reach, or any during a contradiction.
  claim every mark in old @book.sheet {
    @book.sheet.has(mark) == (@book.blamed is not none or is_within_reach(@book.puzzle, mark))
  }

  // The old helper gets each addition and withdrawal that the puzzle does, and no others.
  claim every number, clue in @book.puzzle.clues {
    (old @book.puzzle.clues).get(number) == clue or OldHelper.add(number: number, clue: clue) called
  }

  claim every number, _ in old @book.puzzle.clues {
    @book.puzzle.clues.has(number) or OldHelper.withdraw(number: number) called
  }

  claim every OldHelper.add(_, number, clue) returned _ {
    not (old @book.puzzle.clues).has(number) and @book.puzzle.clues.get(number) == clue
  }

  claim every OldHelper.withdraw(_, number) returned _ {
    (old @book.puzzle.clues).has(number) and not @book.puzzle.clues.has(number)
  }

  claim OldHelper.add.calls.size + OldHelper.withdraw.calls.size <= 1

  // After each one, the grids are compared, and a difference is noted.
  claim after OldHelper.add returned _ { OldHelper.ruled_out called }
  claim after OldHelper.withdraw returned _ { OldHelper.ruled_out called }
  claim every OldHelper.ruled_out returned pairs {
    @have_grids_differed
      == (old @have_grids_differed or not comparison.agree(@book.puzzle.grid, pairs))
  }

  // The lists of changes only fall behind the grid during a contradiction.
  claim if is_up_to_date(old self) { is_up_to_date(self) }

  match (command, rest) {
    ("add", _) => @run_add(@checked(rest))
    ("withdraw", _) => @run_withdraw(@current_number(rest))
    ("restore", _) => @run_restore(@withdrawn_number(rest))
    ("clues", "") => @run_clues()
    ("grid", "") => @run_grid()
    ("check", "") => @run_check()
    ("why", _) => @run_why(@checked_mark(rest))
    ("hint", "") => @run_hint()
    ("mark", _) => @run_mark(@checked_mark(rest))
    ("sheet", "") => @draw(@book.sheet)
    else => fail Refusal {
      message: "expected add CLUE, withdraw NUMBER, restore NUMBER, why MARK, mark MARK, hint, sheet, grid, clues or check",
    }
  }
}

fn Session.run_add(edit self, clue: Clue) -> List<Text> {
  claim is_up_to_date(self)

  number = @book.add(clue)
  @helper.add(number, clue)
  var lines: List<Text> = ["Added {@numbered(number)}"]
  lines + @report_change()
}

fn Session.run_withdraw(edit self, number: Int) -> List<Text> {
  var lines: List<Text> = ["Withdrew {@numbered(number)}"]
  rubbed_off = @book.withdraw(number)
  @helper.withdraw(number)
  lines + @report_change() + @names.labeled("Rubbed off the sheet:", rubbed_off.keys())
}

fn Session.run_restore(edit self, number: Int) -> List<Text> {
  returned = @book.restore(number)
  @helper.add(number, @book.puzzle.clues[number])
  var lines: List<Text> = ["Restored {@numbered(number)}"]
  lines + @report_change() + @names.labeled("Back on the sheet:", returned.keys())
}

fn Session.run_clues(self) -> List<Text> {
  if @book.puzzle.clues.is_empty() { return ["There are no clues."] }
  @book.puzzle.clues.keys().sorted().map(number => @numbered(number))
}

fn Session.run_grid(edit self) -> List<Text> {
  drawing = @draw(@book.puzzle.grid.marks())
  differences = @compare_grids()
  if differences.is_empty() { drawing + ["The old helper agrees."] } else { drawing + differences }
}

fn Session.run_check(self) -> List<Text> {
  if @warning() is some(lines) { return lines }
  var trial = copy @book.puzzle
  if search.count_answers(edit trial, 2) > 1 { return ["The clues have more than one answer."] }
  ["The clues have exactly one answer.", @difficulty()]
}

fn Session.run_why(self, mark: Mark) -> List<Text> {
  steps = if @book.blamed is none {
    reach.steps_to(@book.puzzle, mark)
  } else {
    @book.puzzle.grid.trail.steps_behind([mark])
  }

  if steps.is_empty() {
    ["That isn't in the grid."]
  } else {
    @names.steps(@book.puzzle.clues, steps)
  }
}

fn Session.run_hint(edit self) -> List<Text> {
  // Whatever it puts on the sheet is one step from what was there already.
  claim every mark in @book.sheet {
    (old @book.sheet).has(mark) or any step: Rule {
      is_allowed(@book.puzzle.grid.rules, @book.puzzle.size, step)
        and step.gives == mark
        and every need in step.needs { (old @book.sheet).has(need) }
    }
  }

  claim every mark in old @book.sheet { @book.sheet.has(mark) }
  claim if @book.blamed is not none { @book.sheet == old @book.sheet }

  // Only a contradiction keeps it from adding a mark, while more are within reach.
  claim if @book.blamed is none and @book.sheet == old @book.sheet {
    every mark: Mark { @book.sheet.has(mark) == is_within_reach(@book.puzzle, mark) }
  }

  if @warning() is some(lines) { return lines }
  proof reach.no_clash_is_within_reach(@book.puzzle, unbounded(@book.sheet))
  step = hints.next(@book.puzzle, @book.sheet) else {
    if @is_full(@book.sheet) { return ["The puzzle is solved!"] }
    return ["No hint: supposing gives nothing more."]
  }

  proof reach.step_stays_within_reach(@book.puzzle, step)
  @book.earn(step.gives)
  @names.explained(@book.puzzle.clues, "Hint:", step)
}

fn Session.run_mark(edit self, mark: Mark) -> List<Text> {
  claim every other: Mark {
    @book.sheet.has(other)
      == ((old @book.sheet).has(other)
        or (other == mark and @book.blamed is none and is_within_reach(@book.puzzle, mark)))
  }

  // It's earned with these clues, even if it was on the sheet already.
  claim if @book.blamed is none and @book.sheet.has(mark) {
    @book.earned.has(Earned { mark, puzzle: @book.puzzle })
  }

  if @warning() is some(lines) { return lines }
  reached = reach.among(@book.puzzle, Set.of([mark, mark.opposite()]))
  if reached.has(mark) {
    @book.earn(mark)
    return ["Marked: {@names.mark(mark)}"]
  }

  if reached.has(mark.opposite()) { return ["Not marked: the clues say otherwise."] }
  ["Not marked: the hints don't reach that."]
}

fn Session.checked(self, text: Str) -> Clue {
  @helper.check(text) catch e { fail Refusal { message: e.message } }
}

fn Session.checked_mark(self, text: Str) -> Mark {
  match @checked(text) {
    :together(a, b) => tick(a, b)
    :apart(a, b) => cross(a, b)
    else => fail Refusal { message: "a mark is A is with B, or A is not with B" }
  }
}

fn Session.current_number(self, text: Str) -> Int {
  number = text.to_int() else fail Refusal { message: "withdraw takes the number of a clue" }
  if not @book.puzzle.clues.has(number) { fail Refusal { message: "there's no clue {number}" } }
  number
}

fn Session.withdrawn_number(self, text: Str) -> Int {
  number = text.to_int() else fail Refusal { message: "restore takes the number of a clue" }
  if @book.puzzle.clues.has(number) {
    fail Refusal { message: "clue {number} hasn't been withdrawn" }
  }

  if not @book.withdrawn.has(number) { fail Refusal { message: "there's no clue {number}" } }
  number
}

fn Session.report_change(edit self) -> List<Text> {
  claim is_up_to_date(self)

  differences = @compare_grids()

  // Almost anything follows from a contradiction, so changes aren't listed until it's gone.
  lines = @warning() else @grid_changes()
  lines + differences
}

fn Session.grid_changes(edit self) -> List<Text> {
  if @is_quiet { [] } else { @names.changes(@tracker.catch_up(@book.puzzle)) }
}

fn Session.compare_grids(edit self) -> List<Text> {
  difference = comparison.of(@book.puzzle.grid, @helper.ruled_out())
  if not difference.is_empty() { @have_grids_differed = true }
  @names.difference(difference)
}

// No mark can be trusted during a contradiction, so every drawing then ends with the warning.
fn Session.draw(self, marks: Set<Mark>) -> List<Text> { @names.grid(marks) + (@warning() else []) }

// The warning, while there's a contradiction.
fn Session.warning(self) -> List<Text>? {
  @names.contradiction(@book.puzzle.clues, try @book.blamed)
}

fn Session.numbered(self, number: Int) -> Text { @names.numbered(@book.puzzle.clues, number) }

fn Session.difficulty(self) -> Text {
  if @is_full(@book.puzzle.grid.marks()) { return "Hints solve it without supposing." }
  if @is_full(reach.of(@book.puzzle).marks()) { return "Hints solve it by supposing." }
  "Hints can't finish it."
}

// There's one mark to a cell, since the clues have an answer.
fn Session.is_full(self, marks: Set<Mark>) -> Bool {
  marks.size == 3 * @book.puzzle.size * @book.puzzle.size
}
