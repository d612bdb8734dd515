// The commands on one puzzle. Every change goes to both the new grid and the old helper.
import ./changes { Tracker }
import ./comparison
import ./conflict { cannot_all_be_true, none_is_spare }
import ./hints
import ./marks { Clue, Mark, cross, tick }
import ./meaning { Answer }
import ./old_helper { Helper, OldHelper }
import ./puzzle { Puzzle, other_clues_stay }
import ./reach { is_within_reach }
import ./rules { Rule }
import ./search
import ./supposing { is_allowed, unbounded }
import ./withdrawals { Earned, State, Withdrawal, wait_on_all, waits_on, work_stays_safe }
import ./wording { Names }

// A line that can't be carried out.
pub data Refusal { message: Text }

pub type Session {
  names: Names,
  is_quiet: Bool,  // Whether to leave out the grid's changes, which give the answer away.
  helper: Helper,
  puzzle: Puzzle,
  sheet: Set<Mark> = Set(),  // The pupil's own marks, and the hints so far.
  earned: ProofOnly<List<Earned>> = proof_only([]),  // All of those, even if they were rubbed off.
  last_number: Int = 0,  // Numbers are never used again, so that an old one can't name a new clue.
  withdrawn: Map<Int, Withdrawal> = Map(),  // By the clue's number.
  tracker: Tracker,
  blamed: List<Int>? = none,  // The clues behind the contradiction, while there is one.
  pub readonly have_grids_differed: Bool = false,
}
  // However clues come and go, the ones that are blamed are still here, and can't all be true.
  claim if @blamed is some(numbers) { cannot_all_be_true(@puzzle, numbers) }
  claim if @blamed is some(numbers) { none_is_spare(@puzzle, numbers) }

  // Some are blamed whenever there's no answer.
  claim @blamed is not none or @puzzle.has_answer()

  // While the clues have an answer, the sheet's marks are all within reach of them.
  claim if @puzzle.has_answer() {
    every mark in @sheet { is_within_reach(@puzzle, mark) }
  }

  // Each mark that was earned is on the sheet, or waits on one of the clues that it was made with.
  claim every work in @earned {
    State { puzzle: @puzzle, withdrawn: @withdrawn, sheet: @sheet }.is_safe(work)
  }

  // Each number that has been given names a current clue or a withdrawn one, and never both. So a
  // new clue's number is above them all.
  claim @last_number >= 0
  claim every number: Int {
    (1 <= number <= @last_number) == (@puzzle.clues.has(number) or @withdrawn.has(number))
  }

  claim every number, _ in @withdrawn { not @puzzle.clues.has(number) }
  claim every method { @last_number >= old @last_number }

  // A difference between the grids is never forgotten.
  claim every method { @have_grids_differed or not old @have_grids_differed }

spec fn state_of(session: Session) -> State {
  State { puzzle: session.puzzle, withdrawn: session.withdrawn, sheet: session.sheet }
}

spec fn is_up_to_date(session: Session) -> Bool {
  session.is_quiet or session.blamed is not none or every mark: Mark {
    session.tracker.listed.has(mark) == session.puzzle.grid.has(mark)
  }
}

// No mark on the sheet is wrong, so nothing that was only supposed can have stayed there.
pub proof fn sheet_is_true(session: Session, answer: Answer) {
  require answer.solves(session.puzzle.size, session.puzzle.clues)

  claim every mark in session.sheet { answer.shows(mark) }

  reach.marks_within_reach_are_true(session.puzzle, answer)
}

// A mark is on the sheet whenever the clues that it was made with are all current.
pub proof fn no_work_is_lost(session: Session) {
  claim every work in session.earned {
    if work.puzzle.is_part_of(session.puzzle) { session.sheet.has(work.mark) }
  }
}

pub fn Session.new(take names: Names, is_quiet: Bool = false) -> Session {
  claim if succeeds { is_up_to_date(result) }

  helper = Helper.open(names.people + names.pets + names.houses) catch e {
    fail Refusal { message: e.message }
  }

  puzzle = Puzzle.new(names.people.size)
  Session { names, is_quiet, helper, tracker: Tracker.new(puzzle.grid), puzzle }
}

// Carries out a command, and returns the lines to print.
pub fn Session.run(edit self, command: Str, rest: Str) -> List<Text> {
  // A line that's refused changes nothing.
  claim if fails { identical(self, old self) }

  // Only `add` and `restore` bring a clue. `add` brings the one that the checker read.
  claim every number, clue in @puzzle.clues {
    (old @puzzle.clues).get(number) == clue
      or (command == "add" and number == @last_number)
      or (command == "restore" and rest.to_int() == number)
  }

  claim command == "add" or @last_number == old @last_number

  claim every OldHelper.check returned clue {
    command != "add"
      or (@last_number > old @last_number and @puzzle.clues.get(@last_number) == clue)
  }

  // `withdraw` takes back the clue that it names, and nothing else ever goes.
  claim every number, _ in old @puzzle.clues {
    @puzzle.clues.has(number) != (command == "withdraw" and rest.to_int() == number)
  }

  // A withdrawn clue is kept as it was.
  claim every number, kept in @withdrawn {
    (old @withdrawn).get(number)?.clue == kept.clue or (old @puzzle.clues).get(number) == kept.clue
  }

  // A mark that's rubbed off, or that a restore leaves off, waits on every withdrawn clue from then
  // on. No other mark does.
  claim every number, kept in @withdrawn {
    every mark: Mark {
      kept.waiting.has(mark)
        == (waits_on(old @withdrawn, number, mark)
          or (not @sheet.has(mark)
            and ((old @sheet).has(mark)
              or (command == "restore"
                and rest.to_int() is some(restored)
                and waits_on(old @withdrawn, restored, mark)))))
    }
  }

  // `restore` brings back the clue that it names, with the marks that wait on it and may go back.
  claim if command == "restore" {
    if rest.to_int() is some(number) and (old @withdrawn).get(number) is some(kept) {
      succeeds and @puzzle.clues.get(number) == kept.clue and every mark: Mark {
        @sheet.has(mark)
          == ((old @sheet).has(mark)
            or (kept.waiting.has(mark) and (@blamed is not none or is_within_reach(@puzzle, mark))))
      }
    } else {
      fails
    }
  }

  // Each new hint or mark counts as earned, and goes on doing so.
  claim every work in old @earned { @earned.has(work) }
  claim if command is "hint" | "mark" {
    every mark in @sheet {
      (old @sheet).has(mark) or @earned.has(Earned { mark, puzzle: @puzzle })
    }
  }

  // A withdrawal puts nothing on the sheet.
  claim if command == "withdraw" {
    every mark in @sheet { (old @sheet).has(mark) }
  }

  // No command costs the pupil a mark that's still within reach, or any during a contradiction.
  claim every mark in old @sheet {
    @sheet.has(mark) == (@blamed is not none or is_within_reach(@puzzle, mark))
  }

  // The old helper gets each addition and withdrawal that the puzzle does, and no others.
  claim every number, clue in @puzzle.clues {
    (old @puzzle.clues).get(number) == clue or OldHelper.add(number: number, clue: clue) called
  }

  claim every number, _ in old @puzzle.clues {
    @puzzle.clues.has(number) or OldHelper.withdraw(number: number) called
  }

  claim every OldHelper.add(_, number, clue) returned _ {
    not (old @puzzle.clues).has(number) and @puzzle.clues.get(number) == clue
  }

  claim every OldHelper.withdraw(_, number) returned _ {
    (old @puzzle.clues).has(number) and not @puzzle.clues.has(number)
  }

  claim OldHelper.add.calls.size + OldHelper.withdraw.calls.size <= 1

  // After each one, the grids are compared, and a difference is noted.
  claim after OldHelper.add returned _ { OldHelper.ruled_out called }
  claim after OldHelper.withdraw returned _ { OldHelper.ruled_out called }
  claim every OldHelper.ruled_out returned pairs {
    @have_grids_differed == (old @have_grids_differed or not comparison.agree(@puzzle.grid, pairs))
  }

  // The lists of changes only fall behind the grid during a contradiction.
  claim if is_up_to_date(old self) { is_up_to_date(self) }

  match (command, rest) {
    ("add", _) => @run_add(@checked(rest))
    ("withdraw", _) => @run_withdraw(@current_number(rest))
    ("restore", _) => @run_restore(@withdrawn_number(rest))
    ("clues", "") => @run_clues()
    ("grid", "") => @run_grid()
    ("check", "") => @run_check()
    ("why", _) => @run_why(@checked_mark(rest))
    ("hint", "") => @run_hint()
    ("mark", _) => @run_mark(@checked_mark(rest))
    ("sheet", "") => @draw(@sheet)
    else => fail Refusal {
      message: "expected add CLUE, withdraw NUMBER, restore NUMBER, why MARK, mark MARK, hint, sheet, grid, clues or check",
    }
  }
}

// Withdrawing a clue and restoring it straight away leaves the clues, the grid and the sheet as
// they were. This is only here to be proved.
pub fn restoring_undoes_a_withdrawal(edit session: Session, number: Str) {
  claim if number.to_int() is some(current) and (old session.puzzle.clues).has(current) { succeeds }
  claim session.puzzle.clues == old session.puzzle.clues and session.sheet == old session.sheet
  claim every mark: Mark {
    session.puzzle.grid.has(mark) == (old session.puzzle.grid).has(mark)
  }

  _ = session.run("withdraw", number)
  spec between = session
  spec current = number.to_int() else 0
  prove (old session.puzzle.clues).has(current) and not (old session.withdrawn).has(current)
  prove between.withdrawn.has(current)
  spec erased = between.withdrawn[current].waiting
  prove every mark: Mark {
    (old session.sheet).has(mark) == (between.sheet.has(mark) or erased.has(mark))
  }

  _ = session.run("restore", number)
  prove every mark: Mark {
    session.sheet.has(mark)
      == (between.sheet.has(mark)
        or (erased.has(mark)
          and (session.blamed is not none or is_within_reach(session.puzzle, mark))))
  }

  prove every other: Int {
    session.puzzle.clues.get(other) == (old session.puzzle.clues).get(other)
  }

  proof puzzle.same_clues_give_the_same_grid(old session.puzzle, session.puzzle)
  proof reach.more_clues_reach_further(old session.puzzle, session.puzzle)

  // Unless there's a contradiction, the old marks were all within reach, so none stays off.
  prove session.blamed is not none or (old session.puzzle).has_answer()
  prove every mark in old session.sheet { session.sheet.has(mark) }
  prove every mark in session.sheet { (old session.sheet).has(mark) }
}

fn Session.checked(self, text: Str) -> Clue {
  @helper.check(text) catch e { fail Refusal { message: e.message } }
}

fn Session.checked_mark(self, text: Str) -> Mark {
  match @checked(text) {
    :together(a, b) => tick(a, b)
    :apart(a, b) => cross(a, b)
    else => fail Refusal { message: "a mark is A is with B, or A is not with B" }
  }
}

fn Session.current_number(self, text: Str) -> Int {
  number = text.to_int() else fail Refusal { message: "withdraw takes the number of a clue" }
  if not @puzzle.clues.has(number) { fail Refusal { message: "there's no clue {number}" } }
  number
}

fn Session.withdrawn_number(self, text: Str) -> Int {
  number = text.to_int() else fail Refusal { message: "restore takes the number of a clue" }
  if @puzzle.clues.has(number) {
    fail Refusal { message: "clue {number} hasn't been withdrawn" }
  }

  if not @withdrawn.has(number) { fail Refusal { message: "there's no clue {number}" } }
  number
}

fn Session.run_add(edit self, clue: Clue) -> List<Text> {
  claim @last_number == old @last_number + 1 and @puzzle.clues.get(@last_number) == clue
  claim other_clues_stay(old @puzzle, @puzzle, @last_number)
  claim is_up_to_date(self)

  @last_number += 1
  @puzzle.add(@last_number, clue)
  proof reach.more_clues_reach_further(old @puzzle, @puzzle)
  @helper.add(@last_number, clue)
  @blamed = conflict.find(@puzzle)
  var lines: List<Text> = ["Added {@names.numbered(@puzzle.clues, @last_number)}"]
  lines + @report_change()
}

fn Session.run_withdraw(edit self, number: Int) -> List<Text> {
  claim other_clues_stay(old @puzzle, @puzzle, number)

  var lines: List<Text> = ["Withdrew {@names.numbered(@puzzle.clues, number)}"]
  erased = @take_back(number)
  @helper.withdraw(number)
  lines + @report_change() + @names.labeled("Rubbed off the sheet:", erased.keys())
}

// Returns the marks that were rubbed off.
fn Session.take_back(edit self, number: Int) -> Set<Mark> {
  claim not @puzzle.clues.has(number)
  claim other_clues_stay(old @puzzle, @puzzle, number)

  claim every mark: Mark {
    @sheet.has(mark)
      == ((old @sheet).has(mark) and (@blamed is not none or is_within_reach(@puzzle, mark)))
  }

  claim @withdrawn.get(number) is some(kept) and (old @puzzle.clues).get(number) == kept.clue
  claim every other, kept in @withdrawn {
    other == number or (old @withdrawn).get(other)?.clue == kept.clue
  }

  claim every other, kept in @withdrawn {
    every mark: Mark {
      kept.waiting.has(mark)
        == (waits_on(old @withdrawn, other, mark)
          or ((old @sheet).has(mark) and not @sheet.has(mark)))
    }
  }

  clue = @puzzle.clues[number]
  @puzzle.withdraw(number)
  if @blamed is not none { @blamed = conflict.find(@puzzle) }

  // Nothing is rubbed off during a contradiction. The withdrawal that ends it catches up.
  erased = if @blamed is none { @sheet.difference(reach.among(@puzzle, @sheet)) } else { Set() }
  @sheet.remove_all(erased)
  @withdrawn[number] = Withdrawal { clue, waiting: Set() }
  wait_on_all(edit @withdrawn, erased)
  spec after = State { puzzle: @puzzle, withdrawn: @withdrawn, sheet: @sheet }
  proof work_stays_safe(@earned, state_of(old self), after)
  erased
}

fn Session.run_restore(edit self, number: Int) -> List<Text> {
  claim other_clues_stay(old @puzzle, @puzzle, number)

  returned = @bring_back(number)
  @helper.add(number, @puzzle.clues[number])
  var lines: List<Text> = ["Restored {@names.numbered(@puzzle.clues, number)}"]
  lines + @report_change() + @names.labeled("Back on the sheet:", returned.keys())
}

// Returns the marks that went back on the sheet.
fn Session.bring_back(edit self, number: Int) -> Set<Mark> {
  claim (old @withdrawn).get(number) is some(kept)
    and @puzzle.clues.get(number) == kept.clue
    and every mark: Mark {
      @sheet.has(mark)
        == ((old @sheet).has(mark)
          or (kept.waiting.has(mark) and (@blamed is not none or is_within_reach(@puzzle, mark))))
    }

  claim other_clues_stay(old @puzzle, @puzzle, number)

  claim every other, kept in @withdrawn { (old @withdrawn).get(other)?.clue == kept.clue }
  claim every other, kept in @withdrawn {
    every mark: Mark {
      kept.waiting.has(mark)
        == (waits_on(old @withdrawn, other, mark)
          or (waits_on(old @withdrawn, number, mark) and not @sheet.has(mark)))
    }
  }

  Withdrawal { clue, waiting } = @withdrawn.swap_remove(number) else panic("the clue was withdrawn")
  @puzzle.add(number, clue)
  proof reach.more_clues_reach_further(old @puzzle, @puzzle)
  @blamed = conflict.find(@puzzle)

  // A mark may also need a clue that's still withdrawn, and then it goes on waiting. During a
  // contradiction they all go back, and the withdrawal that ends it catches up.
  missing = waiting.difference(@sheet)
  returning = if @blamed is none { reach.among(@puzzle, missing) } else { missing }
  @sheet.add_all(returning)
  left_off = waiting.difference(@sheet)
  prove every mark: Mark {
    left_off.has(mark) == (waits_on(old @withdrawn, number, mark) and not @sheet.has(mark))
  }

  wait_on_all(edit @withdrawn, left_off)
  spec after = State { puzzle: @puzzle, withdrawn: @withdrawn, sheet: @sheet }
  proof work_stays_safe(@earned, state_of(old self), after)
  returning
}

fn Session.report_change(edit self) -> List<Text> {
  claim is_up_to_date(self)

  differences = @compare_grids()

  // Almost anything follows from a contradiction, so changes aren't listed until it's gone.
  lines = @warning() else @grid_changes()
  lines + differences
}

// The warning, while there's a contradiction.
fn Session.warning(self) -> List<Text>? { @names.contradiction(@puzzle.clues, try @blamed) }

fn Session.grid_changes(edit self) -> List<Text> {
  if @is_quiet { [] } else { @names.changes(@tracker.catch_up(@puzzle)) }
}

fn Session.compare_grids(edit self) -> List<Text> {
  difference = comparison.of(@puzzle.grid, @helper.ruled_out())
  if not difference.is_empty() { @have_grids_differed = true }
  @names.difference(difference)
}

fn Session.run_clues(self) -> List<Text> {
  if @puzzle.clues.is_empty() { return ["There are no clues."] }
  @puzzle.clues.keys().sorted().map(number => @names.numbered(@puzzle.clues, number))
}

// No mark can be trusted during a contradiction, so every drawing then ends with the warning.
fn Session.draw(self, marks: Set<Mark>) -> List<Text> { @names.grid(marks) + (@warning() else []) }

fn Session.run_grid(edit self) -> List<Text> {
  drawing = @draw(@puzzle.grid.marks())
  differences = @compare_grids()
  if differences.is_empty() { drawing + ["The old helper agrees."] } else { drawing + differences }
}

fn Session.run_check(self) -> List<Text> {
  if @warning() is some(lines) { return lines }
  var trial = copy @puzzle
  if search.count_answers(edit trial, 2) > 1 { return ["The clues have more than one answer."] }
  ["The clues have exactly one answer.", @difficulty()]
}

fn Session.difficulty(self) -> Text {
  if @is_full(@puzzle.grid.marks()) { return "Hints solve it without supposing." }
  if @is_full(reach.of(@puzzle).marks()) { return "Hints solve it by supposing." }
  "Hints can't finish it."
}

// There's one mark to a cell, since the clues have an answer.
fn Session.is_full(self, marks: Set<Mark>) -> Bool { marks.size == 3 * @puzzle.size * @puzzle.size }

fn Session.run_why(self, mark: Mark) -> List<Text> {
  steps = if @blamed is none {
    reach.steps_to(@puzzle, mark)
  } else {
    @puzzle.grid.trail.steps_behind([mark])
  }

  if steps.is_empty() { ["That isn't in the grid."] } else { @names.steps(@puzzle.clues, steps) }
}

fn Session.run_hint(edit self) -> List<Text> {
  // Whatever it puts on the sheet is one step from what was there already.
  claim every mark in @sheet {
    (old @sheet).has(mark) or any step: Rule {
      is_allowed(@puzzle.grid.rules, @puzzle.size, step)
        and step.gives == mark
        and every need in step.needs { (old @sheet).has(need) }
    }
  }

  claim every mark in old @sheet { @sheet.has(mark) }
  claim if @blamed is not none { @sheet == old @sheet }

  // Only a contradiction keeps it from adding a mark, while more are within reach.
  claim if @blamed is none and @sheet == old @sheet {
    every mark: Mark { @sheet.has(mark) == is_within_reach(@puzzle, mark) }
  }

  if @warning() is some(lines) { return lines }
  proof reach.no_clash_is_within_reach(@puzzle, unbounded(@sheet))
  step = hints.next(@puzzle, @sheet) else {
    if @is_full(@sheet) { return ["The puzzle is solved!"] }
    return ["No hint: supposing gives nothing more."]
  }

  proof reach.step_stays_within_reach(@puzzle, step)
  @earn(step.gives)
  @names.explained(@puzzle.clues, "Hint:", step)
}

fn Session.run_mark(edit self, mark: Mark) -> List<Text> {
  claim every other: Mark {
    @sheet.has(other)
      == ((old @sheet).has(other)
        or (other == mark and @blamed is none and is_within_reach(@puzzle, mark)))
  }

  // It's earned with these clues, even if it was on the sheet already.
  claim if @blamed is none and @sheet.has(mark) { @earned.has(Earned { mark, puzzle: @puzzle }) }

  if @warning() is some(lines) { return lines }
  reached = reach.among(@puzzle, Set.of([mark, mark.opposite()]))
  if reached.has(mark) {
    @earn(mark)
    return ["Marked: {@names.mark(mark)}"]
  }

  if reached.has(mark.opposite()) { return ["Not marked: the clues say otherwise."] }
  ["Not marked: the hints don't reach that."]
}

fn Session.earn(edit self, mark: Mark) {
  proved require is_within_reach(@puzzle, mark)

  @sheet.add(mark)
  @earned = proof_only(@earned + [Earned { mark, puzzle: @puzzle }])
}
