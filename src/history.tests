// Plays random histories through a script, and holds all that it prints to what a user could work
// out from the lines so far, from a fresh puzzle and by brute force.
import random
import ./fixtures { Secret, draw_secret, hard_puzzle, puzzle_of }
import ./marks { Clue, Mark, cross, things, tick }
import ./model { Answer, all_answers, all_clues, check_blame }
import ./puzzle { Puzzle }
import ./reading {
  Move, Step, Supposition, clue_text, drawing_height, drawn, listed, mark_text, moves_in,
  name_lines,
}
import ./script { Script }
import ./solver { cells, clash_after, quickest_clash, round_after, within_reach }

type User {
  size: Size,
  answers: List<Answer>,  // All of them, whatever the clues are.
  script: Script,
  quiet_script: Script,  // This gets the same lines.
  clues: Map<Int, Clue> = Map(),
  last_number: Int = 0,
  grid: Set<Mark>,                          // As the lists of changes have told it.
  relied_on: Map<Mark, List<Int>> = Map(),  // The clues that `why` named for each of those marks.
  fresh: Puzzle,                            // Built from the current clues alone.
  reached: Set<Mark>? = none,
  blame: List<Text>? = none,  // The report of the contradiction, while there is one.
  sheet: Set<Mark> = Set(),   // The hints and accepted marks, less those that were rubbed off.

  // Each hint and accepted mark, with the numbers of the clues that there were then.
  earned: List<(Mark, List<Int>)> = [],

  withdrawn: Map<Int, Clue> = Map(),  // Each clue that has ever been withdrawn.
  waits: Set<(Mark, Int)> = Set(),    // Each mark that waits on a clue, with that clue's number.
}

fn User.new(size: Size) -> User {
  var user = User {
    size,
    answers: all_answers(size),
    script: Script.new(),
    quiet_script: Script.new(is_quiet: true),
    grid: Puzzle.new(size).grid.marks(),
    fresh: Puzzle.new(size),
  }

  for line in name_lines(size) { expect user.say(line) == [] }
  user
}

fn is_grid_change(line: Str) -> Bool {
  line == "  The grid is unchanged." or ["+", "-", "="].any(label => line.starts_with("  {label} "))
}

fn User.say(edit self, line: Str) -> List<Text> {
  reply = @script.run(line)
  expect @quiet_script.run(line) == reply.filter(printed => not is_grid_change(printed))
  reply
}

// For a command that shows marks or speaks for the clues. Its reply has to name the clues behind a
// contradiction exactly when there is one. Only `why` is let off.
fn User.consult(edit self, line: Str) -> List<Text> {
  reply = @say(line)
  start = reply.find_where(printed => printed.starts_with("Contradiction!")) else reply.size
  expect reply[start..].filter(printed => printed != "The old helper agrees.") == (@blame else [])
  reply
}

fn User.answer_count(self) -> Int {
  @answers.count(answer => @clues.all((_, clue) => answer.fits(clue)))
}

fn User.fresh_grid(self) -> Set<Mark> { @fresh.grid.marks() }

// The slow solver's answer is kept until the clues change.
fn User.reach(edit self) -> Set<Mark> {
  marks = @reached else within_reach(@fresh)
  @reached = marks
  marks
}

fn User.numbered(self, number: Int) -> Text { "clue {number}: {clue_text(@clues[number])}" }

// The clue that a text such as "clue 2: p0 is in h1" names, which mustn't have been withdrawn.
fn User.cited(self, text: Str) -> Int {
  @clues.keys().first_where(number => text == @numbered(number)) else panic("no such clue: {text}")
}

fn User.add(edit self, clue: Clue) {
  @last_number += 1
  @clues[@last_number] = clue
  reply = @say("add {clue_text(clue)}")
  expect reply[0] == "Added {@numbered(@last_number)}"
  @read_change(reply[1..])
}

fn User.withdraw(edit self, number: Int) {
  reply = @say("withdraw {number}")
  expect reply[0] == "Withdrew {@numbered(number)}"
  clue = @clues[number]
  @clues.retain((kept, _) => kept != number)
  @read_change(reply[1..].filter(line => not line.starts_with("  Rubbed off the sheet: ")))

  lost = if @blame is none { @sheet.difference(@reach()) } else { Set() }
  expect listed(reply, "Rubbed off the sheet:") == lost
  @sheet.remove_all(lost)
  @withdrawn[number] = clue
  @keep_waiting(lost)
  @check_no_work_is_lost()
}

fn User.restore(edit self, number: Int) {
  if @clues.has(number) {
    return @be_refused(number, "clue {number} hasn't been withdrawn")
  }

  if not 1 <= number <= @last_number { return @be_refused(number, "there's no clue {number}") }

  @clues[number] = @withdrawn[number]
  lost = Set.of(@waits.keys().filter(wait => wait.1 == number).map(wait => wait.0))
  @waits.retain(wait => wait.1 != number)
  reply = @say("restore {number}")
  expect reply[0] == "Restored {@numbered(number)}"
  end = reply.size - reply.count(line => line.starts_with("  Back on the sheet: "))
  @read_change(reply[1..end])

  allowed = if @blame is none { lost.intersection(@reach()) } else { copy lost }
  expect listed(reply[end..], "Back on the sheet:") == allowed.difference(@sheet)
  @sheet.add_all(allowed)
  @keep_waiting(lost.difference(@sheet))
  @check_no_work_is_lost()
}

fn User.keep_waiting(edit self, marks: Set<Mark>) {
  for number in 1..=@last_number {
    if not @clues.has(number) { @waits.extend(marks.keys().map(mark => (mark, number))) }
  }
}

fn User.earn(edit self, mark: Mark) {
  @sheet.add(mark)
  @earned.push((mark, @clues.keys()))
}

// This goes by what's drawn, and not by any rule about which marks go back when.
fn User.check_no_work_is_lost(edit self) {
  sheet = drawn(@size, @consult("sheet"))
  for (mark, numbers) in @earned {
    if numbers.all(number => @clues.has(number)) { expect sheet.has(mark) }
  }
}

fn User.be_refused(edit self, number: Int, message: Str) {
  expect (@script.run("restore {number}").join("\n") catch e { e.message }) == message
}

fn User.withdraw_and_restore(edit self, number: Int) {
  before = @clues_grid_and_sheet()
  @withdraw(number)
  @restore(number)
  expect @clues_grid_and_sheet() == before
}

// This leaves out the blame, since a restored clue counts as the newest.
fn User.clues_grid_and_sheet(edit self) -> (List<Text>, Set<Mark>, List<Text>) {
  sheet = @consult("sheet")
  (@say("clues"), drawn(@size, @consult("grid")), sheet[..drawing_height(@size)])
}

fn User.read_change(edit self, lines: [Text]) {
  @fresh = puzzle_of(@size, @clues.values())
  @reached = none
  if @answer_count() == 0 { @read_blame(lines) } else { @read_lists(lines) }
}

fn User.read_blame(edit self, lines: [Text]) {
  expect lines[0] == "Contradiction! These clues can't all be true:"
  numbers = lines[1..].map(line => @cited(line.trim_prefix("  ")))
  expect numbers.is_sorted()
  check_blame(@answers, numbers.map(number => @clues[number]))
  @blame = copy lines
}

fn User.read_lists(edit self, lines: [Text]) {
  now = @fresh_grid()
  expect not lines.is_empty() and lines.all(line => is_grid_change(line))
  expect lines.size == 1 or not lines.has("  The grid is unchanged.")
  expect listed(lines, "+") == now.difference(@grid)
  expect listed(lines, "-") == @grid.difference(now)

  doubted = @relied_on.filter((_, numbers) => numbers.any(number => not @clues.has(number)))
  expect listed(lines, "=") == now.intersection(Set.of(doubted.keys()))
  @relied_on.clear()
  for mark in now { @relied_on[mark] = @clues_behind(mark) }
  @grid = now
  @blame = none
}

fn User.clues_behind(edit self, mark: Mark) -> List<Int> {
  @script.run("why {mark_text(mark)}")
    .filter_map(line => (try line.strip_prefix("  reason: clue ")).cut(':').0.to_int())
}

// The step follows from the marks and the clue that it names, and its reason describes it.
fn User.check_step(self, step: Step) {
  Step { gives, reason, needs } = step
  var named = List<Clue>()
  tick_count = needs.count(need => need.is_tick)
  blocks = Set.of((needs.keys() + [gives]).map(mark => (mark.first.kind, mark.second.kind)))
  match reason {
    "a tick crosses out the rest of its row and column" =>
      expect needs.size == 1 and tick_count == 1 and not gives.is_tick and blocks.size == 1
    "it's the only choice left" =>
      expect needs.size == @size - 1 and tick_count == 0 and gives.is_tick and blocks.size == 1
    "things that are together share their ticks and crosses" =>
      expect needs.size == 2 and tick_count > 0 and blocks.size == 3
    else => named.push(@clues[@cited(reason)])
  }

  for answer in @answers {
    if named.all(clue => answer.fits(clue)) and needs.all(need => answer.shows(need)) {
      expect answer.shows(gives)
    }
  }
}

// Its steps follow, and the clash needs each of them. Returns the other marks that it relies on.
fn User.check_supposition(self, supposition: Supposition) -> Set<Mark> {
  Supposition { gives, tick: supposed, steps, but } = supposition
  expect supposed.is_tick and gives == supposed.opposite()
  expect steps.last()?.gives == but.opposite()

  var wanted = Set.of([but, but.opposite()])
  for step in reverse steps {
    @check_step(step)
    expect wanted.swap_remove(step.gives)
    wanted.add_all(step.needs)
  }

  expect wanted.swap_remove(supposed)
  wanted
}

// Goes on until they run out, which is where they suppose.
fn User.take_all_hints(edit self) {
  while @blame is none and @reach() != @sheet { @take_hint() }
  @take_hint()
}

fn User.take_hint(edit self) {
  reply = @consult("hint")
  if @blame is some(report) {
    expect reply == report
  } else if not round_after(@fresh.grid.rules, @sheet).is_empty() {
    [:plain(step)] = moves_in(reply, _ => "Hint:") else panic("expected one plain step")
    @check_step(step)
    expect @sheet.has_all(step.needs) and not @sheet.has(step.gives)
    @earn(step.gives)
  } else if @reach() != @sheet {
    clash = quickest_clash(@fresh, @sheet) else panic("the sheet has a mark that's out of reach")
    [:supposed(supposition)] = moves_in(reply, _ => "Hint:") else panic("expected a supposition")
    expect @sheet.has_all(@check_supposition(supposition)) and supposition.tick == clash.tick
    clash.check(@size, @sheet, supposition.steps.map(step => (step.gives, step.needs)))
    @earn(supposition.gives)
  } else if @sheet.count(mark => mark.is_tick) == 3 * @size {
    expect reply == ["The puzzle is solved!"]
  } else {
    expect reply == ["No hint: supposing gives nothing more."]
  }
}

// A reply may only speak for the clues if all of their answers bear it out. Hints can reach less.
fn User.mark(edit self, mark: Mark) {
  reply = @consult("mark {mark_text(mark)}")
  answers = @answers.filter(answer => @clues.all((_, clue) => answer.fits(clue)))
  if @blame is some(report) {
    expect reply == report
  } else if @reach().has(mark) {
    expect reply == ["Marked: {mark_text(mark)}"] and answers.all(answer => answer.shows(mark))
    @earn(mark)
  } else if @reach().has(mark.opposite()) {
    expect reply == ["Not marked: the clues say otherwise."]
    expect not answers.any(answer => answer.shows(mark))
  } else {
    expect reply == ["Not marked: the hints don't reach that."]
  }
}

// Each step uses only earlier ones, and is either the mark's own or used by a later one.
fn User.ask_why(edit self, mark: Mark) {
  reply = @say("why {mark_text(mark)}")
  is_in_grid = @fresh_grid().has(mark)
  if not is_in_grid and not @beyond_the_grid().has(mark) {
    expect reply == ["That isn't in the grid."]
    return
  }

  var shown = Set<Mark>(), used = Set.of([mark])
  moves = moves_in(reply, at => "Step {at + 1}:")
  for move in moves {
    match move {
      :plain(step) => {
        @check_step(step)
        expect shown.has_all(step.needs) and shown.add(step.gives)
        used.add_all(step.needs)
      }
      :supposed(supposition) => {
        needs = @check_supposition(supposition)
        expect not is_in_grid and shown.has_all(needs) and shown.add(supposition.gives)
        used.add_all(needs)
      }
    }
  }

  expect shown == used
  if not is_in_grid and not mark.is_tick { @check_own_supposition(mark, moves) }
}

// If the cross's own tick clashes from the grid, that's the last step, and no other supposes.
fn User.check_own_supposition(self, cross: Mark, moves: [Move]) {
  grid = @fresh_grid()
  clash = clash_after(@fresh, grid, cross.opposite()) else return
  expect moves[..moves.size - 1].all(move => move is :plain(step) and grid.has(step.gives))
  :supposed(supposition) = moves[moves.size - 1] else panic("expected a supposition")
  expect supposition.gives == cross
  clash.check(@size, grid, supposition.steps.map(step => (step.gives, step.needs)))
}

// Runs the commands that only look.
fn User.look(edit self) {
  clues = @clues.keys().sorted().map(number => @numbered(number))
  expect @say("clues") == if clues.is_empty() { ["There are no clues."] } else { clues }

  sheet = @consult("sheet")
  expect drawn(@size, sheet) == @sheet and sheet[drawing_height(@size)..] == (@blame else [])
  expect @blame is not none or @reach().has_all(@sheet)

  drawing = @consult("grid")
  expect drawn(@size, drawing) == @fresh_grid()
  expect drawing[drawing_height(@size)..] == (@blame else []) + ["The old helper agrees."]

  expect @consult("check") == (@blame else @verdict())
}

fn User.verdict(edit self) -> List<Text> {
  if @answer_count() != 1 { return ["The clues have more than one answer."] }
  difficulty = if @fills_every_cell(@fresh_grid()) {
    "Hints solve it without supposing."
  } else if @fills_every_cell(@reach()) {
    "Hints solve it by supposing."
  } else {
    "Hints can't finish it."
  }

  ["The clues have exactly one answer.", difficulty]
}

fn User.fills_every_cell(self, marks: Set<Mark>) -> Bool {
  cells(@size).all(tick => marks.has(tick) or marks.has(tick.opposite()))
}

fn all_marks(size: Size) -> List<Mark> {
  all_clues(size).filter_map(clue => match clue {
    :together(a, b) => tick(a, b)
    :apart(a, b) => cross(a, b)
    else => none
  })
}

fn User.beyond_the_grid(edit self) -> List<Mark> {
  if @blame is none { @reach().difference(@grid).keys() } else { [] }
}

// These can't all be true, though on an emptier grid no single step shows it.
fn User.add_mutual_neighbors(edit self) {
  pets = things(:pet, @size)
  for at in 0..3 { @add(:next_to(pets[at], pets[(at + 1) % 3])) }
}

// Most clues are true of one answer, so that the grid fills up. Any false ones tend to go before
// long, so that contradictions come and go, and other clues come and go during them.
fn play(seed: u64, size: Size) {
  var rng = random.new(seed), user = User.new(size)
  Secret { answer: secret, true_clues } = draw_secret(edit rng, size)
  clues = all_clues(size)
  any_marks = all_marks(size)

  // Clues about neighbors are the likeliest to need supposing.
  neighbors = true_clues.filter(clue => clue is :next_to(_, _) | :left_of(_, _))
  for _ in 0..90 {
    numbers = user.clues.keys()
    false_numbers = numbers.filter(number => not secret.fits(user.clues[number]))
    marks = if rng.below(2) == 0 { user.grid.keys() } else { any_marks }
    match rng.below(30) {
      0..=2 => if rng.choice(true_clues) is some(clue) { user.add(clue) }
      3 => if rng.choice(clues) is some(clue) { user.add(clue) }
      4 => if rng.choice(numbers) is some(number) { user.add(copy user.clues[number]) }
      5 | 6 => if rng.choice(numbers) is some(number) { user.withdraw(number) }
      7..=9 => if rng.choice(false_numbers) is some(number) { user.withdraw(number) }
      10 => if size >= 3 and false_numbers.is_empty() { user.add_mutual_neighbors() }
      11..=14 => for _ in 0..=rng.below(3 * size) { user.take_hint() }
      15 | 16 => if rng.choice(marks) is some(mark) { user.mark(mark) }
      17 | 18 => if rng.choice(marks) is some(mark) { user.ask_why(mark) }
      19..=21 => if rng.choice(neighbors) is some(clue) { user.add(clue) }
      22 | 23 => if rng.choice(user.beyond_the_grid()) is some(mark) {
        user.ask_why(mark)
        user.mark(mark)
      }
      24 => user.take_all_hints()
      25 | 26 => if rng.choice(user.withdrawn.keys()) is some(number) { user.restore(number) }
      27 => user.restore(rng.below(user.last_number + 3))
      28 => if rng.choice(numbers) is some(number) { user.withdraw_and_restore(number) }
      else => user.look()
    }
  }

  user.look()
}

test "whatever the history, all that's printed is right" (seed: u64) {
  set_time_limit(120s)
  play(seed, each(1, 2, 3, 4))
}

// The last clue is false of the others' answer, so it often brings a contradiction.
test "a full sheet comes back with its clues, however they went" (seed: u64) {
  set_time_limit(120s)
  var rng = random.new(seed), user = User.new(3)
  Secret { answer: secret, true_clues } = draw_secret(edit rng, 3)
  false_clues = all_clues(3).filter(clue => not secret.fits(clue))
  for _ in 0..5 { user.add(rng.choice(true_clues) else panic("some are true")) }

  user.take_all_hints()
  full = copy user.sheet
  var numbers = user.clues.keys()
  user.add(rng.choice(false_clues) else panic("some are false"))
  for _ in 0..12 {
    number = 1 + rng.below(user.last_number)
    if user.clues.has(number) { user.withdraw(number) } else { user.restore(number) }
  }

  rng.shuffle(edit numbers)
  for number in numbers { user.restore(number) }
  expect drawn(3, user.say("sheet")) == full
}

test "why is right about each mark that takes supposing" (seed: u64) {
  set_time_limit(120s)
  var rng = random.new(seed), user = User.new(each(3, 4))
  for _, clue in hard_puzzle(edit rng, user.size).clues { user.add(clue) }
  for mark in user.beyond_the_grid() { user.ask_why(mark) }
}
