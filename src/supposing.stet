// Supposes a tick, and follows it by plain steps to see whether it leads to a clash.
import ./marks { Mark }
import ./rules { Rule }

// The step is one of the rules, or a supposition whose own steps all are.
pub spec fn is_allowed(rules: [Rule], size: Size, step: Rule) -> Bool {
  rules.has(step) or is_supposition(rules, size, step)
}

// From the marks that it needs and the tick that it crosses out, its steps lead to a clash.
pub spec fn is_supposition(rules: [Rule], size: Size, step: Rule) -> Bool {
  :supposed(steps) = step.basis else return false
  last = steps.last() else return false
  start = step.needs + [step.gives.opposite()]
  step.gives.opposite().is_a_tick_in(size)
    and is_chain(rules, start, steps)
    and is_known(start, steps, last.gives.opposite())
}

// Each step is one of the rules, and uses only the starting marks and the steps before it.
spec fn is_chain(rules: [Rule], start: [Mark], steps: [Rule]) -> Bool {
  every at, step in steps {
    rules.has(step) and every need in step.needs { is_known(start, steps[..at], need) }
  }
}

spec fn is_known(start: [Mark], steps: [Rule], mark: Mark) -> Bool {
  start.has(mark) or any step in steps { step.gives == mark }
}

// No plain step adds to these marks.
pub spec fn is_settled(rules: [Rule], marks: SpecSet<Mark>) -> Bool {
  every rule in rules {
    marks.has(rule.gives) or any need in rule.needs { not marks.has(need) }
  }
}

// Plain steps from the known marks and the tick come to an end without a clash.
pub spec fn can_stand(rules: [Rule], known: SpecSet<Mark>, tick: Mark) -> Bool {
  any end: SpecSet<Mark> {
    end.has_all(known) and end.has(tick) and is_settled(rules, end) and has_no_clash(end)
  }
}

pub spec fn has_no_clash(marks: SpecSet<Mark>) -> Bool {
  every mark: Mark { not marks.has(mark) or not marks.has(mark.opposite()) }
}

// The plain rules, indexed so that a round only looks at those that a new mark could set off.
pub type Rulebook {
  pub readonly rules: [Rule],
  users: Map<Mark, List<Size>>,  // The positions of the rules that need each mark.
}

pub fn Rulebook.new(rules: [Rule]) -> Rulebook {
  var users = Map<Mark, List<Size>>()
  for at, rule in rules {
    for need in rule.needs { users.get_or_insert(need, []).push(at) }
  }

  Rulebook { rules, users }
}

// A step that crosses out a supposed tick, and how many rounds that took to clash.
pub data Refutation { step: Rule, rounds: Int }

// Returns none if the cell isn't empty, or if there's no clash. The known marks have to leave no
// plain step to take.
pub fn Rulebook.suppose(self, known: Set<Mark>, tick: Mark) -> Refutation? {
  if known.has(tick) or known.has(tick.opposite()) { return none }

  var marks = copy known, steps = List<Rule>(), fresh: List<Mark> = [tick], rounds = 0
  marks.add(tick)
  while not fresh.is_empty() {
    rounds += 1
    round = @next_round(marks, fresh)
    fresh.clear()
    var clashes = List<Size>()
    for step in round {
      if not marks.add(step.gives) { continue }
      if marks.has(step.gives.opposite()) { clashes.push(steps.size) }
      fresh.push(step.gives)
      steps.push(step)
    }

    if clashes.min_by(at => steps[at].gives.cell_order()) is some(at) {
      return Refutation { step: crossing_out(tick, steps[..at], steps[at]), rounds }
    }
  }

  none
}

// The plain steps that the fresh marks have made possible. Several may give the same mark.
fn Rulebook.next_round(self, marks: Set<Mark>, fresh: [Mark]) -> List<Rule> {
  var round = List<Rule>()
  for mark in fresh {
    for at in @users.get(mark) else continue {
      if @rules[at].is_next_step(marks) { round.push(@rules[at]) }
    }
  }

  round.sort_by(step => step.gives.list_order())
  round
}

// Keeps just the steps that the clash needs. `last` gives the second of its two marks.
fn crossing_out(tick: Mark, earlier: [Rule], last: Rule) -> Rule {
  var steps: List<Rule> = [last], wanted = Set.of(last.needs)
  wanted.add(last.gives.opposite())
  for step in reverse earlier {
    if not wanted.swap_remove(step.gives) { continue }
    wanted.extend(step.needs)
    steps.insert(0, step)
  }

  wanted.swap_remove(tick)
  Rule { basis: :supposed(steps), needs: wanted.keys(), gives: tick.opposite() }
}
