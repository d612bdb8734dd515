// Supposes a tick, and follows it by plain steps to see whether it leads to a clash.
import ./marks { Mark }
import ./rules { Rule }

// The step is one of the rules, or a supposition whose own steps all are.
pub spec fn is_allowed(rules: [Rule], size: Size, step: Rule) -> Bool {
  rules.has(step) or (step.gives.opposite().is_a_tick_in(size) and is_supposition(rules, step))
}

// From the marks that it needs and the tick that it crosses out, its steps lead to a clash.
pub spec fn is_supposition(rules: [Rule], step: Rule) -> Bool {
  opaque
  step.basis is :supposed(steps)
    and ends_in_clash(rules, step.needs + [step.gives.opposite()], steps)
}

spec fn ends_in_clash(rules: [Rule], start: [Mark], steps: [Rule]) -> Bool {
  last = steps.last() else return false
  is_chain(rules, start, steps) and is_known(start, steps, last.gives.opposite())
}

// Each step is one of the rules, and uses only the starting marks and the steps before it.
spec fn is_chain(rules: [Rule], start: [Mark], steps: [Rule]) -> Bool {
  every at, step in steps {
    rules.has(step) and every need in step.needs { is_known(start, steps[..at], need) }
  }
}

spec fn is_known(start: [Mark], steps: [Rule], mark: Mark) -> Bool {
  start.has(mark) or any step in steps { step.gives == mark }
}

// No plain step adds to these marks.
pub spec fn is_settled(rules: [Rule], marks: SpecSet<Mark>) -> Bool {
  every rule in rules {
    marks.has(rule.gives) or any need in rule.needs { not marks.has(need) }
  }
}

// Plain steps from the known marks and the tick come to an end without a clash.
pub spec fn can_stand(rules: [Rule], known: SpecSet<Mark>, tick: Mark) -> Bool {
  any end: SpecSet<Mark> {
    end.has_all(known) and end.has(tick) and is_settled(rules, end) and has_no_clash(end)
  }
}

pub spec fn has_no_clash(marks: SpecSet<Mark>) -> Bool {
  every mark: Mark { not marks.has(mark) or not marks.has(mark.opposite()) }
}

// Proofs use sets that can be of any size.
pub spec fn unbounded(marks: Set<Mark>) -> SpecSet<Mark> {
  opaque

  claim every mark: Mark { result.has(mark) == marks.has(mark) }

  SpecSet.of(marks.keys())
}

// The plain rules, indexed so that a round only looks at those that a new mark could set off.
pub type Rulebook {
  pub readonly rules: [Rule],
  users: Map<Mark, List<Size>>,  // The positions of the rules that need each mark.
}
  claim every at, rule in @rules {
    every need in rule.needs { @users.get(need) is some(positions) and positions.has(at) }
  }

pub fn Rulebook.new(rules: [Rule]) -> Rulebook {
  claim result.rules == rules

  var users = Map<Mark, List<Size>>()
  for at, rule in rules {
    for need in rule.needs { users.get_or_insert(need, []).push(at) }
  }

  Rulebook { rules, users }
}

// A step that crosses out a supposed tick, and how many rounds that took to clash.
pub data Refutation { step: Rule, rounds: Int }

// Returns none if the cell isn't empty, or if there's no clash. The known marks have to leave no
// plain step to take.
pub fn Rulebook.suppose(self, known: Set<Mark>, tick: Mark) -> Refutation? {
  claim if result is some(found) {
    found.step.gives == tick.opposite()
      and not known.has(found.step.gives)
      and is_supposition(@rules, found.step)
      and every need in found.step.needs { known.has(need) }
  }

  // No clash is missed.
  claim if result is none
      and is_settled(@rules, unbounded(known))
      and has_no_clash(unbounded(known)) {
    known.has(tick.opposite()) or can_stand(@rules, unbounded(known), tick)
  }

  if known.has(tick) or known.has(tick.opposite()) { return none }

  var marks = copy known, steps = List<Rule>(), fresh: List<Mark> = [tick], rounds = 0
  marks.add(tick)
  spec start = marks.keys()
  while not fresh.is_empty() {
    invariant marks.has(tick) and every mark in known { marks.has(mark) }
    invariant every mark in marks { is_known(start, steps, mark) }
    invariant is_chain(@rules, start, steps)
    invariant if has_no_clash(unbounded(known)) { has_no_clash(unbounded(marks)) }
    invariant if is_settled(@rules, unbounded(known)) {
      every rule in @rules {
        not rule.is_next_step(marks) or any need in rule.needs { fresh.has(need) }
      }
    }

    spec before = marks
    rounds += 1
    round = @next_round(marks, fresh)
    fresh.clear()
    var clashes = List<Size>()
    for taken, step in round {
      invariant every mark: Mark { marks.has(mark) == (before.has(mark) or fresh.has(mark)) }
      invariant every done in round[..taken] { marks.has(done.gives) }
      invariant every mark in marks { is_known(start, steps, mark) }
      invariant is_chain(@rules, start, steps)
      invariant if clashes.is_empty() and has_no_clash(unbounded(known)) {
        has_no_clash(unbounded(marks))
      }

      invariant every at in clashes {
        at < steps.size and is_known(start, steps[..at], steps[at].gives.opposite())
      }

      if not marks.add(step.gives) { continue }
      if marks.has(step.gives.opposite()) { clashes.push(steps.size) }
      fresh.push(step.gives)
      steps.push(step)
    }

    if clashes.min_by(at => steps[at].gives.cell_order()) is some(at) {
      return Refutation { step: crossing_out(tick, steps[..at + 1]), rounds }
    }
  }

  none
}

// The plain steps that the fresh marks have made possible. Several may give the same mark.
fn Rulebook.next_round(self, marks: Set<Mark>, fresh: [Mark]) -> List<Rule> {
  claim every step in result { @rules.has(step) and step.is_next_step(marks) }
  claim every rule in @rules {
    if rule.is_next_step(marks) and any need in rule.needs { fresh.has(need) } { result.has(rule) }
  }

  positions = fresh.flat_map(mark => @users.get(mark) else [])
  var round = positions.filter(at => @rules[at].is_next_step(marks)).map(at => @rules[at])
  round.sort_by(step => step.gives.list_order())
  round
}

// Keeps just the steps that the clash needs. The last step gives the second of its two marks.
fn crossing_out(tick: Mark, taken: [Rule]) -> Rule {
  require not taken.is_empty()

  claim result.gives == tick.opposite() and not result.needs.has(tick)
  claim every rules: List<Rule> {
    every start: List<Mark> {
      if ends_in_clash(rules, start, taken) {
        is_supposition(rules, result) and every need in result.needs { start.has(need) }
      }
    }
  }

  last = taken[taken.size - 1]
  var steps = List<Rule>(), wanted = Set.of([last.gives, last.gives.opposite()])
  for at, step in reverse taken {
    invariant if at == taken.size {
      steps.is_empty() and wanted.has(last.gives)
    } else {
      steps.last() == last
    }

    invariant wanted.has(last.gives.opposite())
      or any kept in steps { kept.gives == last.gives.opposite() }
    invariant every kept in steps { taken.has(kept) }
    invariant every i, kept in steps {
      every need in kept.needs {
        wanted.has(need) or any earlier in steps[..i] { earlier.gives == need }
      }
    }

    invariant every rules: List<Rule> {
      every start: List<Mark> {
        if ends_in_clash(rules, start, taken) {
          every mark in wanted { is_known(start, taken[..at], mark) }
        }
      }
    }

    if not wanted.swap_remove(step.gives) { continue }
    wanted.extend(step.needs)
    steps.insert(0, step)
  }

  needs = wanted.keys().filter(mark => mark != tick)
  prove every mark in wanted { (needs + [tick]).has(mark) }
  prove every rules: List<Rule> {
    if every kept in taken { rules.has(kept) } { ends_in_clash(rules, needs + [tick], steps) }
  }

  prove tick.opposite().opposite() == tick
  Rule { basis: :supposed(Frozen.of(steps)), needs, gives: tick.opposite() }
}

// A supposition is right about its tick, beside any marks that include those that it needs.
pub proof fn supposed_tick_cannot_stand(rules: [Rule], step: Rule, marks: SpecSet<Mark>) {
  require is_supposition(rules, step), every need in step.needs { marks.has(need) }

  claim not can_stand(rules, marks, step.gives.opposite())

  if step.basis is :supposed(steps) {
    start = step.needs + [step.gives.opposite()]
    prove every end: SpecSet<Mark> {
      if end.has_all(marks) and end.has(step.gives.opposite()) and is_settled(rules, end) {
        not has_no_clash(end)
      }
    } by {
      chain_stays_within(rules, start, steps, end, steps.size)
    }
  }
}

proof fn chain_stays_within(
  rules: [Rule],
  start: [Mark],
  steps: [Rule],
  end: SpecSet<Mark>,
  count: Int,
) {
  require 0 <= count <= steps.size, is_chain(rules, start, steps), is_settled(rules, end)
  require every mark in start { end.has(mark) }

  claim every at in 0..count { end.has(steps[at].gives) }

  if count > 0 { chain_stays_within(rules, start, steps, end, count - 1) }
}
