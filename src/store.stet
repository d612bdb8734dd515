// The deduction store. It knows nothing of people or pets: it holds rules, and all the marks that
// they lead to, with a reason for each.
import ./marks { Mark }
import ./rules { Rule }
import ./trail { Trail }

pub type Store { pub readonly rules: List<Rule>, pub readonly trail: Trail }
  // Every mark's reason is a rule that's still here.
  claim every step in @trail.steps { @rules.has(step) }

  // No mark that has a reason is missing.
  claim every rule in @rules { @trail.obeys(rule) }

pub fn Store.new(take rules: List<Rule>) -> Store {
  claim result.rules == old rules

  var trail = Trail.new()
  trail.settle(rules)
  Store { rules, trail }
}

pub fn Store.has(self, mark: Mark) -> Bool { @trail.has(mark) }

pub fn Store.marks(self) -> Set<Mark> {
  claim every mark: Mark { result.has(mark) == @has(mark) }

  @trail.marks()
}

pub fn Store.add(edit self, rules: [Rule]) {
  claim @rules == old @rules + rules

  @rules.extend(rules)
  @trail.settle(@rules)
}

// Removes a clue's rules, and the marks whose reasons relied on them, directly or not. Any of those
// that has another reason is then made again.
pub fn Store.withdraw(edit self, number: Int) {
  claim @rules == (old @rules).filter(rule => rule.basis != :clue(number))

  @rules.retain(rule => rule.basis != :clue(number))
  var kept = Trail.new()
  for step in @trail.steps {
    if step.basis != :clue(number) { _ = kept.apply(step) }
  }

  kept.settle(@rules)
  @trail = kept
}

// A store's marks depend on its rules alone, and not on their order or on what came and went: a
// store that has all of another's rules has all of its marks.
pub proof fn history_is_ignored(a: Store, b: Store) {
  require every rule in a.rules { b.rules.has(rule) }

  claim every mark: Mark {
    if a.has(mark) { b.has(mark) }
  }

  first_steps_are_shared(a, b, a.trail.steps.size)
}

proof fn first_steps_are_shared(a: Store, b: Store, count: Int) {
  require 0 <= count <= a.trail.steps.size, every rule in a.rules { b.rules.has(rule) }

  claim every at in 0..count { b.has(a.trail.steps[at].gives) }

  if count > 0 {
    first_steps_are_shared(a, b, count - 1)
    step = a.trail.steps[count - 1]
    prove every need in step.needs { b.has(need) }
  }
}
