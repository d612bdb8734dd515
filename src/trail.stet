// Marks in the order that they were made, each with the rule that made it. A rule can only use
// marks that came before, so two marks can never be each other's reason.
import ./marks { Mark, Thing, cross, is_cell, tick }
import ./meaning { Answer }
import ./rules { Rule }

pub type Trail { pub readonly steps: List<Rule>, pub readonly places: Map<Mark, Size> }
  // `places` says which step made each mark.
  claim every mark, at in @places { at < @steps.size and @steps[at].gives == mark }
  claim every at, step in @steps { @places.get(step.gives) == at }

  // No reasoning is circular.
  claim every at, step in @steps {
    every need in step.needs { @places.get(need) is some(earlier) and earlier < at }
  }

pub fn Trail.new() -> Trail { Trail { steps: [], places: Map() } }

// `add` spends most of its time here.
pub inline fn Trail.has(self, mark: Mark) -> Bool { @places.has(mark) }

pub fn Trail.marks(self) -> Set<Mark> {
  claim every mark: Mark { result.has(mark) == @has(mark) }

  Set.of(@places.keys())
}

pub spec fn Trail.obeys(self, rule: Rule) -> Bool {
  if every need in rule.needs { @places.has(need) } { @places.has(rule.gives) } else { true }
}

pub spec fn Trail.obeys_all(self, rules: [Rule]) -> Bool {
  every rule in rules { @obeys(rule) }
}

// Every cell is filled in as this answer has it.
pub spec fn Trail.spells_out(self, size: Size, answer: Answer) -> Bool {
  answer.has_size(size) and every a: Thing {
    every b: Thing {
      if is_cell(size, a, b) {
        @has(tick(a, b)) == (answer.home(a) == answer.home(b))
          and @has(cross(a, b)) == (answer.home(a) != answer.home(b))
      }
    }
  }
}

// Takes the step if it has all that it needs and gives a new mark, and says whether it did.
pub fn Trail.apply(edit self, rule: Rule) -> Bool {
  if not rule.needs.all(need => @has(need)) or @has(rule.gives) { return false }
  @places[rule.gives] = @steps.size
  @steps.push(rule)
  true
}

// Applies the rules until none has anything to add.
pub fn Trail.settle(edit self, rules: [Rule]) {
  claim every rule in rules { @obeys(rule) }
  claim every step in @steps { (old @steps).has(step) or rules.has(step) }

  loop {
    var has_grown = false
    for at, rule in rules {
      invariant has_grown or every done in rules[..at] { @obeys(done) }

      if @apply(rule) { has_grown = true }
    }

    if not has_grown { return }
  }
}

// A mark whose opposite is here too. Of those, it's the one that was made first.
pub fn Trail.clash(self) -> Mark? {
  claim if result is some(mark) { @has(mark) and @has(mark.opposite()) }
  claim if result is none {
    every step in @steps { not @has(step.gives.opposite()) }
  }

  @steps.first_where(step => @has(step.gives.opposite()))?.gives
}

// The steps that these marks rely on, in the order that they were taken.
pub fn Trail.steps_behind(self, marks: [Mark]) -> List<Rule> {
  claim every step in result { @steps.has(step) }

  // Each of the marks is reached, if it's in the trail.
  claim every mark in marks {
    not @has(mark) or any step in result { step.gives == mark }
  }

  // A step uses only marks that the steps before it gave.
  claim every at, step in result {
    every need in step.needs {
      any earlier in result[..at] { earlier.gives == need }
    }
  }

  var wanted = Set.of(marks), found = List<Rule>()
  for at, step in reverse @steps {
    invariant every mark in marks { wanted.has(mark) }
    invariant every kept in found {
      @places.get(kept.gives) is some(place)
        and place >= at
        and @steps[place] == kept
        and every need in kept.needs { wanted.has(need) }
    }

    invariant every later in at..@steps.size {
      not wanted.has(@steps[later].gives) or found.has(@steps[later])
    }

    invariant every j in 0..found.size {
      every i in 0..j { @places[found[i].gives] > @places[found[j].gives] }
    }

    if not wanted.has(step.gives) { continue }
    wanted.extend(step.needs)
    found.push(step)
  }

  found.reversed()
}

// Sound steps lead only to true marks.
pub proof fn first_steps_are_true(trail: Trail, answer: Answer, count: Int) {
  require 0 <= count <= trail.steps.size, every step in trail.steps { step.holds_in(answer) }

  claim every at in 0..count { answer.shows(trail.steps[at].gives) }

  if count > 0 { first_steps_are_true(trail, answer, count - 1) }
}
