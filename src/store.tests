import ./marks { Thing, cross }

// The store doesn't care what marks mean, so these tests just number them.
fn numbered(index: Size) -> Mark {
  cross(Thing { kind: :person, index }, Thing { kind: :pet, index: 0 })
}

fn rule(clue: Int, needs: [Size], gives: Size) -> Rule {
  Rule { basis: :clue(clue), needs: needs.map(need => numbered(need)), gives: numbered(gives) }
}

fn numbers(store: Store) -> List<Size> { store.marks().map(mark => mark.first.index).sorted() }

test "a withdrawal takes back a whole chain, and nothing else" {
  var store = Store.new([rule(1, [], 1), rule(2, [1], 2), rule(3, [2], 3), rule(4, [], 4)])
  expect numbers(store) == [1, 2, 3, 4]
  store.withdraw(1)
  expect numbers(store) == [4]
}

test "a mark with another reason survives, and so does what follows from it" {
  var store = Store.new([rule(1, [], 1), rule(2, [1], 2)])
  store.add([rule(3, [], 1)])
  store.withdraw(1)
  expect numbers(store) == [1, 2]
  expect store.trail.steps == [rule(3, [], 1), rule(2, [1], 2)]
}

test "two marks can't keep each other alive" {
  var store = Store.new([rule(1, [], 1), rule(2, [1], 2), rule(3, [2], 1)])
  store.withdraw(1)
  expect numbers(store) == []
}

test "a mark that didn't rely on the clue keeps its reason" {
  var store = Store.new([rule(1, [2], 1), rule(2, [], 1), rule(3, [], 2), rule(4, [], 3)])
  store.withdraw(4)
  expect store.trail.steps == [rule(2, [], 1), rule(3, [], 2)]
}

type Few = Int where 0 <= it < 5
type Change = add(clue: Few, needs: Few?, also: Few?, gives: Few) | withdraw(Few)

test "any history ends where a fresh store does" (changes: List<Change>) {
  var store = Store.new([]), left = List<Rule>()
  for change in changes {
    match change {
      :add(clue, needs, also, gives) => {
        added = rule(clue, [needs, also].filter_map(need => need), gives)
        store.add([added])
        left.push(added)
      }
      :withdraw(clue) => {
        store.withdraw(clue)
        left.retain(kept => kept.basis != :clue(clue))
      }
    }

    expect numbers(store) == numbers(Store.new(left.reversed()))
  }
}
