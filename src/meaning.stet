// What clues and marks mean, for the claims that no deduction is wrong. None of this is ever run.
import ./marks { Clue, Kind, Mark, Thing }

// The house of each person, and of each pet, counting from the left.
pub data Answer { people: List<Int>, pets: List<Int> }

spec fn fills_each_house_once(homes: [Int], size: Int) -> Bool {
  homes.size == size
    and (every home in homes { 0 <= home < size })
    and (every home in 0..size { homes.has(home) })
    and every i in 0..size {
      every j in 0..size { i == j or homes[i] != homes[j] }
    }
}

pub spec fn Answer.has_size(self, size: Int) -> Bool {
  fills_each_house_once(@people, size) and fills_each_house_once(@pets, size)
}

// This is -1 for a person or a pet that doesn't exist.
pub spec fn Answer.home(self, thing: Thing) -> Int {
  match thing.kind {
    :person => @people.get(thing.index) else -1
    :pet => @pets.get(thing.index) else -1
    :house => thing.index
  }
}

// The thing of this kind that shares a house with `thing`.
pub spec fn Answer.housemate(self, thing: Thing, kind: Kind) -> Thing {
  claim result.kind == kind
  claim if @has_size(@people.size) and @has(thing) {
    @has(result) and @home(result) == @home(thing)
  }

  home = @home(thing)
  prove if @has_size(@people.size) and @has(thing) { 0 <= home < @people.size }
  prove if @has_size(@people.size) and @has(thing) { @people.has(home) and @pets.has(home) }
  index = match kind {
    :person => @people.find(home) else 0
    :pet => @pets.find(home) else 0
    :house => home
  }

  Thing { kind, index: Size.of(index) else 0 }
}

spec fn Answer.has(self, thing: Thing) -> Bool { thing.index < @people.size }

pub spec fn Answer.fits(self, clue: Clue) -> Bool {
  match clue {
    :together(a, b) => @home(a) == @home(b)
    :apart(a, b) => @home(a) != @home(b)
    :either(a, b, c) => @home(a) == @home(b) or @home(a) == @home(c)
    :next_to(a, b) => @has(a) and @has(b) and (@home(a) - @home(b)).abs() == 1
    :left_of(a, b) => @has(a) and @has(b) and @home(a) < @home(b)
  }
}

pub spec fn Answer.solves(self, size: Int, clues: Map<Int, Clue>) -> Bool {
  @has_size(size) and every _, clue in clues { @fits(clue) }
}

pub spec fn Answer.shows(self, mark: Mark) -> Bool {
  (@home(mark.first) == @home(mark.second)) == mark.is_tick
}
