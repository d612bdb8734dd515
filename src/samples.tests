// A small puzzle's things, which the other tests share.
import ./marks { Thing }
import ./wording { Names }

pub const names = Names {
  people: ["Ann", "Ben", "Cy"],
  pets: ["dog", "cat", "owl"],
  houses: ["red", "green", "blue"],
}

// The same, as the old helper takes them.
pub const name_list: List<Text> = names.people + names.pets + names.houses

pub const ann = Thing { kind: :person, index: 0 }
pub const ben = Thing { kind: :person, index: 1 }
pub const cy = Thing { kind: :person, index: 2 }
pub const dog = Thing { kind: :pet, index: 0 }
pub const cat = Thing { kind: :pet, index: 1 }
pub const owl = Thing { kind: :pet, index: 2 }
pub const red = Thing { kind: :house, index: 0 }
pub const green = Thing { kind: :house, index: 1 }
pub const blue = Thing { kind: :house, index: 2 }
