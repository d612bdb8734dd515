// A small puzzle's things, which the other tests share.
import ./marks { Thing }

pub const names: List<Text> = ["Ann", "Ben", "Cy", "dog", "cat", "owl", "red", "green", "blue"]

pub const ann = Thing { kind: :person, index: 0 }
pub const ben = Thing { kind: :person, index: 1 }
pub const cy = Thing { kind: :person, index: 2 }
pub const dog = Thing { kind: :pet, index: 0 }
pub const cat = Thing { kind: :pet, index: 1 }
pub const owl = Thing { kind: :pet, index: 2 }
pub const red = Thing { kind: :house, index: 0 }
pub const green = Thing { kind: :house, index: 1 }
pub const blue = Thing { kind: :house, index: 2 }
