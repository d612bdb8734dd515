// The club's older helper, which is in legacy/. old_helper.c connects it to this port.
import glue
import ./marks { Clue, Thing }

pub foreign type Helper

pub port OldHelper {
  // `names` has the people, then as many pets, and then as many houses from left to right.
  Helper.open(names: [Text]) -> Helper fails glue.LibraryError

  // The clue checker, which reads a clue or says what's wrong with it.
  Helper.check(self, text: Str) readonly -> Clue fails glue.LibraryError

  // Takes a clue that this helper's checker gave, and a number that no other clue has.
  Helper.add(edit self, number: Int, clue: Clue)

  // Takes the number of a clue that the helper has.
  Helper.withdraw(edit self, number: Int)

  // Each pairing comes once, with a person before a pet, and a pet before a house.
  Helper.ruled_out(self) readonly -> List<(Thing, Thing)>
}
