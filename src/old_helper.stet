// The club's older helper, which is in legacy/. old_helper.c connects it to this port.
import glue
import ./marks { Clue }

pub foreign type Helper

pub port OldHelper {
  // `names` has the people, then as many pets, and then as many houses from left to right.
  Helper.open(names: [Text]) -> Helper fails glue.LibraryError

  // The clue checker, which reads a clue or says what's wrong with it.
  Helper.check(self, text: Str) readonly -> Clue fails glue.LibraryError
}
