// Pairs things off, each with a partner of its own, and finds those that there aren't enough
// partners for. Nothing here is proved, so each caller counts for itself whether the crowd really
// doesn't fit.

// Tries to give each member a partner of its own, from its choices. The crowd is all those that are
// left out, and those that were asked to make way for them. It's empty if everyone fits.
pub fn find_crowd<T: Key + Copy + Owned>(choices: Map<T, List<T>>) -> Set<T> {
  var holders = Map<T, T>(), crowd = Set<T>()
  for member, _ in choices {
    var asked = Set<T>()
    if not find_partner(choices, member, edit holders, edit asked) { crowd.add_all(asked) }
  }

  crowd
}

// Takes a partner that's free, or whose holder can find another. `holders` is keyed by partner.
fn find_partner<T: Key + Copy + Owned>(
  choices: Map<T, List<T>>,
  member: T,
  edit holders: Map<T, T>,
  edit asked: Set<T>,
) -> Bool {
  if not asked.add(member) { return false }
  for partner in choices[member] {
    if holders.get(partner) is some(holder) {
      if not find_partner(choices, holder, edit holders, edit asked) { continue }
    }

    holders[partner] = member
    return true
  }

  false
}
