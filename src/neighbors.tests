import random
import ./marks { things }

// Some of the people have given houses, and pairs of the others have to fit in the gaps.
test "pairs lack room exactly if the gaps in the street can't hold them" (seed: u64) {
  size = each(5, 8)
  var rng = random.new(seed), puzzle = Puzzle.new(size), free = things(:person, size)
  var room = 0, gap = 0
  for house in things(:house, size) {
    if rng.below(4) == 0 {
      puzzle.add(free.size, :together(free.remove(0), house))
      gap = 0
    } else {
      gap += 1
      if gap % 2 == 0 { room += 1 }
    }
  }

  for at in 0..free.size / 2 {
    puzzle.add(-at, :next_to(free[2 * at], free[2 * at + 1]))
    expect lack_room(puzzle) == (at + 1 > room)
  }
}
