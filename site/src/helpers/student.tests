// A student who plays at random, for the tests that need towns in many positions.
import random { Rng }
import ../puzzle { Puzzle }
import ../rules/network { Holder }

// Tries this many moves, some of which are refused. They widen, narrow, close and draw walkways.
pub fn play_at_random(edit puzzle: Puzzle, edit rng: Rng, tries: Int) {
  for _ in 0..tries {
    holders = puzzle.open_walkways().map(id => Holder.walkway(id)) + [Holder.spare]
    from = holders[rng.below(holders.size)]
    to = if rng.below(2) == 0 {
      holders[rng.below(holders.size)]
    } else {
      Holder.walkway(rng.below(puzzle.town.paths.size))
    }

    puzzle.move(from, to) catch _ { continue }
  }
}
