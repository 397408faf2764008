// Evenings for tests that have no page or picture.
import ../match_day { MatchDay, head_start }
import ../puzzle { Puzzle }

// The evening as a page that has just been loaded has it.
pub fn under_way(puzzle: Puzzle) -> MatchDay {
  var day = MatchDay(puzzle)
  day.pass(head_start)
  day
}
