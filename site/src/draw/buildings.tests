import ../lessons { Lesson }
import ../puzzle { Puzzle }

test "each town has houses and trees, and none is on a walkway or a plaza" {
  puzzle = Puzzle(each(Lesson.all))
  all = lots(puzzle.town)
  expect all.count(lot => lot.is_tree) > 200 and all.count(lot => not lot.is_tree) > 1000
  expect all.all(
    lot => puzzle.town.place_at(lot.at) is none and puzzle.walkway_at(lot.at, 0) is none
  )
}
