import ./lessons { Lesson }
import ./names { walkway }

test "each town's crowd arrives at its greatest flow, and all of it gets in" {
  puzzle = Puzzle(each(Lesson.all))
  var day = MatchDay(puzzle)
  day.pass(1000)
  for _ in 0..100 {
    day.pass(1)
    expect day.arriving == puzzle.flow.total
  }

  least = 80_000 / puzzle.flow.total
  day.pass(F32(least))
  expect day.is_full() and least < day.beats < least + 900
}

test "the crowd takes up a wider way" {
  var puzzle = Puzzle(:village), day = MatchDay(Puzzle(:village))
  day.pass(600)
  puzzle.move(:spare, :walkway(walkway(puzzle, "Market", "Church")))
  day.reroute(puzzle)
  day.pass(600)
  expect day.arriving == 10
}
