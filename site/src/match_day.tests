import random
import ./lessons { Lesson }
import ./names { walkway }

test "each town's crowd arrives at its greatest flow, and all of it gets in" {
  puzzle = Puzzle(each(Lesson.all))
  var day = MatchDay(puzzle)
  day.pass(1000)
  for _ in 0..100 {
    day.pass(1)
    expect day.arriving == puzzle.flow.total
  }

  least = 80_000 / puzzle.flow.total
  day.pass(F32(least))
  expect day.is_full() and least < day.beats < least + 900
}

test "the crowd takes up a wider way" {
  var puzzle = Puzzle(:village), day = MatchDay(Puzzle(:village))
  day.pass(600)
  puzzle.move(:spare, :walkway(walkway(puzzle, "Market", "Church")))
  day.reroute(puzzle)
  day.pass(600)
  expect day.arriving == 10
}

test "whatever a student does, each fan ends up inside or cut off, and just once" {
  var puzzle = Puzzle(each(Lesson.all)), rng = random.new(each(0..2))
  var day = MatchDay(puzzle)
  for _ in 0..120 {
    day.pass(20)
    from = rng.choice(puzzle.open_walkways()) else panic("the budget has gone")
    puzzle.move(:walkway(from), :walkway(rng.below(puzzle.town.paths.size))) catch _ { continue }
    day.reroute(puzzle)
  }

  day.pass(F32(day.crowd.on_trains() / max(puzzle.flow.total, 1) + 12_000))
  expect day.inside() + day.stranded() == day.crowd.origins.size
  expect Set.of(day.crowd.queues.flat_map(queue => queue)).size == day.crowd.origins.size
}
