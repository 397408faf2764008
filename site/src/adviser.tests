import ./lessons { Lesson }

test "following the advice reaches each town's goal, and then runs out" {
  set_time_limit(2m)
  var puzzle = Puzzle(each(Lesson.all))
  while improvement(puzzle) is some(moves) {
    before = puzzle.flow.total
    for move in moves { puzzle.move(move.from, move.to) }
    expect puzzle.flow.total == before + 1
  }

  expect puzzle.is_solved()
}

test "where the only bridge is full, the advice is to draw another" {
  puzzle = Puzzle(:one_bridge)
  expect improvement(puzzle) is some([Move { from: :spare, to: :walkway(id) }])
    and puzzle.width_of(id) == 0
}
