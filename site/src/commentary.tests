import ./names { walkway }

fn play(edit puzzle: Puzzle, from: Holder, to: Holder) -> Text {
  before = copy puzzle
  puzzle.move(from, to)
  describe(before, puzzle, from, to)
}

test "each kind of move in the village is explained" {
  var puzzle = Puzzle(:village)
  upper: Holder = :walkway(walkway(puzzle, "Upper", "Market"))
  church: Holder = :walkway(walkway(puzzle, "Market", "Church"))
  pond: Holder = :walkway(walkway(puzzle, "Market", "Pond"))
  expect play(edit puzzle, :spare, upper).starts_with("Still 9 a beat. Upper to Market wasn't")
  expect play(edit puzzle, upper, :spare).starts_with("Still 9 a beat. The crowd can do without")
  expect play(edit puzzle, church, :spare).starts_with("Down to 8 a beat.")
  expect play(edit puzzle, :spare, church).starts_with("Up to 9 a beat. The line stays")
  expect play(edit puzzle, church, pond).starts_with("Still 9 a beat. Moving width along the line")
  expect play(edit puzzle, :spare, pond).starts_with("Still 9 a beat. Another set")
}
