import ./commentary { describe_hunt }
import ./helpers/names { close, place, walkway }
import ./puzzle { Puzzle }

fn click(edit hunt: Hunt, puzzle: Puzzle, name: Str) -> Text {
  expect hunt.change_side(place(puzzle, name))
  describe_hunt(hunt)
}

fn village_with_ties() -> Puzzle {
  var puzzle = Puzzle(:village)
  for to in ["Pond", "Church", "Church"] {
    puzzle.move(:spare, :walkway(walkway(puzzle, "Market", to)))
  }

  puzzle
}

test "each change of side is explained, and the stations and the stadium stay where they are" {
  puzzle = Puzzle(:village)
  var hunt = Hunt(puzzle.flow)
  expect (hunt.line.width, hunt.found()) == (12, 0)
  expect click(edit hunt, puzzle, "Pond")
    == "Your line crosses 15: the flow of 9, plus 4 unused, plus 2 coming back."
  expect click(edit hunt, puzzle, "Market")
    == "Your line crosses 10: the flow of 9, plus 1 unused, plus 0 coming back."
  expect click(edit hunt, puzzle, "Pond") == "That's a narrowest line! You've found 1 of 1."

  before = copy hunt
  expect not hunt.change_side(place(puzzle, each("Upper", "Stadium")))
  expect hunt == before
}

test "a line that's found twice counts once, and a change of widths forgets them all" {
  var puzzle = village_with_ties()
  tied = copy puzzle.flow
  var hunt = Hunt(tied)
  expect hunt.found() == 1
  for (name, count) in [("Market", 2), ("Pond", 3), ("Pond", 3), ("Church", 4), ("Pond", 5)] {
    expect click(edit hunt, puzzle, name) == "That's a narrowest line! You've found {count} of 5."
  }

  puzzle.move(:walkway(walkway(puzzle, "Market", "Church")), :spare)
  hunt.reroute(puzzle.flow)
  expect describe_hunt(hunt)
    == "Your line crosses 12: the flow of 11, plus 1 unused, plus 0 coming back."
  hunt.reroute(tied)
  expect describe_hunt(hunt) == "That's a narrowest line! You've found 1 of 5."
}

test "a plaza that has no open walkway makes no new line, whichever side it's on" {
  var puzzle = Puzzle(:village)
  close(edit puzzle, "Church", "Stadium")
  close(edit puzzle, "Market", "Church")
  var hunt = Hunt(puzzle.flow)
  for name in ["Market", "Church"] {
    expect click(edit hunt, puzzle, name) == "That's a narrowest line! You've found 1 of 1."
  }
}

test "Show me goes round the ties from the bright one, and finds none of them" {
  puzzle = village_with_ties()
  var hunt = Hunt(puzzle.flow), seen = Set<List<Size>>()
  for press in 0..11 {
    expect hunt.show_next() == press % 5
    expect hunt.line.is_narrowest() and hunt.found() == 1
    expect (hunt.line.is_near == puzzle.flow.is_near) == (press % 5 == 0)
    seen.add(hunt.line.marked)
  }

  expect seen.size == 5
  hunt.reroute(Puzzle(:village).flow)
  expect hunt.show_next() == 0
}
