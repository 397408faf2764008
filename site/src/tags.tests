import ./helpers/evenings { under_way }
import ./helpers/names { close, place, walkway }
import ./lessons { Lesson }

fn listed(day: MatchDay, puzzle: Puzzle) -> List<Text> {
  all_in(day, puzzle)
    .map(tag => "{puzzle.town.sites[tag.place].name}: {tag.waiting} {tag.reason.words}")
}

test "a station is tagged as soon as it's cut off, but not while nobody is there" {
  var puzzle = Puzzle(:village), day = under_way(Puzzle(:village))
  close(edit puzzle, "Lower", "Pond")
  day.reroute(puzzle)
  expect listed(day, puzzle) == ["Lower: 852 cut off"]
  expect listed(under_way(puzzle), puzzle).is_empty()

  day.reroute(Puzzle(:village))
  expect listed(day, Puzzle(:village)).is_empty()
}

test "a plaza's tag counts those who walk in after it's been cut off" {
  var puzzle = Puzzle(:village), day = under_way(Puzzle(:village))
  close(edit puzzle, "Church", "Stadium")
  day.reroute(puzzle)
  expect all_in(day, puzzle) is [tag] and tag.waiting < 498
  day.pass(200)
  expect listed(day, puzzle) == ["Church: 498 cut off"]
}

test "a jam is tagged as a backlog only beyond the line, and while a hundred are waiting" {
  var puzzle = Puzzle(:village), day = under_way(Puzzle(:village))
  (gate, church) = (walkway(puzzle, "Church", "Stadium"), place(puzzle, "Church"))
  for _ in 0..3 { puzzle.move(:walkway(gate), :spare) }
  day.reroute(puzzle)
  day.pass(1000)
  expect puzzle.flow.total == 8 and day.crowd.queues[church].size >= 260
  expect listed(day, puzzle).is_empty()

  puzzle.move(:spare, :walkway(gate))
  day.reroute(puzzle)
  day.pass(1000)
  expect puzzle.flow.total == 9 and listed(day, puzzle) == ["Church: 260 backlog"]

  // It drains by one on each beat.
  puzzle.move(:spare, :walkway(gate))
  day.reroute(puzzle)
  day.pass(160)
  expect listed(day, puzzle) == ["Church: 100 backlog"]
  for _ in 160..1000 {
    day.pass(1)
    expect listed(day, puzzle).is_empty()
  }
}

test "a backlog drains by an empty walkway that the flow doesn't use" {
  var puzzle = Puzzle(:village), day = under_way(Puzzle(:village))
  for _ in 0..3 {
    puzzle.move(:walkway(walkway(puzzle, "Upper", "Market")), :spare)
  }

  for _ in 0..2 {
    puzzle.move(:spare, :walkway(walkway(puzzle, "Market", "Church")))
    puzzle.move(:spare, :walkway(walkway(puzzle, "Lower", "Pond")))
  }

  day.reroute(puzzle)
  empty = walkway(puzzle, "Market", "Pond")
  expect (puzzle.flow.total, puzzle.flow.loads[empty]) == (11, 0)
  expect listed(day, puzzle) is [tag] and tag.starts_with("Market") and tag.ends_with("backlog")

  day.pass(100)
  expect day.crowd.walking[empty].any(row => not row.is_empty())
  day.pass(400)
  expect day.arriving == 12
  day.pass(500)
  expect listed(day, puzzle).is_empty()
  day.pass(500)
  for _ in 0..500 {
    day.pass(1)
    expect day.arriving == 11
  }

  day.pass(10_000)
  expect day.is_full()
}

test "a backlog drains by a walkway that's drawn for it, though the flow stays the same" {
  var puzzle = Puzzle(:village), day = under_way(Puzzle(:village))
  (gate, drawn) = (walkway(puzzle, "Church", "Stadium"), walkway(puzzle, "Church", "Pond"))
  for _ in 0..3 { puzzle.move(:walkway(gate), :spare) }
  day.reroute(puzzle)
  day.pass(400)
  puzzle.move(:spare, :walkway(gate))
  day.reroute(puzzle)
  day.pass(1000)
  expect puzzle.flow.total == 9 and listed(day, puzzle) == ["Church: 260 backlog"]

  puzzle.move(:spare, :walkway(drawn))
  day.reroute(puzzle)
  day.pass(100)
  expect puzzle.flow.total == 9 and day.crowd.walking[drawn].any(row => not row.is_empty())
  day.pass(400)
  expect listed(day, puzzle).is_empty()
}

// These beats were recorded before an evening could end without anyone.
test "a town as it begins never has a tag, and its house is full on the same beat as ever" {
  set_time_limit(2m)
  (lesson, last_beat) = each(
    (Lesson.riverside, 5353),
    (Lesson.village, 9283),
    (Lesson.wrong_way, 5532),
    (Lesson.one_bridge, 7209),
    (Lesson.ring, 4336),
  )

  puzzle = Puzzle(lesson)
  var day = MatchDay(puzzle)
  while not day.is_over() {
    day.pass(1)
    expect all_in(day, puzzle).is_empty()
  }

  expect day.is_full() and day.beats == last_beat
}
