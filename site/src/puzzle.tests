import random
import ./adviser
import ./helpers/models { expect_every_narrowest_line_once, meet_midway }
import ./helpers/names { place, walkway }
import ./helpers/student { play_at_random }

fn draw(edit puzzle: Puzzle, from: Str, to: Str) {
  puzzle.move(:spare, :walkway(puzzle.walkway_to_draw(place(puzzle, from), place(puzzle, to))))
}

test "widening a bridge does nothing, and widening a marked walkway does" {
  var puzzle = Puzzle(:riverside)
  puzzle.move(:spare, :walkway(walkway(puzzle, "Quay", "Statue")))
  expect puzzle.flow.total == 17
  puzzle.move(:spare, :walkway(walkway(puzzle, "Market", "Quay")))
  expect puzzle.flow.total == 18
}

test "a second bridge costs one spare, and lets one more through" {
  var puzzle = Puzzle(:one_bridge)
  draw(edit puzzle, "Mill", "Chapel")
  expect (puzzle.flow.total, puzzle.flow.network.spare) == (13, 5)
}

test "each stroke that can't be drawn has its reason" {
  var puzzle = Puzzle(:one_bridge), ring = Puzzle(:ring)
  expect draw(edit puzzle, "Stadium", "Statue") fails Refusal.out_of_stadium
  expect draw(edit puzzle, "Market", "North") fails Refusal.into_station
  expect draw(edit puzzle, "North", "Stadium") fails Refusal.too_far
  expect draw(edit puzzle, "Chapel", "Stadium") fails Refusal.obstructed
  expect draw(edit puzzle, "Statue", "Quay") fails Refusal.oncoming
  expect draw(edit puzzle, "Quay", "Statue") fails Refusal.too_wide
  expect draw(edit ring, "Arcade", "Fountain") fails Refusal.nothing_spare
}

test "a walkway can be drawn across another only once that's closed" {
  var puzzle = Puzzle(:riverside)
  draw(edit puzzle, "Mill", "Statue")
  expect draw(edit puzzle, "Quay", "Chapel") fails Refusal.crossing
  puzzle.move(:walkway(walkway(puzzle, "Mill", "Statue")), :spare)
  draw(edit puzzle, "Quay", "Chapel")
}

test "after any run of moves, no two open walkways cross or run against each other" (seed: u16) {
  var rng = random.new(seed), puzzle = Puzzle(each(Lesson.all))
  for _ in 0..10 {
    play_at_random(edit puzzle, edit rng, 20)
    (open, paths) = (puzzle.open_walkways(), puzzle.town.paths)
    for id in open {
      (from, to) = (puzzle.flow.network.walkways[id].from, puzzle.flow.network.walkways[id].to)
      expect not open.any(other => meet_midway(paths[id], paths[other]))
      expect not open.any(other => puzzle.town.walkway_between(to, from) == other)
    }
  }
}

test "width can't be moved straight onto a walkway that couldn't be drawn" {
  var puzzle = Puzzle(:riverside)
  draw(edit puzzle, "Mill", "Statue")
  (across, back) = (walkway(puzzle, "Quay", "Chapel"), walkway(puzzle, "Statue", "Mill"))
  expect puzzle.move(:spare, :walkway(across)) fails Refusal.crossing
  expect puzzle.move(:spare, :walkway(back)) fails Refusal.oncoming
}

test "the flow sends nobody round the ring from Cross by Tower and Library back to Cross" {
  var puzzle = Puzzle(:wrong_way)
  puzzle.move(:walkway(walkway(puzzle, "Cross", "Circus")), :spare)
  puzzle.move(:walkway(walkway(puzzle, "Arcade", "Stadium")), :spare)
  draw(edit puzzle, "Vale", "Cross")
  draw(edit puzzle, "Library", "Cross")
  ring = [("Cross", "Tower"), ("Tower", "Library"), ("Library", "Cross")]
  expect ring.map(((from, to)) => puzzle.flow.loads[walkway(puzzle, from, to)]).has(0)
}

test "in any town, the ties are those that are found by trying every set of plazas" {
  set_time_limit(2m)
  var puzzle = Puzzle(each(Lesson.all)), rng = random.new(0)
  for _ in 0..3 {
    expect_every_narrowest_line_once(puzzle.flow.network)
    play_at_random(edit puzzle, edit rng, 60)
  }
}

// The adviser leaves little width unused, so more and more lines tie.
test "the ties are exact all the way to where the adviser stops" {
  set_time_limit(2m)
  var puzzle = Puzzle(each(Lesson.village, Lesson.ring))
  while adviser.improvement(puzzle) is some(moves) {
    for move in moves { puzzle.move(move.from, move.to) }
    expect_every_narrowest_line_once(puzzle.flow.network)
  }
}
