import random
import ../lessons { Lesson }

// How many times the line crosses a path.
fn crossings(path: Segment, slopes: [Slope], stadium: Vec2) -> Int {
  is_low =
    List.filled_by(22, k => height_at(path.start.mix(path.end, F32(k) / 21), slopes, stadium).x < 0)
  List.filled_by(21, k => k).count(k => is_low[k] != is_low[k + 1])
}

test "the line crosses a walkway once if its ends are on different sides, and otherwise never" {
  var puzzle = Puzzle(each(Lesson.all)), rng = random.new(each(0..2))
  var contour = Contour(puzzle.flow.is_near)
  for _ in 0..8 {
    contour.follow(puzzle.flow.is_near, 5)
    slopes = contour.slopes(puzzle)
    for id in puzzle.open_walkways() {
      walkway = puzzle.flow.network.walkways[id]
      is_split = puzzle.flow.is_near[walkway.from] != puzzle.flow.is_near[walkway.to]
      expect crossings(puzzle.town.paths[id], slopes, puzzle.town.stadium())
        == if is_split { 1 } else { 0 }
    }

    for _ in 0..10 {
      from = rng.choice(puzzle.open_walkways()) else return
      puzzle.move(:walkway(from), :walkway(rng.below(puzzle.town.paths.size))) catch _ { continue }
    }
  }
}
