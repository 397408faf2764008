import random
import ../helpers/names
import ../helpers/student { play_at_random }
import ../lessons { Lesson }

// How many times the line crosses a path.
fn crossings(path: Segment, slopes: [Slope], stadium: Vec2) -> Int {
  is_low =
    List.filled_by(22, k => height_at(path.start.mix(path.end, F32(k) / 21), slopes, stadium).x < 0)
  List.filled_by(21, k => k).count(k => is_low[k] != is_low[k + 1])
}

test "the line crosses a walkway once if its ends are on different sides, and otherwise never" {
  var puzzle = Puzzle(each(Lesson.all)), rng = random.new(each(0..2))
  var contour = Contour(puzzle.flow.is_near)
  for _ in 0..8 {
    contour.follow(puzzle.flow.is_near, 5)
    slopes = contour.slopes(puzzle)
    for id in puzzle.open_walkways() {
      walkway = puzzle.flow.network.walkways[id]
      is_split = puzzle.flow.is_near[walkway.from] != puzzle.flow.is_near[walkway.to]
      expect crossings(puzzle.town.paths[id], slopes, puzzle.town.stadium())
        == if is_split { 1 } else { 0 }
    }

    for _ in 0..10 {
      from = rng.choice(puzzle.open_walkways()) else return
      puzzle.move(:walkway(from), :walkway(rng.below(puzzle.town.paths.size))) catch _ { continue }
    }
  }
}

test "a student's line parts any set of plazas from the rest, in as many pieces as that takes" {
  var puzzle = Puzzle(each(Lesson.all)), rng = random.new(each(0..4))
  for _ in 0..8 {
    is_near = puzzle.flow.network.places.map(
      kind => kind == :station or (kind == :junction and rng.chance(0.5))
    )
    (slopes, stadium) = (Contour(is_near).slopes(puzzle), puzzle.town.stadium())
    for place, site in puzzle.town.sites {
      expect (height_at(site.at, slopes, stadium).x < 0) == is_near[place]
    }

    for id in puzzle.open_walkways() {
      walkway = puzzle.flow.network.walkways[id]
      expect crossings(puzzle.town.paths[id], slopes, stadium)
        == if is_near[walkway.from] != is_near[walkway.to] { 1 } else { 0 }
    }

    play_at_random(edit puzzle, edit rng, 30)
  }
}

test "the line is bright across each marked walkway, and has a gap at each backward one" (
  seed: u16,
) {
  var rng = random.new(seed), puzzle = Puzzle(each(Lesson.all))
  for _ in 0..5 {
    slopes = Contour(puzzle.flow.is_near).slopes(puzzle)
    for id in puzzle.open_walkways() {
      walkway = puzzle.flow.network.walkways[id]
      if puzzle.flow.is_near[walkway.from] == puzzle.flow.is_near[walkway.to] { continue }
      surveyed = survey_at(puzzle.town.paths[id].middle(), slopes, puzzle.town.stadium())
      (distance, strength) = (surveyed.r, surveyed.b)
      expect abs(distance) < 0.5
      expect strength == if puzzle.flow.marked.has(id) { 1 } else { 0 }
    }

    play_at_random(edit puzzle, edit rng, 30)
  }
}

test "the gap spares a marked walkway that runs close beside a backward one in The Ring" {
  var puzzle = Puzzle(:ring)
  marked = names.walkway(puzzle, "Tannery", "Fountain")
  backward = names.walkway(puzzle, "Arcade", "Tannery")
  way_in = names.walkway(puzzle, "Arcade", "Stadium")
  for _ in 0..2 {
    puzzle.move(:walkway(names.walkway(puzzle, "Market", "Fountain")), :walkway(way_in))
  }

  puzzle.move(:walkway(names.walkway(puzzle, "Market", "Arcade")), :walkway(backward))
  expect puzzle.flow.marked.has(marked)

  slopes = Contour(puzzle.flow.is_near).slopes(puzzle)
  expect strength_at(puzzle.town.paths[backward].middle(), slopes) == 0
  expect strength_at(puzzle.town.paths[marked].middle(), slopes) == 1
}

test "of any two walkways that can be open together, a backward one has the gap to itself" {
  paths = each(Lesson.all).town().paths
  (near, far) = (vec2(-1, -1), vec2(1, 1))
  for marked in paths {
    for backward in paths {
      if marked.crosses(backward) or marked.middle() == backward.middle() { continue }
      slopes = [
        Slope { path: marked, start_height: near, end_height: far },
        Slope { path: backward, start_height: far, end_height: near },
      ]

      // These points span the four lanes in the middle of each.
      for aside in -1..=1 {
        expect strength_at(beside_middle(marked, F32(aside)), slopes) == 1
        expect strength_at(beside_middle(backward, F32(aside)), slopes) == 0
      }
    }
  }
}

fn beside_middle(path: Segment, paces: F32) -> Vec2 {
  path.middle() + path.heading().perpendicular() * paces
}
