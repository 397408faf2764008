import random
import shading { vec2 }
import ./helpers/layouts { close_up, target_at }
import ./helpers/names { place, walkway }
import ./helpers/student { play_at_random }
import ./lessons { Lesson }

fn stroke(edit hand: Hand, puzzle: Puzzle, from: Vec2, to: Vec2) -> Move? {
  layout = close_up(puzzle)
  hand.over = target_at(layout, from)
  hand.press()
  hand.over = target_at(layout, to)
  hand.release(puzzle, from == to)
}

test "a walkway is widened by a tap, and gives its width to wherever it's dragged" {
  puzzle = Puzzle(:riverside)
  bridge: Holder = :walkway(walkway(puzzle, "Quay", "Statue"))
  lane: Holder = :walkway(walkway(puzzle, "Market", "Quay"))
  var hand = Hand {}
  expect stroke(edit hand, puzzle, vec2(53, 39), vec2(53, 39)) == Move { from: :spare, to: lane }
  expect stroke(edit hand, puzzle, vec2(85, 41), vec2(53, 39)) == Move { from: bridge, to: lane }
  expect stroke(edit hand, puzzle, vec2(85, 41), vec2(85, 58)) == Move { from: bridge, to: :spare }
  expect stroke(edit hand, puzzle, vec2(85, 58), vec2(85, 41)) is none
}

test "a walkway is drawn by a drag between two places, or a tap on each" {
  puzzle = Puzzle(:riverside)
  (mill, statue) = (vec2(69, 18), vec2(101, 38))
  drawn = Move { from: :spare, to: :walkway(walkway(puzzle, "Mill", "Statue")) }
  var hand = Hand {}
  expect stroke(edit hand, puzzle, mill, statue) == drawn
  expect stroke(edit hand, puzzle, mill, mill) is none
  expect hand.can_draw_to(puzzle, place(puzzle, "Statue"))
  expect not hand.can_draw_to(puzzle, place(puzzle, "Orchard"))
  expect stroke(edit hand, puzzle, statue, statue) == drawn
  expect stroke(edit hand, puzzle, mill, vec2(164, 46)) fails Refusal.too_far
  expect hand.held == :ground
}

test "a stray tap on a place is dropped by a second tap, or by a drag from somewhere else" {
  puzzle = Puzzle(:riverside)
  (mill, statue, stadium) = (vec2(69, 18), vec2(101, 38), vec2(164, 46))
  var hand = Hand {}
  for _ in 0..2 { expect stroke(edit hand, puzzle, stadium, stadium) is none }
  expect hand.held == :ground
  expect stroke(edit hand, puzzle, stadium, stadium) is none
  expect stroke(edit hand, puzzle, mill, statue)?.to == :walkway(walkway(puzzle, "Mill", "Statue"))
}

test "a stroke isn't offered when there's no spare width to draw it with" {
  puzzle = Puzzle(:ring)
  hand = Hand { held: :place(place(puzzle, "Arcade")) }
  expect not hand.can_draw_to(puzzle, place(puzzle, "Fountain"))
}

fn changes_the_town(take puzzle: Puzzle, from: Vec2, to: Vec2) -> Bool {
  var hand = Hand {}
  chosen = stroke(edit hand, puzzle, from, to) catch _ { return false }
  move = chosen else return false
  puzzle.move(move.from, move.to) catch _ { return false }
  true
}

test "a stroke between any two places is offered just if letting go would draw it" {
  var puzzle = Puzzle(each(Lesson.all)), rng = random.new(each(0..3))
  for _ in 0..4 {
    for start, first in puzzle.town.sites {
      for end, last in puzzle.town.sites {
        is_offered = Hand { held: :place(start) }.can_draw_to(puzzle, end)
        expect is_offered == changes_the_town(copy puzzle, first.at, last.at)
      }
    }

    play_at_random(edit puzzle, edit rng, 40)
  }
}

test "a tap on a wide bridge's outer lane widens the bridge, and not the footpath beside it" {
  var puzzle = Puzzle(:riverside), hand = Hand {}
  puzzle.move(:spare, :walkway(walkway(puzzle, "Quay", "Arcade")))
  bridge: Holder = :walkway(walkway(puzzle, "Quay", "Statue"))
  outer_lane = vec2(78, 45.2)
  expect stroke(edit hand, puzzle, outer_lane, outer_lane)?.to == bridge
}
