import random
import ./draw/fans { has_cues_for, positions }
import ./lessons { Lesson }
import ./names { walkway }
import ./student { play_at_random }

test "the dots and the decks take on each change, even in a pause, and the evening goes on" {
  var puzzle = Puzzle(each(Lesson.all)), rng = random.new(0)
  var world = World(puzzle)
  for beats in [0, 3, 0] {
    before = (world.day.beats, world.day.inside())
    play_at_random(edit puzzle, edit rng, 20)
    world.follow(puzzle, Hand {})
    expect (world.day.beats, world.day.inside()) == before

    world.step(2, F32(beats))
    expect has_cues_for(world.fans, world.day.crowd)
    for id, deck in world.decks {
      expect (deck.lanes - F32(puzzle.width_of(id))).abs() < 0.01
      expect (deck.marked > 0.5) == puzzle.flow.marked.has(id)
    }
  }
}

test "a bridge that's narrowed to one lane in a pause has nobody standing beside it" {
  var puzzle = Puzzle(:one_bridge)
  var world = World(puzzle)
  for _ in 0..11 {
    puzzle.move(:walkway(walkway(puzzle, "Quay", "Statue")), :spare)
  }

  world.follow(puzzle, Hand {})
  for _ in 0..12 { world.step(0.25, 0) }

  // The bridge runs east from (66, 43).
  on_the_bridge = positions(world.fans).filter(at => 73 < at.x < 96 and (at.y - 43).abs() < 4)
  expect on_the_bridge.size > 50
  expect on_the_bridge.count(at => (at.y - 43).abs() > 0.5) == 0
}
