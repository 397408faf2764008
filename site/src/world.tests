import random
import ./draw/fans { has_cues_for }
import ./lessons { Lesson }
import ./student { play_at_random }

test "the dots and the decks take on each change, even in a pause, and the evening goes on" {
  var puzzle = Puzzle(each(Lesson.all)), rng = random.new(0)
  var world = World(puzzle)
  for beats in [0, 3, 0] {
    before = (world.day.beats, world.day.inside())
    play_at_random(edit puzzle, edit rng, 20)
    world.follow(puzzle, Hand {})
    expect (world.day.beats, world.day.inside()) == before

    world.step(2, F32(beats))
    expect has_cues_for(world.fans, world.day.crowd)
    for id, deck in world.decks {
      expect (deck.lanes - F32(puzzle.width_of(id))).abs() < 0.01
      expect (deck.marked > 0.5) == puzzle.flow.marked.has(id)
    }
  }
}
