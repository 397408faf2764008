import math { tau }
import random
import ./draw/fans { has_cues_for, positions }
import ./helpers/evenings { under_way }
import ./helpers/names { close, place, walkway }
import ./helpers/student { play_at_random }
import ./hunt { Hunt }
import ./lessons { Lesson }
import ./town { lane_width, plaza_radius, stadium_radii }

// Gives the world these widths, with the bright line and an idle hand.
fn show(edit world: World, puzzle: Puzzle) {
  world.follow(puzzle, Hand {}, ShownLine(puzzle, none))
}

test "a town opens on the evening that other tests take to be under way" {
  puzzle = Puzzle(each(Lesson.all))
  expect World(puzzle).day == under_way(puzzle)
}

test "the dots and the decks take on each change, even in a pause, and the evening goes on" {
  var puzzle = Puzzle(each(Lesson.all)), rng = random.new(0)
  var world = World(puzzle)
  for beats in [0, 3, 0] {
    before = (world.day.beats, world.day.inside())
    play_at_random(edit puzzle, edit rng, 20)
    show(edit world, puzzle)
    expect (world.day.beats, world.day.inside()) == before

    world.step(2, F32(beats))
    expect has_cues_for(world.fans, world.day.crowd)
    for id, deck in world.decks {
      expect (deck.lanes - F32(puzzle.width_of(id))).abs() < 0.01
      expect (deck.marked > 0.5) == puzzle.flow.marked.has(id)
    }
  }
}

test "nothing of the bright line is left on a hunt's first frame, in the same town or another" {
  var world = World(Puzzle(:village))
  puzzle = Puzzle(each(Lesson.village, Lesson.wrong_way))
  line = Hunt(puzzle.flow).line
  world.follow(puzzle, Hand {}, ShownLine(puzzle, line))
  world.step(0.01, 0)
  expect world.contour == Contour(line.is_near)
  for id, deck in world.decks {
    expect deck.marked == if line.marked.has(id) { 1 } else { 0 }
  }
}

test "a hunt marks the student's walkways and rings their plazas, and leaves the crowd alone" {
  puzzle = Puzzle(:village)
  var world = World(puzzle), unhunted = World(puzzle), hunt = Hunt(puzzle.flow)
  for name in ["Pond", "Market", "Orchard", "Pond"] {
    expect hunt.change_side(place(puzzle, name))
    world.follow(puzzle, Hand {}, ShownLine(puzzle, hunt.line))
    world.step(1, 20)
    unhunted.step(1, 20)
    expect world.day == unhunted.day
    for id, deck in world.decks { expect (deck.marked > 0.5) == hunt.line.marked.has(id) }
    for plaza in world.plazas {
      expect (plaza.behind > 0.5) == hunt.line.is_near[plaza.place]
    }
  }

  show(edit world, puzzle)
  expect (world.day, world.contour) == (unhunted.day, Contour(puzzle.flow.is_near))
  expect world.plazas.all(plaza => plaza.behind == 0)
}

test "a bridge that's narrowed to one lane in a pause has nobody standing beside it" {
  var puzzle = Puzzle(:one_bridge)
  var world = World(puzzle)
  for _ in 0..11 {
    puzzle.move(:walkway(walkway(puzzle, "Quay", "Statue")), :spare)
  }

  show(edit world, puzzle)
  for _ in 0..12 { world.step(0.25, 0) }

  // The bridge runs east from (66, 43), where the queue is now over seven paces in radius.
  on_the_bridge = positions(world.fans).filter(at => 74 < at.x < 96 and (at.y - 43).abs() < 4)
  expect on_the_bridge.size > 50
  expect on_the_bridge.count(at => (at.y - 43).abs() > 0.5) == 0
}

// A long queue spills over its plaza, at 11 fans to the square pace. At a station, some are still
// on their way from the tracks.
fn is_at_place(world: World, place: Size, at: Vec2) -> Bool {
  site = world.puzzle.town.sites[place]
  queue_radius = (F32(world.day.crowd.queues[place].size) / 11 / 3.14).sqrt()
  tracks = railways.beside(site.at, world.puzzle.town.stadium())
  is_arriving = site.kind == :station and (at - site.at).dot(tracks - site.at) > 0
  (at - site.at).length() < max(queue_radius, if is_arriving { 8 } else { plaza_radius }) + 1
}

test "at any pace, each fan is soon drawn on its walkway's paving or at the place where it waits" {
  set_time_limit(2m)
  var puzzle = Puzzle(each(Lesson.all)), rng = random.new(1)
  var world = World(puzzle)
  for beats_a_second in [0, 2, 20, 160, 0] {
    play_at_random(edit puzzle, edit rng, 20)
    show(edit world, puzzle)
    for _ in 0..8 { world.step(0.25, F32(beats_a_second) / 4) }

    dots = positions(world.fans)
    for place, queue in world.day.crowd.queues {
      if place == puzzle.flow.network.stadium() { continue }
      expect queue.count(fan => not is_at_place(world, place, dots[fan])) == 0
    }

    for id, rows in world.day.crowd.walking {
      (path, curb) = (puzzle.town.paths[id], F32(puzzle.width_of(id)) * lane_width / 2 + 0.25)
      astray = rows.flat_map(row => row).filter(fan => path.distance_to(dots[fan]) > curb)

      // Those who have just set out may still be leaving the queue.
      expect astray.all(fan => is_at_place(world, puzzle.flow.network.walkways[id].from, dots[fan]))
    }
  }
}

// How many fans are drawn in each of the 24 blocks of seats.
fn seated_by_block(world: World) -> List<Int> {
  var counts = List.filled(24, 0)
  dots = positions(world.fans)
  for fan in world.day.crowd.queues[world.puzzle.flow.network.stadium()] {
    seat = (dots[fan] - world.puzzle.town.stadium()) / stadium_radii
    expect 0.52 < seat.length() < 0.9
    counts[((seat.y.atan2(seat.x) / tau + 1) * 24).to_int_clamped(0, 48) % 24] += 1
  }

  counts
}

test "every block of seats fills alike, whichever stations the fans come from as the evening goes" {
  set_time_limit(4m)
  var puzzle = Puzzle(each(Lesson.all)), rng = random.new(each(0..2))
  var world = World(puzzle)
  town = puzzle.lesson.town()
  stations = town.sites.count(site => site.kind == :station)
  while world.day.crowd.on_trains() > 0 {
    // Any of the stations may be cut off for a while, but not all of them.
    puzzle = Puzzle(puzzle.lesson)
    kept = rng.below(stations)
    is_shut = List.filled_by(stations, station => station != kept and rng.chance(0.6))
    for way in town.network.walkways.filter(it => is_shut.get(it.from) == true) {
      close(edit puzzle, town.sites[way.from].name, town.sites[way.to].name)
    }

    show(edit world, puzzle)
    world.step(1, 2000)
    fair_share = world.day.inside() / 24
    for count in seated_by_block(world) {
      expect (count - fair_share).abs() <= 60 + fair_share / 20
    }
  }
}

// The village without Lower's walkway, on the frame when its evening ends.
fn at_kick_off() -> World {
  var puzzle = Puzzle(:village), world = World(Puzzle(:village))
  close(edit puzzle, "Lower", "Pond")
  show(edit world, puzzle)
  world.step(1, 20_000)
  world
}

test "those who are cut off stay for the match, and the next evening starts with an empty town" {
  var world = at_kick_off()
  lower = place(world.puzzle, "Lower")
  expect not world.fireworks.sparks(Vec2.zero()).is_empty()

  // A pause holds the match up, and a move that lets nobody through doesn't.
  world.step(20, 0)
  var puzzle = copy world.puzzle
  close(edit puzzle, "Market", "Pond")
  show(edit world, puzzle)
  for _ in 0..14 { world.step(1, 20) }
  dots = positions(world.fans)
  expect world.day.crowd.queues[lower].count(fan => is_at_place(world, lower, dots[fan])) == 852

  world.step(0.25, 5)
  expect (world.day.beats, world.day.crowd.on_trains(), world.day.fans_cut_off()) == (0, 80_000, 0)
  expect has_cues_for(world.fans, world.day.crowd)
}

test "opening a way in the match puts it off, and a whole one follows when the evening ends again" {
  var world = at_kick_off()
  closed = copy world.puzzle
  for _ in 0..13 { world.step(1, 20) }
  show(edit world, Puzzle(:village))

  // Either the way is closed again in a pause, or they all walk in before the next frame.
  if each(true, false) { show(edit world, closed) }
  world.step(1, 2000)
  expect world.fireworks.sparks(Vec2.zero()).size > 0
  for _ in 0..14 {
    world.step(1, 20)
    expect world.day.is_over()
  }

  world.step(0.25, 5)
  expect world.day.crowd.on_trains() == 80_000
}
