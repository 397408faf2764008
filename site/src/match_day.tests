import random
import ./adviser
import ./helpers/evenings { under_way }
import ./helpers/models { has_room_ahead }
import ./helpers/names { close, place, walkway }
import ./helpers/student { play_at_random }
import ./lessons { Lesson }

test "each town's crowd arrives at its greatest flow, and all of it gets in" {
  puzzle = Puzzle(each(Lesson.all))
  var day = MatchDay(puzzle)
  day.pass(1000)
  for _ in 0..100 {
    day.pass(1)
    expect day.arriving == puzzle.flow.total
  }

  least = 80_000 / puzzle.flow.total
  day.pass(F32(least))
  expect day.is_full() and least < day.beats < least + 900
}

test "the crowd takes up a wider way" {
  var puzzle = Puzzle(:village), day = MatchDay(Puzzle(:village))
  day.pass(600)
  puzzle.move(:spare, :walkway(walkway(puzzle, "Market", "Church")))
  day.reroute(puzzle)
  day.pass(600)
  expect day.arriving == 10
}

// How long a settled crowd takes to arrive at a new flow on every beat. It's watched for a good
// while after that, since a jam that's draining can match the flow by chance.
fn beats_to_catch_up(changed: Puzzle, watched: Int) -> Int {
  var day = MatchDay(Puzzle(changed.lesson)), last_miss = 0
  day.pass(1000)
  day.reroute(changed)
  for beat in 1..=watched {
    day.pass(1)
    if day.arriving != changed.flow.total { last_miss = beat }
  }

  last_miss
}

test "the crowd catches up within 600 beats of a first move onto the line or off it" {
  var puzzle = Puzzle(each(Lesson.all))
  marked = each(puzzle.flow.marked)
  roomiest = puzzle.open_walkways().max_by(id => puzzle.width_of(id) - puzzle.flow.loads[id])
    else panic("the town has no walkways")
  (from, to) = each((marked, roomiest), (roomiest, marked))
  puzzle.move(:walkway(from), :walkway(to)) catch :too_wide { return }
  expect beats_to_catch_up(puzzle, 1200) <= 600
}

// These runs are a sample. There's no known limit for all of them, and some take over 3,000 beats.
test "the crowd catches up with a run of moves too, though that can take much longer" {
  var puzzle = Puzzle(each(Lesson.all)), rng = random.new(each(0..8))
  play_at_random(edit puzzle, edit rng, 60)
  expect beats_to_catch_up(puzzle, 2400) <= 1800
}

test "an old jam drains away, unless the flow fills every way on from it" {
  var puzzle = Puzzle(each(Lesson.all)), rng = random.new(each(0..8))
  var day = MatchDay(puzzle)
  day.pass(1000)
  play_at_random(edit puzzle, edit rng, 60)
  day.reroute(puzzle)
  day.pass(2400)
  for place, queue in day.crowd.queues {
    if puzzle.flow.network.places[place] != :junction or not has_room_ahead(puzzle.flow, place) {
      continue
    }

    // Only the fans who stepped off in the last beat are there.
    ways_in = puzzle.flow.network.walkways.filter(it => it.to == place)
    expect queue.size <= ways_in.sum(it => it.width)
  }
}

test "the evening ends without the fans who are cut off, and goes on if a way is opened" {
  var puzzle = Puzzle(:village), day = under_way(Puzzle(:village))
  close(edit puzzle, "Lower", "Pond")
  day.reroute(puzzle)
  expect (puzzle.flow.total, day.fans_cut_off()) == (5, 852)
  day.pass(20_000)
  expect day.is_over() and not day.is_full() and day.crowd.on_trains() == 0
  expect (day.inside(), day.fans_cut_off()) == (79_148, 852)

  last_beat = day.beats
  day.pass(1000)
  expect day.beats == last_beat

  day.reroute(Puzzle(:village))
  expect not day.is_over()
  day.pass(1000)
  expect day.is_over() and day.is_full() and day.beats > last_beat
}

test "those who were walking to a plaza as it was cut off are left there too" {
  var puzzle = Puzzle(:village), day = under_way(Puzzle(:village))
  close(edit puzzle, "Church", "Stadium")
  day.reroute(puzzle)
  day.pass(20_000)
  expect puzzle.flow.total == 6
  expect day.is_over() and (day.inside(), day.fans_cut_off()) == (79_502, 498)
}

test "the evening waits while every station is cut off" {
  var puzzle = Puzzle(:village), day = under_way(Puzzle(:village))
  close(edit puzzle, "Market", "Church")
  close(edit puzzle, "Pond", "Orchard")
  day.reroute(puzzle)
  day.pass(30_000)
  expect (puzzle.flow.total, day.inside(), day.is_over()) == (0, 8653, false)

  puzzle.move(:spare, :walkway(walkway(puzzle, "Pond", "Orchard")))
  day.reroute(puzzle)
  day.pass(80_000)
  expect day.is_over() and day.is_full()
}

test "at the adviser's best in Riverside, one evening ends without some, and the next is full" {
  var puzzle = Puzzle(:riverside), day = under_way(Puzzle(:riverside))
  while adviser.improvement(puzzle) is some(moves) {
    for move in moves {
      puzzle.move(move.from, move.to)
      day.reroute(puzzle)
      day.pass(50)
    }
  }

  day.pass(5000)
  expect puzzle.flow.total == 31
  expect day.is_over() and day.fans_cut_off() > 0 and day.inside() + day.fans_cut_off() == 80_000

  var next = MatchDay(puzzle)
  next.pass(5000)
  expect next.is_full()
}

test "an evening that begins with a station cut off has a full house from the other" {
  var puzzle = Puzzle(:village)
  close(edit puzzle, "Lower", "Pond")
  var day = MatchDay(puzzle)
  day.pass(20_000)
  expect day.is_full() and not day.crowd.origins.has(place(puzzle, "Lower"))
}

test "whatever a student does, each fan ends up inside or cut off, and just once" {
  var puzzle = Puzzle(each(Lesson.all)), rng = random.new(each(0..2))
  var day = MatchDay(puzzle)
  for _ in 0..120 {
    day.pass(20)
    from = rng.choice(puzzle.open_walkways()) else panic("the budget has gone")
    puzzle.move(:walkway(from), :walkway(rng.below(puzzle.town.paths.size))) catch _ { continue }
    day.reroute(puzzle)
  }

  day.pass(F32(day.crowd.on_trains() / max(puzzle.flow.total, 1) + 12_000))
  expect day.inside() + day.fans_cut_off() == day.crowd.origins.size
  expect day.is_over() == (puzzle.flow.total > 0)
  expect Set.of(day.crowd.queues.flat_map(queue => queue)).size == day.crowd.origins.size
}
