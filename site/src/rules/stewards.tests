import random
import ../helpers/models { has_room_ahead }
import ../helpers/samples { SampleWalkway, network_of }
import ../helpers/student { play_at_random }
import ../lessons { Lesson }
import ../puzzle { Puzzle }
import ./network { Kind }

fn direct_for(edit crowd: Crowd, beats: Int) -> Stewards {
  stewards = Stewards(Flow(crowd.network), crowd.walking.map(rows => rows.size))
  for _ in 0..beats { stewards.direct(edit crowd) }
  stewards
}

fn crowd_on(walkways: [SampleWalkway]) -> Crowd {
  Crowd(network_of(walkways), List.filled_by(walkways.size, id => Size(1 + id % 3)))
}

test "once the crowd settles, it arrives at exactly the greatest flow" (
  walkways: [SampleWalkway; 16],
) {
  var crowd = crowd_on(walkways)
  _ = direct_for(edit crowd, 200)
  before = crowd.queues[6].size
  _ = direct_for(edit crowd, 10)
  expect crowd.queues[6].size - before == 10 * Flow(crowd.network).total
}

// Puts this many fans at each place, by letting them off trains as if it were a station.
fn jammed(network: Network, jams: [Int]) -> Crowd {
  stations = List.filled(network.places.size, Kind.station)
  lengths = List.filled_by(network.walkways.size, id => Size(1 + id % 3))
  var crowd = Crowd(Network(stations, network.walkways, 0), lengths)
  for place, count in jams {
    for _ in 0..count { crowd.alight(place) }
  }

  crowd.adapt_to(network)
  crowd
}

// At least one more than the flow should get in on each beat, until the jams that can go have gone.
fn expect_jams_to_drain(network: Network, jams: [Int]) {
  var crowd = jammed(network, jams)
  (flow, stadium) = (Flow(network), network.stadium())
  _ = direct_for(edit crowd, jams.sum() + 100)
  for place, kind in network.places {
    if kind != :junction or not has_room_ahead(flow, place) { continue }

    // Nobody is there but the flow's own fans, who stepped off in the last beat.
    var passing = 0
    for id, way in network.walkways {
      if way.to == place { passing += flow.loads[id] }
    }

    expect crowd.queues[place].size <= passing
  }

  before = crowd.queues[stadium].size
  _ = direct_for(edit crowd, 10)
  expect crowd.queues[stadium].size - before == 10 * flow.total or crowd.on_trains() == 0
}

// Some are over the size at which nobody presses on toward a junction.
type Jam = Int where 0 <= it <= 300

test "in any network, every jam with room ahead drains" (
  walkways: [SampleWalkway; 16],
  jams: [Jam; 4],
) {
  expect_jams_to_drain(network_of(walkways), [0, 0, jams[0], jams[1], jams[2], jams[3]])
}

test "a jam with room ahead drains at each plaza of each town, however it has been changed" {
  set_time_limit(2m)
  var puzzle = Puzzle(each(Lesson.all)), rng = random.new(each(0..4))
  for _ in 0..25 {
    play_at_random(edit puzzle, edit rng, 20)
    network = puzzle.flow.network
    expect_jams_to_drain(network, network.places.map(kind => if kind == :junction {
      20
    } else {
      0
    }))
  }
}

test "in any network, all who aren't cut off get in" (
  walkways: [SampleWalkway; 16],
  jams: [Jam; 6],
) {
  var crowd = jammed(network_of(walkways), jams)
  stewards = direct_for(edit crowd, 0)
  for _ in 0..jams.sum() + 100 { crowd.beat(stewards.share_out(crowd)) }
  expect crowd.queues[6].size + stewards.fans_cut_off(crowd) == jams.sum()
  expect stewards.fans_cut_off(crowd) == stewards.fans_cut_off(jammed(crowd.network, jams))
}

test "the jam is just behind the cut, and moves when the cut does" {
  var crowd = crowd_on([(0, 2, 4), (2, 3, 2), (3, 6, 3)])
  _ = direct_for(edit crowd, 400)
  expect 260 <= crowd.queues[2].size < 270 and crowd.queues[3].size == 2

  crowd.adapt_to(network_of([(0, 2, 2), (2, 3, 4), (3, 6, 3)]))
  _ = direct_for(edit crowd, 400)
  expect crowd.queues[2].size == 2 and crowd.queues[3].size == 2
}

test "every fan gets in exactly once, even if the walkways have a loop" {
  var crowd =
    crowd_on([(0, 2, 12), (1, 3, 12), (2, 3, 5), (3, 4, 12), (4, 2, 9), (4, 6, 8), (2, 6, 12)])
  _ = direct_for(edit crowd, 4200)
  expect crowd.queues[6].sorted() == List.filled_by(80_000, fan => Size(fan))
}

test "fans who are cut off wait, and go on when there's a way again" {
  var crowd = crowd_on([(0, 2, 4), (1, 2, 4), (2, 6, 1)])
  expect direct_for(edit crowd, 100).fans_cut_off(crowd) == 0

  crowd.adapt_to(network_of([(0, 2, 4), (1, 2, 0), (2, 6, 12)]))
  expect direct_for(edit crowd, 100).fans_cut_off(crowd) == crowd.queues[1].size
  stuck = crowd.queues[1][0]

  crowd.adapt_to(network_of([(0, 2, 4), (1, 2, 1), (2, 6, 12)]))
  expect direct_for(edit crowd, 100).fans_cut_off(crowd) == 0
  expect crowd.queues[6].has(stuck)
}

test "nobody gets off at a station while it's cut off, even if a walkway leaves it" {
  var crowd = crowd_on([(0, 2, 4), (2, 6, 4), (1, 3, 4), (3, 6, 0)])
  _ = direct_for(edit crowd, 100)
  expect crowd.origins.has(0) and not crowd.origins.has(1)

  crowd.adapt_to(network_of([(0, 2, 4), (2, 6, 0), (1, 3, 4), (3, 6, 4)]))
  before = crowd.origins.size
  _ = direct_for(edit crowd, 100)
  expect crowd.origins[before..].has(1) and not crowd.origins[before..].has(0)
}

test "the trains keep up with a very great flow" {
  var crowd = crowd_on([(0, 6, 12); 8])
  _ = direct_for(edit crowd, 10)
  before = crowd.queues[6].size
  _ = direct_for(edit crowd, 1)
  expect crowd.queues[6].size - before == 96
}
