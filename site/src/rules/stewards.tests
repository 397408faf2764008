import ./samples { Link, network_of }

fn direct_for(edit crowd: Crowd, beats: Int) -> Stewards {
  stewards = Stewards(Flow(crowd.network), crowd.walking.map(rows => rows.size))
  for _ in 0..beats { stewards.direct(edit crowd) }
  stewards
}

fn crowd_on(links: [Link]) -> Crowd {
  Crowd(network_of(links), List.filled_by(links.size, id => Size(1 + id % 3)))
}

test "once the crowd settles, it arrives at exactly the greatest flow" (links: [Link; 16]) {
  var crowd = crowd_on(links)
  _ = direct_for(edit crowd, 200)
  before = crowd.queues[6].size
  _ = direct_for(edit crowd, 10)
  expect crowd.queues[6].size - before == 10 * Flow(crowd.network).total
}

test "the jam is just behind the cut, and moves when the cut does" {
  var crowd = crowd_on([(0, 2, 4), (2, 3, 2), (3, 6, 3)])
  _ = direct_for(edit crowd, 400)
  expect 260 <= crowd.queues[2].size < 270 and crowd.queues[3].size == 2

  crowd.adapt_to(network_of([(0, 2, 2), (2, 3, 4), (3, 6, 3)]))
  _ = direct_for(edit crowd, 400)
  expect crowd.queues[2].size == 2 and crowd.queues[3].size == 2
}

test "every fan gets in exactly once, even if the walkways have a loop" {
  var crowd =
    crowd_on([(0, 2, 12), (1, 3, 12), (2, 3, 5), (3, 4, 12), (4, 2, 9), (4, 6, 8), (2, 6, 12)])
  _ = direct_for(edit crowd, 4200)
  expect crowd.queues[6].sorted() == List.filled_by(80_000, fan => Size(fan))
}

test "fans who are cut off wait, and go on when there's a way again" {
  var crowd = crowd_on([(0, 2, 4), (1, 2, 4), (2, 6, 1)])
  expect direct_for(edit crowd, 100).stranded(crowd) == 0

  crowd.adapt_to(network_of([(0, 2, 4), (1, 2, 0), (2, 6, 12)]))
  expect direct_for(edit crowd, 100).stranded(crowd) == crowd.queues[1].size
  stuck = crowd.queues[1][0]

  crowd.adapt_to(network_of([(0, 2, 4), (1, 2, 1), (2, 6, 12)]))
  expect direct_for(edit crowd, 100).stranded(crowd) == 0
  expect crowd.queues[6].has(stuck)
}

test "nobody gets off at a station while it's cut off, even if a walkway leaves it" {
  var crowd = crowd_on([(0, 2, 4), (2, 6, 4), (1, 3, 4), (3, 6, 0)])
  _ = direct_for(edit crowd, 100)
  expect crowd.origins.has(0) and not crowd.origins.has(1)

  crowd.adapt_to(network_of([(0, 2, 4), (2, 6, 0), (1, 3, 4), (3, 6, 4)]))
  before = crowd.origins.size
  _ = direct_for(edit crowd, 100)
  expect crowd.origins[before..].has(1) and not crowd.origins[before..].has(0)
}

test "the trains keep up with a very great flow" {
  var crowd = crowd_on([(0, 6, 12); 8])
  _ = direct_for(edit crowd, 10)
  before = crowd.queues[6].size
  _ = direct_for(edit crowd, 1)
  expect crowd.queues[6].size - before == 96
}
