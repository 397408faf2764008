// What a flow is, what a cut is, and why no flow can be greater than any cut. Nothing here runs.
//
// A flow is a list of loads, one for each walkway. A cut is a list that says of each place whether
// it's on the near side, with the stations.
import ./network { Network }

// What a walkway's load adds to one place.
pub spec fn share(network: Network, loads: [Int], id: Int, place: Int) -> Int {
  require loads.size == network.walkways.size, 0 <= id < network.walkways.size

  walkway = network.walkways[id]
  (if walkway.to == place { loads[id] } else { 0 })
    - (if walkway.from == place { loads[id] } else { 0 })
}

// What enters a place, less what leaves it.
pub spec fn gain(network: Network, loads: [Int], place: Int) -> Int {
  require loads.size == network.walkways.size

  range_list(0, network.walkways.size).sum(id => share(network, loads, id, place))
}

pub spec fn fits(network: Network, loads: [Int]) -> Bool {
  loads.size == network.walkways.size
    and every id, walkway in network.walkways { 0 <= loads[id] <= walkway.width }
}

// No walkway carries more than its width, and whatever enters a junction leaves it.
pub spec fn is_flow(network: Network, loads: [Int]) -> Bool {
  fits(network, loads) and every place, kind in network.places {
    if kind == :junction { gain(network, loads, place) == 0 }
  }
}

pub spec fn stadium_gain(network: Network, loads: [Int], place: Int) -> Int {
  require loads.size == network.walkways.size

  if network.places.get(place) == :stadium { gain(network, loads, place) } else { 0 }
}

// How many fans get through to the stadium.
pub spec fn delivered(network: Network, loads: [Int]) -> Int {
  require loads.size == network.walkways.size

  range_list(0, network.places.size).sum(place => stadium_gain(network, loads, place))
}

pub spec fn is_cut(network: Network, is_near: [Bool]) -> Bool {
  is_near.size == network.places.size and every place, kind in network.places {
    kind == :junction or is_near[place] == (kind == :station)
  }
}

pub spec fn leads_out(network: Network, is_near: [Bool], id: Int) -> Bool {
  require is_near.size == network.places.size, 0 <= id < network.walkways.size

  is_near[network.walkways[id].from] and not is_near[network.walkways[id].to]
}

pub spec fn leads_back(network: Network, is_near: [Bool], id: Int) -> Bool {
  require is_near.size == network.places.size, 0 <= id < network.walkways.size

  is_near[network.walkways[id].to] and not is_near[network.walkways[id].from]
}

// Only a walkway that leads out of the near side counts toward a cut's width.
pub spec fn counted_width(network: Network, is_near: [Bool], id: Int) -> Int {
  require is_near.size == network.places.size, 0 <= id < network.walkways.size

  if leads_out(network, is_near, id) { network.walkways[id].width } else { 0 }
}

// A line marks the open walkways that lead out of its near side.
pub spec fn is_marked(network: Network, is_near: [Bool], id: Int) -> Bool {
  require is_near.size == network.places.size, 0 <= id < network.walkways.size

  network.walkways[id].width > 0 and leads_out(network, is_near, id)
}

pub spec fn cut_width(network: Network, is_near: [Bool]) -> Int {
  require is_near.size == network.places.size

  range_list(0, network.walkways.size).sum(id => counted_width(network, is_near, id))
}

// Any cut that's just as narrow has all of this one's near side, so it's no nearer the stations.
pub spec fn is_nearest(network: Network, is_near: [Bool]) -> Bool {
  require is_near.size == network.places.size

  every other: List<Bool> {
    if is_cut(network, other) and cut_width(network, other) == cut_width(network, is_near) {
      every place in 0..is_near.size { other[place] or not is_near[place] }
    }
  }
}

// Every walkway out of the near side is full, and every walkway back into it is empty.
pub spec fn is_tight(network: Network, loads: [Int], is_near: [Bool]) -> Bool {
  require loads.size == network.walkways.size, is_near.size == network.places.size

  every id, walkway in network.walkways {
    (if leads_out(network, is_near, id) { loads[id] == walkway.width })
      and (if leads_back(network, is_near, id) { loads[id] == 0 })
  }
}

// What a walkway's load adds to the far side, counting only the first few places.
spec fn far_share(network: Network, loads: [Int], is_near: [Bool], id: Int, places: Int) -> Int {
  require loads.size == network.walkways.size, is_near.size == network.places.size
  require 0 <= id < loads.size

  walkway = network.walkways[id]
  (if walkway.to < places and not is_near[walkway.to] { loads[id] } else { 0 })
    - (if walkway.from < places and not is_near[walkway.from] { loads[id] } else { 0 })
}

// Counting one more place adds what that place gains, if it's on the far side.
proof fn one_more_place(
  network: Network,
  loads: [Int],
  is_near: [Bool],
  place: Int,
  walkways: Int,
) {
  require fits(network, loads), is_cut(network, is_near)
  require 0 <= place < is_near.size, 0 <= walkways <= loads.size

  spec ids = range_list(0, walkways)
  claim ids.sum(id => far_share(network, loads, is_near, id, place + 1))
    == ids.sum(id => far_share(network, loads, is_near, id, place))
      + (if is_near[place] { 0 } else { ids.sum(id => share(network, loads, id, place)) })

  if walkways > 0 { one_more_place(network, loads, is_near, place, walkways - 1) }
}

// Junctions gain nothing, so the stadium gains all that the far side does.
proof fn far_side_gains(network: Network, loads: [Int], is_near: [Bool], places: Int) {
  require is_flow(network, loads), is_cut(network, is_near), 0 <= places <= is_near.size
  claim range_list(0, places).sum(place => stadium_gain(network, loads, place))
    == range_list(0, loads.size).sum(id => far_share(network, loads, is_near, id, places))

  if places > 0 {
    far_side_gains(network, loads, is_near, places - 1)
    one_more_place(network, loads, is_near, places - 1, loads.size)
  }
}

pub proof fn no_flow_exceeds_a_cut(network: Network, loads: [Int], is_near: [Bool]) {
  require is_flow(network, loads), is_cut(network, is_near)
  claim delivered(network, loads) <= cut_width(network, is_near)
  claim if is_tight(network, loads, is_near) {
    delivered(network, loads) == cut_width(network, is_near)
  }

  far_side_gains(network, loads, is_near, is_near.size)

  // No walkway adds more to the far side than the width that it counts for.
  sum_le(
    range_list(0, network.walkways.size),
    id => far_share(network, loads, is_near, id, is_near.size),
    id => counted_width(network, is_near, id),
  )
}

pub proof fn a_cut_that_equals_a_flow_is_tight(network: Network, loads: [Int], is_near: [Bool]) {
  require is_flow(network, loads), is_cut(network, is_near)
  require delivered(network, loads) == cut_width(network, is_near)
  claim is_tight(network, loads, is_near)

  far_side_gains(network, loads, is_near, is_near.size)
  no_walkway_has_slack(network, loads, is_near, loads.size)
}

// No walkway adds more than it counts for. So if the sums are equal, none adds less either.
proof fn no_walkway_has_slack(network: Network, loads: [Int], is_near: [Bool], walkways: Int) {
  require fits(network, loads), is_cut(network, is_near), 0 <= walkways <= loads.size

  spec added =
    range_list(0, walkways).sum(id => far_share(network, loads, is_near, id, is_near.size))
  spec counted = range_list(0, walkways).sum(id => counted_width(network, is_near, id))
  claim added <= counted
  claim added < counted or every id in 0..walkways {
    far_share(network, loads, is_near, id, is_near.size) == counted_width(network, is_near, id)
  }

  if walkways > 0 { no_walkway_has_slack(network, loads, is_near, walkways - 1) }
}

// The width that the loads leave empty on the walkways that lead out.
pub spec fn unused_width(network: Network, loads: [Int], is_near: [Bool]) -> Int {
  require loads.size == network.walkways.size, is_near.size == network.places.size

  range_list(0, loads.size).sum(id => unused_on(network, loads, is_near, id))
}

pub spec fn unused_on(network: Network, loads: [Int], is_near: [Bool], id: Int) -> Int {
  require loads.size == network.walkways.size, is_near.size == network.places.size
  require 0 <= id < loads.size

  if leads_out(network, is_near, id) { network.walkways[id].width - loads[id] } else { 0 }
}

// The load on the walkways that lead back.
pub spec fn load_back(network: Network, loads: [Int], is_near: [Bool]) -> Int {
  require loads.size == network.walkways.size, is_near.size == network.places.size

  range_list(0, loads.size).sum(id => if leads_back(network, is_near, id) { loads[id] } else { 0 })
}

pub proof fn a_cut_is_the_flow_and_its_waste(network: Network, loads: [Int], is_near: [Bool]) {
  require is_flow(network, loads), is_cut(network, is_near)
  claim cut_width(network, is_near)
    == delivered(network, loads)
      + unused_width(network, loads, is_near)
      + load_back(network, loads, is_near)

  far_side_gains(network, loads, is_near, is_near.size)
}

pub spec fn mark_alike(network: Network, one: [Bool], other: [Bool]) -> Bool {
  require one.size == network.places.size, other.size == network.places.size

  every id in 0..network.walkways.size {
    is_marked(network, one, id) == is_marked(network, other, id)
  }
}

// If one cut marks all that another does, it's wider, or else they mark just the same walkways.
pub proof fn more_marks_are_wider(network: Network, fewer: [Bool], more: [Bool], walkways: Int) {
  require fewer.size == network.places.size, more.size == network.places.size
  require 0 <= walkways <= network.walkways.size
  require every id in 0..network.walkways.size {
    if is_marked(network, fewer, id) { is_marked(network, more, id) }
  }

  spec narrower = range_list(0, walkways).sum(id => counted_width(network, fewer, id))
  spec wider = range_list(0, walkways).sum(id => counted_width(network, more, id))
  claim narrower <= wider
  claim (narrower == wider) == every id in 0..walkways {
    is_marked(network, fewer, id) == is_marked(network, more, id)
  }

  if walkways > 0 { more_marks_are_wider(network, fewer, more, walkways - 1) }
}
