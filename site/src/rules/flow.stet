// Finds the greatest flow and the narrowest cut, by the method of Ford and Fulkerson. It keeps
// looking for a way to get one more fan through. Once there's none, the places that it could still
// reach are the near side of the cut.
import ./cuts {
  counted_width, cut_width, delivered, fits, gain, is_cut, is_flow, is_nearest, is_tight, leads_out,
  share, stadium_gain,
}
import ./loops { has_no_loop, is_loop, is_never_entered }
import ./network { Network, Walkway }

// `loads` says how many fans each walkway carries in a beat, and `total` how many get through.
// `marked` has the open walkways that lead out of the near side.
pub type Flow {
  pub readonly network: Network,
  pub readonly loads: List<Int>,
  pub readonly total: Int,
  pub readonly is_near: List<Bool>,
  pub readonly marked: List<Size>,
}
  claim is_flow(@network, @loads) and delivered(@network, @loads) == @total
  // Nobody who follows the loads comes back to a place that they've left.
  claim has_no_loop(@network, @loads)
  claim is_cut(@network, @is_near) and cut_width(@network, @is_near) == @total
  claim is_nearest(@network, @is_near)
  claim every id in @marked {
    id < @network.walkways.size
      and @network.walkways[id].width > 0
      and leads_out(@network, @is_near, id)
  }
  claim every id, walkway in @network.walkways {
    if walkway.width > 0 and leads_out(@network, @is_near, id) { @marked.has(id) }
  }
  // The widths of the marked walkways add up to exactly the flow.
  claim @marked.sum(id => @network.walkways[id].width) == @total

// No other way of routing the crowd gets more fans through.
pub proof fn is_greatest(flow: Flow, other_loads: [Int]) {
  require is_flow(flow.network, other_loads)
  claim delivered(flow.network, other_loads) <= flow.total

  cuts.no_flow_exceeds_a_cut(flow.network, other_loads, flow.is_near)
}

// No other line between the stations and the stadium crosses less width.
pub proof fn is_narrowest(flow: Flow, other_cut: [Bool]) {
  require is_cut(flow.network, other_cut)
  claim cut_width(flow.network, other_cut) >= flow.total

  cuts.no_flow_exceeds_a_cut(flow.network, flow.loads, other_cut)
}

pub fn Flow.new(take network: Network) -> Flow {
  claim result.network == network
  claim terminates
  claim never panics

  // Each round gets one more fan through, and the cut around the stations is a limit to that.
  spec stations = network.places.map(kind => kind == :station)
  var loads = List.filled(network.walkways.size, 0)
  loop {
    // The loads are a proper flow after every round, and not only at the end.
    invariant is_flow(network, loads) and has_no_loop(network, loads)
    decreases cut_width(network, stations) - delivered(network, loads)

    search = explore(network, loads)
    if reached_stadium(network, search.is_reached) is some(stadium) {
      spec before = loads
      send_one_more(network, edit loads, search, stadium)
      proof makes_no_loop(network, before, loads, search)
      proof cuts.no_flow_exceeds_a_cut(network, loads, stations)
      continue
    }

    is_near = search.is_reached
    marked = walkways_out(network, is_near)
    total = marked.sum(id => network.walkways[id].width)
    proof cuts.no_flow_exceeds_a_cut(network, loads, is_near)
    proof reaches_the_nearest_cut(network, loads, search)
    return Flow { network, loads, total, is_near, marked }
  }
}

// The places that one more fan could get to. For each, `way_in` is the walkway that the search came
// by, and `steps` is how many places had been reached by then, or 0 for a station.
data Search { is_reached: List<Bool>, way_in: List<Size>, steps: List<Int> }

// One more fan can go along a walkway that has room. One can also go against a walkway that's in
// use, by taking over the rest of a walker's journey and sending that walker another way.
fn room_toward(walkway: Walkway, load: Int, place: Size) -> Int {
  if walkway.to == place { walkway.width - load } else if walkway.from == place { load } else { 0 }
}

fn other_end(walkway: Walkway, place: Size) -> Size {
  if walkway.to == place { walkway.from } else { walkway.to }
}

spec fn has_way_in(network: Network, loads: [Int], search: Search, place: Size) -> Bool {
  require loads.size == network.walkways.size, covers(network, search), place < network.places.size

  id = search.way_in[place]
  if id >= loads.size { return false }
  before = other_end(network.walkways[id], place)
  room_toward(network.walkways[id], loads[id], place) > 0
    and search.is_reached[before]
    and 0 <= search.steps[before] < search.steps[place]
}

spec fn covers(network: Network, search: Search) -> Bool {
  count = network.places.size
  search.is_reached.size == count and search.way_in.size == count and search.steps.size == count
}

// Every station has been reached, and any other place that was has a trail back to one.
spec fn is_sound(network: Network, loads: [Int], search: Search) -> Bool {
  fits(network, loads) and covers(network, search) and every place, kind in network.places {
    search.steps[place] >= 0
      and if kind == :station {
        search.is_reached[place]
      } else {
        not search.is_reached[place] or has_way_in(network, loads, search, place)
      }
  }
}

// A cut that ties with the search's is tight too, so the search never got past it.
proof fn reaches_the_nearest_cut(network: Network, loads: [Int], search: Search) {
  require is_flow(network, loads), is_sound(network, loads, search)
  require cut_width(network, search.is_reached) == delivered(network, loads)
  claim is_nearest(network, search.is_reached)

  prove every other: List<Bool> {
    if is_cut(network, other) and cut_width(network, other) == delivered(network, loads) {
      every place in 0..other.size { other[place] or not search.is_reached[place] }
    }
  } by {
    cuts.a_cut_that_equals_a_flow_is_tight(network, loads, other)
    prove every place in 0..other.size { other[place] or not search.is_reached[place] } by {
      no_trail_crosses(network, loads, search, other, place)
    }
  }
}

proof fn no_trail_crosses(
  network: Network,
  loads: [Int],
  search: Search,
  cut: [Bool],
  place: Size,
) {
  require is_sound(network, loads, search), is_cut(network, cut), is_tight(network, loads, cut)
  require place < network.places.size
  claim cut[place] or not search.is_reached[place]
  decreases search.steps[place]

  if search.is_reached[place] and network.places[place] != :station {
    before = other_end(network.walkways[search.way_in[place]], place)
    no_trail_crosses(network, loads, search, cut, before)
  }
}

spec fn was_reached_within(search: Search, place: Int, steps: Int) -> Bool {
  require 0 <= place < search.steps.size, search.is_reached.size == search.steps.size

  search.is_reached[place] and search.steps[place] < steps
}

// The search took an unused walkway only when no used one led into the places that it had reached.
spec fn goes_back_first(network: Network, loads: [Int], search: Search) -> Bool {
  require is_sound(network, loads, search)

  every place, kind in network.places {
    if kind != :station and search.is_reached[place] and loads[search.way_in[place]] == 0 {
      every id, walkway in network.walkways {
        if loads[id] > 0 and was_reached_within(search, walkway.to, search.steps[place]) {
          was_reached_within(search, walkway.from, search.steps[place])
        }
      }
    }
  }
}

// Each walkway that has come into use is the one that the search took to its end.
spec fn opens_only_the_trail(
  network: Network,
  before: [Int],
  after: [Int],
  search: Search,
) -> Bool {
  require is_sound(network, before, search), after.size == before.size

  every id, walkway in network.walkways {
    if before[id] == 0 and after[id] > 0 {
      network.places[walkway.to] != :station
        and search.is_reached[walkway.to]
        and search.way_in[walkway.to] == id
    }
  }
}

// A new loop would need a newly used walkway. But that leaves the places that the search had
// reached by then, and nobody walks back into those.
proof fn makes_no_loop(network: Network, before: [Int], after: [Int], search: Search) {
  require is_sound(network, before, search), goes_back_first(network, before, search)
  require after.size == before.size, opens_only_the_trail(network, before, after, search)
  require has_no_loop(network, before)
  claim has_no_loop(network, after)

  prove every route: List<Size> { not is_loop(network, after, route) } by {
    if is_loop(network, after, route) {
      prove every k in 0..route.size { before[route[k]] > 0 } by {
        if before[route[k]] == 0 {
          steps = search.steps[network.walkways[route[k]].to]
          earlier = range_list(0, network.places.size)
            .map(place => was_reached_within(search, place, steps))
          loops.no_loop_leaves(network, after, earlier, route, k)
        }
      }

      // So the loop was there already, and it can't have been.
      prove is_loop(network, before, route)
    }
  }
}

fn explore(network: Network, loads: [Int]) -> Search {
  proved require fits(network, loads)
  claim is_sound(network, loads, result) and is_tight(network, loads, result.is_reached)
  claim goes_back_first(network, loads, result)

  var search = Search {
    is_reached: network.places.map(kind => kind == :station),
    way_in: List.filled(network.places.size, 0),
    steps: List.filled(network.places.size, 0),
  }

  loop {
    // Each round reaches one more place.
    invariant is_sound(network, loads, search) and goes_back_first(network, loads, search)
    invariant every steps in search.steps { steps <= search.is_reached.count(it => it) }
    decreases search.is_reached.count(it => not it)

    (id, place) = easiest_step(network, loads, search.is_reached) else return search
    search.is_reached[place] = true
    search.way_in[place] = id
    search.steps[place] = search.is_reached.count(it => it)
  }
}

spec fn is_step(network: Network, loads: [Int], is_reached: [Bool], id: Size, place: Size) -> Bool {
  require fits(network, loads), is_reached.size == network.places.size

  id < loads.size
    and room_toward(network.walkways[id], loads[id], place) > 0
    and is_reached[other_end(network.walkways[id], place)]
    and not is_reached[place]
}

// A walkway that leads to a new place, and that place. Going against one comes first, which keeps
// loops out of the flow. After that, choosing the least crowded spreads the fans over the town.
fn easiest_step(network: Network, loads: [Int], is_reached: [Bool]) -> (Size, Size)? {
  proved require fits(network, loads), is_reached.size == network.places.size
  claim if result is some((id, place)) {
    is_step(network, loads, is_reached, id, place)
  } else {
    is_tight(network, loads, is_reached)
  }

  claim if result is some((id, _)) and loads[id] == 0 {
    is_never_entered(network, loads, is_reached)
  }

  var easiest: (Size, Size)? = none, most_ease = 0
  for id, walkway in network.walkways {
    if is_reached[walkway.from] == is_reached[walkway.to] { continue }
    place = if is_reached[walkway.from] { walkway.to } else { walkway.from }
    room = room_toward(walkway, loads[id], place)
    if room == 0 { continue }
    if place == walkway.from { return (id, place) }
    ease = 100 * room / walkway.width
    if easiest is none or ease > most_ease { (easiest, most_ease) = ((id, place), ease) }
  }

  easiest
}

fn reached_stadium(network: Network, is_reached: [Bool]) -> Size? {
  for place, kind in network.places {
    if kind == :stadium and is_reached[place] { return place }
  }

  none
}

spec fn one_if(condition: Bool) -> Int {
  if condition { 1 } else { 0 }
}

// Follows the trail back from the stadium to a station.
fn send_one_more(network: Network, edit loads: List<Int>, search: Search, stadium: Size) {
  proved require is_flow(network, loads), is_sound(network, loads, search)
  proved require network.places.get(stadium) == :stadium and search.is_reached[stadium]
  claim is_flow(network, loads) and opens_only_the_trail(network, old loads, loads, search)
  claim delivered(network, loads) == delivered(network, old loads) + 1 by {
    sum_differs_at(
      range_list(0, network.places.size),
      stadium,
      place => stadium_gain(network, loads, place),
      place => stadium_gain(network, old loads, place),
    )
  }

  var here = stadium
  while network.places[here] != :station {
    invariant here < network.places.size and search.is_reached[here] and fits(network, loads)

    // Only this place is short of a fan, and the rest of the trail is untouched.
    invariant every place in 0..network.places.size {
      gain(network, loads, place) - gain(network, old loads, place)
        == one_if(place == stadium) - one_if(place == here)
    }

    invariant every id, walkway in network.walkways {
      if max(search.steps[walkway.from], search.steps[walkway.to]) <= search.steps[here] {
        loads[id] == (old loads)[id]
      }
    }

    decreases search.steps[here]

    id = search.way_in[here]
    bring_one(network, edit loads, id, here)
    here = other_end(network.walkways[id], here)
  }
}

// Brings one more fan to `here` from the walkway's other end.
fn bring_one(network: Network, edit loads: List<Int>, id: Size, here: Size) {
  proved require fits(network, loads), id < loads.size
  proved require room_toward(network.walkways[id], loads[id], here) > 0
  claim fits(network, loads)
  claim every other in 0..loads.size { other == id or loads[other] == (old loads)[other] }
  claim every place in 0..network.places.size {
    gain(network, loads, place) - gain(network, old loads, place)
      == one_if(place == here) - one_if(place == other_end(network.walkways[id], here))
  } by {
    sum_differs_at(
      range_list(0, loads.size),
      id,
      k => share(network, loads, k, place),
      k => share(network, old loads, k, place),
    )
  }

  loads[id] += if network.walkways[id].to == here { 1 } else { -1 }
}

fn walkways_out(network: Network, is_near: [Bool]) -> List<Size> {
  proved require is_near.size == network.places.size
  claim every id in result {
    id < network.walkways.size
      and network.walkways[id].width > 0
      and leads_out(network, is_near, id)
  }

  claim every id, walkway in network.walkways {
    if walkway.width > 0 and leads_out(network, is_near, id) { result.has(id) }
  }

  claim result.sum(id => network.walkways[id].width) == cut_width(network, is_near)

  var found = List<Size>()
  for id, walkway in network.walkways {
    if walkway.width > 0 and walkway.leads_out(is_near) { found.push(id) }
  }

  found
}
