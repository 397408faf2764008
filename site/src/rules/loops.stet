// What it is for a flow to send fans round in a circle. Such a loop balances at every junction and
// adds nothing to the total, so the rules in cuts.stet would allow it. Nothing here runs.
import ./network { Network }

// Each of these walkways begins where the one before it ends, and carries somebody.
pub spec fn is_walked(network: Network, loads: [Int], route: [Size]) -> Bool {
  require loads.size == network.walkways.size

  (every id in route { id < loads.size and loads[id] > 0 }) and every k in 1..route.size {
    network.walkways[route[k]].from == network.walkways[route[k - 1]].to
  }
}

pub spec fn is_loop(network: Network, loads: [Int], route: [Size]) -> Bool {
  require loads.size == network.walkways.size

  route.size > 0
    and is_walked(network, loads, route)
    and network.walkways[route[0]].from == network.walkways[route[route.size - 1]].to
}

pub spec fn has_no_loop(network: Network, loads: [Int]) -> Bool {
  require loads.size == network.walkways.size

  every route: List<Size> { not is_loop(network, loads, route) }
}

// Nobody walks into this part of the town from the rest of it.
pub spec fn is_never_entered(network: Network, loads: [Int], is_inside: [Bool]) -> Bool {
  require loads.size == network.walkways.size, is_inside.size == network.places.size

  every id, walkway in network.walkways {
    if loads[id] > 0 and is_inside[walkway.to] { is_inside[walkway.from] }
  }
}

// A loop that left such a part couldn't get back.
pub proof fn no_loop_leaves(
  network: Network,
  loads: [Int],
  is_inside: [Bool],
  route: [Size],
  k: Int,
) {
  require loads.size == network.walkways.size, is_inside.size == network.places.size
  require is_never_entered(network, loads, is_inside), is_loop(network, loads, route)
  require 0 <= k < route.size
  claim if is_inside[network.walkways[route[k]].from] { is_inside[network.walkways[route[k]].to] }

  began_inside(network, loads, is_inside, route, 0, k)
  if k + 1 < route.size {
    began_inside(network, loads, is_inside, route, k + 1, route.size - 1)
  }
}

proof fn began_inside(
  network: Network,
  loads: [Int],
  is_inside: [Bool],
  route: [Size],
  first: Int,
  last: Int,
) {
  require loads.size == network.walkways.size, is_inside.size == network.places.size
  require is_never_entered(network, loads, is_inside), is_walked(network, loads, route)
  require 0 <= first <= last < route.size
  claim if is_inside[network.walkways[route[last]].from] {
    is_inside[network.walkways[route[first]].from]
  }

  if first < last {
    began_inside(network, loads, is_inside, route, first, last - 1)
  }
}
