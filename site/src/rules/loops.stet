// What it is for a flow to send fans round in a circle. Such a loop balances at every junction and
// adds nothing to the total, so the rules in cuts.stet would allow it. Nothing here runs.
import ./network { Network }

// Each of these walkways begins where the one before it ends, and carries somebody.
pub spec fn is_walked(network: Network, loads: [Int], route: [Size]) -> Bool {
  require loads.size == network.walkways.size

  (every id in route { id < loads.size and loads[id] > 0 }) and every k in 1..route.size {
    network.walkways[route[k]].from == network.walkways[route[k - 1]].to
  }
}

pub spec fn is_loop(network: Network, loads: [Int], route: [Size]) -> Bool {
  require loads.size == network.walkways.size

  route.size > 0
    and is_walked(network, loads, route)
    and network.walkways[route[0]].from == network.walkways[route[route.size - 1]].to
}

pub spec fn has_no_loop(network: Network, loads: [Int]) -> Bool {
  require loads.size == network.walkways.size

  every route: List<Size> { not is_loop(network, loads, route) }
}
