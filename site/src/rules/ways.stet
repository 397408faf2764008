// Which places are cut off from the stadium.
import ./network { Network }

// It's spec data, so that there's no limit to its length.
spec data Route { walkways: [Size] }

// These walkways are all open, and lead one after another from the place to the stadium.
spec fn is_way(network: Network, place: Int, route: [Size]) -> Bool {
  id = route.first() else return network.places.find(:stadium) == place
  walkway = network.walkways.get(id) else return false
  walkway.width > 0 and walkway.from == place and is_way(network, walkway.to, route[1..])
}

pub spec fn has_way(network: Network, place: Int) -> Bool {
  any route: Route { is_way(network, place, route.walkways) }
}

// Says of each place whether it's cut off. It works back from the stadium, a walkway at a time.
pub fn which_are_cut_off(network: Network) -> List<Bool> {
  claim result.size == network.places.size and not result[network.stadium()]
  claim every place, is_cut_off in result { is_cut_off == not has_way(network, place) }

  var is_cut_off = List.filled(network.places.size, true)
  is_cut_off[network.stadium()] = false
  prove is_way(network, network.stadium(), [])
  while network.walkways.find_where(
    it => it.width > 0 and is_cut_off[it.from] and not is_cut_off[it.to]
  ) is some(id) {
    invariant every place in 0..is_cut_off.size { is_cut_off[place] or has_way(network, place) }

    proof a_way_extends_back(network, id)
    is_cut_off[network.walkways[id].from] = false
  }

  prove every place in 0..is_cut_off.size {
    every route: Route {
      not (is_cut_off[place] and is_way(network, place, route.walkways))
    }
  } by {
    no_way_leaves(network, is_cut_off, place, route.walkways)
  }

  is_cut_off
}

proof fn one_route_will_do(network: Network, place: Int, route: Route) {
  require is_way(network, place, route.walkways)
  claim has_way(network, place)
}

proof fn a_way_extends_back(network: Network, id: Size) {
  require id < network.walkways.size, network.walkways[id].width > 0
  require has_way(network, network.walkways[id].to)
  claim has_way(network, network.walkways[id].from)

  spec walkway = network.walkways[id]
  prove every route: Route {
    if is_way(network, walkway.to, route.walkways) { has_way(network, walkway.from) }
  } by {
    if is_way(network, walkway.to, route.walkways) {
      one_route_will_do(network, walkway.from, Route { walkways: [id] + route.walkways })
    }
  }
}

// If no open walkway leaves some places, and the stadium isn't among them, none of them has a way.
proof fn no_way_leaves(network: Network, is_among: [Bool], place: Size, route: [Size]) {
  require is_among.size == network.places.size, place < is_among.size
  require network.places.find(:stadium) is some(stadium) and not is_among[stadium]
  require every it in network.walkways {
    if it.width > 0 and is_among[it.from] { is_among[it.to] }
  }

  claim not (is_among[place] and is_way(network, place, route))

  if route.size > 0 and route[0] < network.walkways.size {
    no_way_leaves(network, is_among, network.walkways[route[0]].to, route[1..])
  }
}

pub proof fn the_stadium_has_a_way(network: Network) {
  require network.places.has(:stadium)
  claim has_way(network, network.stadium())

  one_route_will_do(network, network.stadium(), Route { walkways: [] })
}
