// Directs the crowd. The greatest flow gets its share of each queue first. Those who are left over
// take any spare lanes that lead all the way to the stadium, so an old jam drains if it can. The
// rest press on wherever there's room, so the jams build up just behind the cut.
import graph
import ./crowd { Crowd }
import ./flow { Flow }
import ./network { Network, Walkway, max_width }
import ./ways { has_way, which_are_cut_off }

// Trains keep this many fans waiting at each station.
const station_room = 520

// Trains empty this much faster than the greatest flow, so they're never the narrowest place.
const spare_doors = 20

// Nobody presses on toward a junction that has this many waiting.
const junction_room = 260

// A walkway that the flow doesn't use counts as this much longer, so it's a last resort.
const detour = 100_000

// `share` is the walkway's load in the greatest flow.
data Sign { walkway: Size, share: Int, is_drain: Bool }

// The signs are in order, from the shortest way to the stadium to the longest. The first fan in a
// queue follows the flow or gets nearer, so the last few can't walk in circles.
pub type Stewards { signs: List<Sign>, pub readonly is_cut_off: List<Bool>, doors: Int }

// They know just which of this network's places are cut off.
pub spec fn Stewards.know(self, network: Network) -> Bool {
  @is_cut_off.size == network.places.size
    and every place, is_cut_off in @is_cut_off { is_cut_off == not has_way(network, place) }
}

pub fn Stewards.new(flow: Flow, lengths: [Size]) -> Stewards {
  claim result.know(flow.network)

  Stewards {
    signs: signs_for(flow, costs_of(flow, lengths)),
    is_cut_off: which_are_cut_off(flow.network),
    doors: flow.total + spare_doors,
  }
}

// How long each walkway counts as.
fn costs_of(flow: Flow, lengths: [Size]) -> List<Int> {
  List.filled_by(lengths.size, id => lengths[id] + if flow.loads[id] > 0 { 0 } else { detour })
}

// An open walkway gets a sign if the flow uses it, it's a drain, or it leads nearer to the stadium.
fn signs_for(flow: Flow, costs: [Int]) -> List<Sign> {
  distances = distances_to_stadium(flow.network, costs, id => flow.network.walkways[id].width > 0)
  is_drain = which_are_drains(flow, costs)
  var ranked = List<(Int, Sign)>()
  for id, walkway in flow.network.walkways {
    if walkway.width == 0 or flow.network.places[walkway.from] == :stadium { continue }
    rest_of_way = distances[walkway.to] else continue
    sign = Sign { walkway: id, share: flow.loads[id], is_drain: is_drain[id] }
    if sign.share > 0 or sign.is_drain or leads_nearer(walkway, distances) {
      ranked.push((costs[id] + rest_of_way, sign))
    }
  }

  ranked.sort_by(((whole_way, _)) => whole_way)
  ranked.map(((_, sign)) => sign)
}

// A drain has lanes that the flow leaves spare, and leads nearer to the stadium by way of such
// lanes alone.
fn which_are_drains(flow: Flow, costs: [Int]) -> List<Bool> {
  walkways = flow.network.walkways
  has_spare = List.filled_by(walkways.size, id => flow.loads[id] < walkways[id].width)
  distances = distances_to_stadium(flow.network, costs, id => has_spare[id])
  List.filled_by(walkways.size, id => has_spare[id] and leads_nearer(walkways[id], distances))
}

fn leads_nearer(walkway: Walkway, distances: [Int?]) -> Bool {
  distances[walkway.from] is some(from_start)
    and distances[walkway.to] is some(from_end)
    and from_end < from_start
}

// For each place, the least cost of a way by the walkways that can be taken, if it has one.
fn distances_to_stadium(network: Network, costs: [Int], can_take: fn(Size) -> Bool) -> List<Int?> {
  places = network.places
  var backward = List<(Int, Int)>(), open_costs = List<u32>()
  for id, walkway in network.walkways {
    if not can_take(id) { continue }
    backward.push((walkway.to, walkway.from))
    open_costs.push(u32(costs[id]))
  }

  ways = graph.Network.from_edges(places.size, backward) else panic("a walkway has no end")
  paths = ways.shortest_paths([network.stadium()], open_costs)
  List.filled_by(places.size, place => paths.cost(place))
}

// Whoever has got off a train in between did so at a station that has a way to the stadium.
pub spec fn skips_cut_off_stations(before: Crowd, after: Crowd) -> Bool {
  after.network == before.network
    and after.origins.size >= before.origins.size
    and every fan, station in after.origins {
      if fan < before.origins.size {
        station == before.origins[fan]
      } else {
        has_way(before.network, station)
      }
    }
}

// Runs one beat. The trains pass by a station that's cut off.
pub fn Stewards.direct(self, edit crowd: Crowd) {
  proved require @know(crowd.network)
  claim skips_cut_off_stations(old crowd, crowd)

  for place in 0..crowd.queues.size {
    if crowd.network.places[place] != :station or @is_cut_off[place] { continue }
    for _ in 0..min(station_room - crowd.queues[place].size, @doors) { crowd.alight(place) }
  }

  crowd.beat(@share_out(crowd))
}

// A queue is dealt out in three turns, in this order. Draining comes before pressing on, which
// could otherwise lead a jam's spare fans back round to it.
type Turn = flowing | draining | pressing_on

// Deals out each queue a lane at a time, so that a short one is shared among its walkways.
fn Stewards.share_out(self, crowd: Crowd) -> List<Size> {
  var wanted = List.filled(crowd.walking.size, Size(0))
  var waiting = crowd.queues.map(queue => queue.size)
  for turn in Turn.all {
    lanes = @signs.map(sign => sign.lanes_in(turn, crowd))
    for _ in 0..max_width {
      for k, sign in @signs {
        if wanted[sign.walkway] >= lanes[k] { continue }
        start = crowd.network.walkways[sign.walkway].from
        if waiting[start] == 0 { continue }
        waiting[start] -= 1
        wanted[sign.walkway] += 1
      }
    }
  }

  wanted
}

// How many of its walkway's lanes may be in use by the end of this turn.
fn Sign.lanes_in(self, turn: Turn, crowd: Crowd) -> Int {
  walkway = crowd.network.walkways[@walkway]
  match turn {
    :flowing => @share
    :draining => if @is_drain and has_room(crowd, walkway.to) { walkway.width } else { @share }
    :pressing_on => if has_room(crowd, walkway.to) { walkway.width } else { @share }
  }
}

fn has_room(crowd: Crowd, place: Size) -> Bool {
  crowd.network.places[place] == :stadium or crowd.queues[place].size < junction_room
}

// How many fans are waiting at the places that are cut off.
pub fn Stewards.fans_cut_off(self, crowd: Crowd) -> Int {
  var count = 0
  for place, queue in crowd.queues {
    if @is_cut_off[place] { count += queue.size }
  }

  count
}
