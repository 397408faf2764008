// Works out a few moves that let one more fan through. It asks for the cheapest flow that's one
// greater, where using width that isn't there yet costs extra, and then moves width to match.
import graph
import ./hand { Move }
import ./puzzle { Puzzle }
import ./rules/network { Holder, max_width }

// What it costs to send a fan along a walkway that has room, and along one that needs widening.
data Prices { built: u32, unbuilt: u32, may_draw: Bool }

// First it tries for the fewest moves, and then for the least width.
const strategies = [
  Prices { built: 1, unbuilt: 100, may_draw: true },
  Prices { built: 100, unbuilt: 101, may_draw: true },
  Prices { built: 100, unbuilt: 101, may_draw: false },
]

pub fn improvement(puzzle: Puzzle) -> List<Move>? {
  for prices in strategies {
    moves = moves_toward(copy puzzle, widths_needed(puzzle, prices)) else continue
    return moves
  }

  none
}

fn widths_needed(puzzle: Puzzle, prices: Prices) -> List<Int> {
  (places, walkways) = (puzzle.flow.network.places, puzzle.flow.network.walkways)
  var edges = List<(Int, Int)>(), room = List<u32>(), costs = List<u32>()

  // Each walkway is two edges: the width that it has, and the width that it could be given.
  for id, walkway in walkways {
    may_widen = walkway.width > 0 or (prices.may_draw and puzzle.obstacle_to(id) is none)
    edges += [(walkway.from, walkway.to), (walkway.from, walkway.to)]
    room += [u32(walkway.width), if may_widen { u32(max_width - walkway.width) } else { 0 }]
    costs += [prices.built, prices.unbuilt]
  }

  // One more place stands for the trains, and feeds every station.
  (trains, wanted) = (places.size, puzzle.flow.total + 1)
  for place, kind in places {
    if kind != :station { continue }
    edges.push((trains, place))
    room.push(u32(wanted))
    costs.push(0)
  }

  ways = graph.Network.from_edges(places.size + 1, edges) else panic("a walkway has no end")
  loads = ways.min_cost_flow(trains, puzzle.flow.network.stadium(), room, costs, wanted).edge_flows
  List.filled_by(walkways.size, id => Int(loads[2 * id] + loads[2 * id + 1]))
}

// Tries the moves out on a copy. It's none if one is refused, or they don't add to the flow.
fn moves_toward(take puzzle: Puzzle, needed: [Int]) -> List<Move>? {
  before = puzzle.flow.total
  ids = List.filled_by(needed.size, id => Size(id))
  var moves = List<Move>()
  while puzzle.flow.total <= before {
    // The line is widened first, so that each move's effect can be seen.
    short = try ids
      .filter(id => needed[id] > puzzle.width_of(id))
      .max_by(id => puzzle.flow.marked.has(id))
    move = Move { from: try donor(puzzle, needed), to: :walkway(short) }
    puzzle.move(move.from, move.to) catch _ { return none }
    moves.push(move)
  }

  moves
}

fn donor(puzzle: Puzzle, needed: [Int]) -> Holder? {
  if puzzle.flow.network.spare > 0 { return :spare }
  roomiest = try puzzle.open_walkways().max_by(id => puzzle.width_of(id) - needed[id])
  if puzzle.width_of(roomiest) > needed[roomiest] { :walkway(roomiest) } else { none }
}
