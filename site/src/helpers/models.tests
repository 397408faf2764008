// Slow, plain ways to get answers that the program works out otherwise. They share none of its
// reasoning, so that one slip can't change both.
import graph
import ../geometry { Segment }
import ../rules/flow { Flow }
import ../rules/network { Network }
import ../rules/ties { Ties }

// Whether two paths meet away from their ends, found by solving for where their lines meet. The
// proofs take `crosses` at its word, so this is what checks it.
pub fn meet_midway(one: Segment, other: Segment) -> Bool {
  (a, b, apart) = (one.end - one.start, other.end - other.start, other.start - one.start)
  determinant = a.x * b.y - a.y * b.x
  if determinant == 0 { return false }
  along_one = (apart.x * b.y - apart.y * b.x) / determinant
  along_other = (apart.x * a.y - apart.y * a.x) / determinant
  0.001 < along_one < 0.999 and 0.001 < along_other < 0.999
}

// Whether there's a way to the stadium along walkways that the flow doesn't fill.
pub fn has_room_ahead(flow: Flow, place: Size) -> Bool {
  var roomy = List<(Int, Int)>()
  for id, way in flow.network.walkways {
    if flow.loads[id] < way.width { roomy.push((way.from, way.to)) }
  }

  ways = graph.Graph.from_edges(flow.network.places.size, roomy) else panic("a walkway has no end")
  ways.reached([place])[flow.network.stadium()]
}

fn marked_by(network: Network, is_near: [Bool]) -> List<Int> {
  List.filled_by(network.walkways.size, id => id).filter(id => {
    walkway = network.walkways[id]
    walkway.width > 0 and is_near[walkway.from] and not is_near[walkway.to]
  })
}

// The walkways that each of the ties marks.
pub fn marks_of(ties: Ties) -> List<List<Int>> {
  ties.lines.map(it => marked_by(ties.flow.network, it))
}

// Tries every set of plazas, and goes by the widths alone.
pub fn expect_every_narrowest_line_once(network: Network) {
  plazas =
    List.filled_by(network.places.size, it => it).filter(it => network.places[it] == :junction)
  var least = Int.max_value(), narrowest = Set<List<Int>>()
  for bits in 0..(1 << plazas.size) {
    var is_near = network.places.map(kind => kind == :station)
    for k, place in plazas { is_near[place] = (bits >> k) & 1 == 1 }
    marked = marked_by(network, is_near)
    width = marked.sum(id => network.walkways[id].width)
    if width < least { (least, narrowest) = (width, Set()) }
    if width == least { narrowest.add(marked) }
  }

  ties = Ties(Flow(network))
  expect ties.lines.size == narrowest.size and Set.of(marks_of(ties)) == narrowest
  expect ties.lines[0] == ties.flow.is_near
  for id in 0..network.walkways.size {
    expect ties.marks(id) == marks_of(ties).any(marked => marked.has(id))
  }
}
