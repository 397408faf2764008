import graph
import random
import ../helpers/samples { Place, SampleWalkway, network_of }
import ./network { Width }

test "the narrowest place needn't be at either end" {
  flow = Flow(network_of([(0, 2, 9), (1, 2, 9), (2, 3, 3), (2, 4, 2), (3, 6, 8), (4, 6, 8)]))
  expect flow.total == 5
  expect flow.marked == [2, 3]
  expect flow.is_near == [true, true, true, false, false, false, false]
}

test "a walkway that points back across the cut isn't counted, and carries nobody" {
  flow = Flow(network_of([(0, 2, 9), (2, 6, 2), (1, 3, 3), (3, 6, 9), (3, 2, 12)]))
  expect (flow.total, flow.marked, flow.loads[4]) == (5, [1, 2], 0)
}

test "a tempting shortcut is given up, to let a second fan through" {
  flow = Flow(network_of([(0, 2, 1), (2, 3, 1), (3, 6, 1), (0, 3, 1), (2, 6, 1)]))
  expect flow.loads == [1, 0, 1, 1, 1]
}

test "of two cuts that tie, the one nearer the stations is marked" {
  expect Flow(network_of([(0, 2, 4), (2, 6, 4)])).marked == [0]
}

test "with no way through, nothing flows and nothing is marked" {
  flow = Flow(network_of([(0, 2, 4), (2, 6, 0)]))
  expect flow.total == 0 and flow.marked.is_empty()
  expect Flow(network_of([])).total == 0
}

// Tries every cut, and takes the narrowest. Of those that tie, it takes the smallest near side.
fn expect_the_nearest_least_cut(walkways: [SampleWalkway]) {
  // There's a bit for each place on the near side, and the stations have the lowest two.
  cuts = List.filled_by(16, junctions => {
    is_near = List.filled_by(7, place => (((junctions << 2) | 3) >> place) & 1 == 1)
    crossed = List.filled_by(walkways.size, id => Size(id)).filter(id => {
      (from, to, width) = walkways[id]
      width > 0 and is_near[from] and not is_near[to]
    })

    (crossed.sum(id => walkways[id].2), is_near, crossed)
  })

  flow = Flow(network_of(walkways))
  expect cuts.min_by(((width, is_near, _)) => (width, is_near.count(it => it)))
    == (flow.total, flow.is_near, flow.marked)
}

test "the flow equals the least cut, as found by trying them all" (walkways: List<SampleWalkway>) {
  expect_the_nearest_least_cut(walkways)
}

test "where equal widths make many cuts tie, the nearest is marked" (ends: [(Place, Place); 16]) {
  expect_the_nearest_least_cut(ends.map(((from, to)) => (from, to, Width(1))))
}

// Few networks tempt the search into a loop, so each run tries a good many.
test "the walkways that carry fans never form a loop" (seed: u16) {
  var rng = random.new(seed)
  for _ in 0..50 {
    walkways =
      List.filled_by(20, _ => (Place(rng.below(7)), Place(rng.below(7)), Width(rng.below(13))))
    flow = Flow(network_of(walkways))
    var used = List<(Int, Int)>()
    for id, (from, to, _) in walkways {
      if flow.loads[id] > 0 { used.push((from, to)) }
    }

    ways = graph.Graph.from_edges(7, used) else panic("a walkway has no end")
    expect ways.reverse_toposort() succeeds
  }
}
