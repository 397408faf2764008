import ./samples { Link, network_of }

test "the narrowest place needn't be at either end" {
  flow = Flow(network_of([(0, 2, 9), (1, 2, 9), (2, 3, 3), (2, 4, 2), (3, 6, 8), (4, 6, 8)]))
  expect flow.total == 5
  expect flow.marked == [2, 3]
  expect flow.is_near == [true, true, true, false, false, false, false]
}

test "a walkway that points back across the cut isn't counted, and carries nobody" {
  flow = Flow(network_of([(0, 2, 9), (2, 6, 2), (1, 3, 3), (3, 6, 9), (3, 2, 12)]))
  expect (flow.total, flow.marked, flow.loads[4]) == (5, [1, 2], 0)
}

test "a tempting shortcut is given up, to let a second fan through" {
  flow = Flow(network_of([(0, 2, 1), (2, 3, 1), (3, 6, 1), (0, 3, 1), (2, 6, 1)]))
  expect flow.loads == [1, 0, 1, 1, 1]
}

test "of two cuts that tie, the one nearer the stations is marked" {
  expect Flow(network_of([(0, 2, 4), (2, 6, 4)])).marked == [0]
}

test "with no way through, nothing flows and nothing is marked" {
  flow = Flow(network_of([(0, 2, 4), (2, 6, 0)]))
  expect flow.total == 0 and flow.marked.is_empty()
  expect Flow(network_of([])).total == 0
}

test "the flow equals the least cut, as found by trying them all" (links: List<Link>) {
  var least = Int.max_value()
  for junctions in 0..16 {
    // There's a bit for each place on the near side, and the stations have the lowest two.
    near = (junctions << 2) | 3
    width = links.sum(((from, to, width)) => {
      if (near >> from) & 1 == 1 and (near >> to) & 1 == 0 { width } else { 0 }
    })

    least = min(least, width)
  }

  expect Flow(network_of(links)).total == least
}
