import ../helpers/samples { SampleWalkway, network_of }

test "a line counts the width that leads out, and nothing for a backward or a closed walkway" {
  flow = Flow(network_of([(0, 2, 8), (2, 3, 2), (1, 3, 4), (3, 6, 7), (2, 6, 3), (3, 4, 0)]))
  line = Line(flow, [true, true, false, true, false, false, false])
  expect (line.marked, line.backward) == ([0, 3], [1])
  expect (line.width, flow.total, line.unused, line.coming_back) == (15, 9, 4, 2)
  expect not line.is_narrowest()
}

test "any line's sum is the flow, plus what's unused, plus what comes back" (
  walkways: [SampleWalkway; 12],
  junctions: [Bool; 4],
) {
  flow = Flow(network_of(walkways))
  line = Line(flow, [true, true] + junctions + [false])
  expect line.width == flow.total + line.unused + line.coming_back
  expect line.unused >= 0 and line.coming_back >= 0

  bright = Line(flow, flow.is_near)
  expect bright.is_narrowest() and bright.marked == flow.marked
}
