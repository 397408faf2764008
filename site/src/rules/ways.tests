import graph
import ../helpers/samples { SampleWalkway, network_of }

test "a closed walkway, a loop and a walkway that leads the wrong way are no way out" {
  network =
    network_of([(0, 2, 1), (2, 6, 1), (1, 3, 1), (3, 4, 1), (4, 3, 1), (4, 6, 0), (2, 5, 1)])
  expect which_are_cut_off(network) == [false, true, false, true, true, true, false]
}

test "the places that are cut off are those from which a search never gets to the stadium" (
  walkways: [SampleWalkway; 10],
) {
  var open = List<(Int, Int)>()
  for (from, to, width) in walkways {
    if width > 0 { open.push((from, to)) }
  }

  town = graph.Graph.from_edges(7, open) else panic("a walkway has no end")
  expect which_are_cut_off(network_of(walkways))
    == List.filled_by(7, place => not town.reached([place])[6])
}
