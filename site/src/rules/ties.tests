import ../helpers/models { expect_every_narrowest_line_once, marks_of }
import ../helpers/samples { Place, SampleWalkway, network_of }
import ./network { Width }

test "each walkway of an even corridor is a narrowest line, starting with the bright one" {
  ties = Ties(Flow(network_of([(0, 2, 4), (2, 3, 4), (3, 4, 5), (4, 6, 4)])))
  expect marks_of(ties) == [[0], [1], [3]]
  expect List.filled_by(4, id => ties.marks(id)) == [true, true, false, true]
}

test "a plaza that's cut off or unused makes no tie, and with no way through there's one line" {
  expect marks_of(Ties(Flow(network_of([(0, 2, 3), (2, 6, 4), (2, 3, 1), (4, 6, 2)])))) == [[0]]
  expect marks_of(Ties(Flow(network_of([(0, 2, 3), (2, 6, 0)])))) == [[]]
}

test "the lines are those that are found by trying every set of plazas" (
  walkways: List<SampleWalkway>,
) {
  expect_every_narrowest_line_once(network_of(walkways))
}

test "none is missed or counted twice where equal widths make many tie" (
  ends: [(Place, Place); 12],
) {
  expect_every_narrowest_line_once(network_of(ends.map(((from, to)) => (from, to, Width(1)))))
}
