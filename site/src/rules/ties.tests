import ./network { Network, Width }
import ./samples { Link, Place, network_of }

fn marked_by(network: Network, is_near: [Bool]) -> List<Int> {
  List.filled_by(network.walkways.size, id => id).filter(id => {
    walkway = network.walkways[id]
    walkway.width > 0 and is_near[walkway.from] and not is_near[walkway.to]
  })
}

fn listed(ties: Ties) -> List<List<Int>> { ties.lines.map(it => marked_by(ties.flow.network, it)) }

test "each walkway of an even corridor is a narrowest line, starting with the bright one" {
  ties = Ties(Flow(network_of([(0, 2, 4), (2, 3, 4), (3, 4, 5), (4, 6, 4)])))
  expect listed(ties) == [[0], [1], [3]]
  expect List.filled_by(4, id => ties.marks(id)) == [true, true, false, true]
}

test "a dead end or an unused plaza makes no tie, and with no way through there's one line" {
  expect listed(Ties(Flow(network_of([(0, 2, 3), (2, 6, 4), (2, 3, 1), (4, 6, 2)])))) == [[0]]
  expect listed(Ties(Flow(network_of([(0, 2, 3), (2, 6, 0)])))) == [[]]
}

// Tries every set of plazas, and goes by the widths alone.
pub fn expect_every_narrowest_line_once(network: Network) {
  plazas =
    List.filled_by(network.places.size, it => it).filter(it => network.places[it] == :junction)
  var least = Int.max_value(), narrowest = Set<List<Int>>()
  for bits in 0..(1 << plazas.size) {
    var is_near = network.places.map(kind => kind == :station)
    for k, place in plazas { is_near[place] = (bits >> k) & 1 == 1 }
    marked = marked_by(network, is_near)
    width = marked.sum(id => network.walkways[id].width)
    if width < least { (least, narrowest) = (width, Set()) }
    if width == least { narrowest.add(marked) }
  }

  ties = Ties(Flow(network))
  expect ties.lines.size == narrowest.size and Set.of(listed(ties)) == narrowest
  expect ties.lines[0] == ties.flow.is_near
  for id in 0..network.walkways.size {
    expect ties.marks(id) == listed(ties).any(marked => marked.has(id))
  }
}

test "the lines are those that are found by trying every set of plazas" (links: List<Link>) {
  expect_every_narrowest_line_once(network_of(links))
}

test "none is missed or counted twice where equal widths make many tie" (
  ends: [(Place, Place); 12],
) {
  expect_every_narrowest_line_once(network_of(ends.map(((from, to)) => (from, to, Width(1)))))
}
