// Any line between the stations and the stadium, and why it crosses no less width than the flow.
import ./flow { Flow }

// `is_near` says of each place whether it's behind the line. `marked` has the open walkways that
// lead from behind it to beyond it, and `backward` has those that lead the other way.
pub type Line {
  pub readonly flow: Flow,
  pub readonly is_near: List<Bool>,
  pub readonly marked: List<Size>,
  pub readonly backward: List<Size>,
  pub readonly width: Int,
  pub readonly unused: Int,
  pub readonly coming_back: Int,
}

pub fn Line.new(take flow: Flow, take is_near: List<Bool>) -> Line {
  var marked = List<Size>(), backward = List<Size>()
  for id, walkway in flow.network.walkways {
    if walkway.width == 0 or is_near[walkway.from] == is_near[walkway.to] { continue }
    if is_near[walkway.from] { marked.push(id) } else { backward.push(id) }
  }

  width = marked.sum(id => flow.network.walkways[id].width)
  unused = marked.sum(id => flow.network.walkways[id].width - flow.loads[id])
  coming_back = backward.sum(id => flow.loads[id])
  Line { flow, is_near, marked, backward, width, unused, coming_back }
}

pub fn Line.is_narrowest(self) -> Bool { @width == @flow.total }
