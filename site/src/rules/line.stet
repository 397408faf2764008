// Any line between the stations and the stadium, and why it crosses no less width than the flow.
import ./cuts { cut_width, is_cut, is_marked, leads_back, load_back, unused_on, unused_width }
import ./flow { Flow }

// `is_near` says of each place whether it's behind the line. `marked` has the open walkways that
// lead from behind it to beyond it, and `backward` has those that lead the other way.
pub type Line {
  pub readonly flow: Flow,
  pub readonly is_near: List<Bool>,
  pub readonly marked: List<Size>,
  pub readonly backward: List<Size>,
  pub readonly width: Int,
  pub readonly unused: Int,
  pub readonly coming_back: Int,
}
  claim is_cut(@flow.network, @is_near) and @width == cut_width(@flow.network, @is_near)
  claim every id in @marked + @backward { id < @flow.network.walkways.size }
  claim every id, walkway in @flow.network.walkways {
    @marked.has(id) == is_marked(@flow.network, @is_near, id)
      and @backward.has(id) == (walkway.width > 0 and leads_back(@flow.network, @is_near, id))
  }
  claim @width == @marked.sum(id => @flow.network.walkways[id].width)
  claim @unused == unused_width(@flow.network, @flow.loads, @is_near)
  claim @coming_back == load_back(@flow.network, @flow.loads, @is_near)
  // The sum is exactly the flow, plus unused, plus coming back, and so it's never less than the
  // flow.
  claim @width == @flow.total + @unused + @coming_back
  claim @unused >= 0 and @coming_back >= 0

pub fn Line.new(take flow: Flow, take is_near: List<Bool>) -> Line {
  proved require is_cut(flow.network, is_near)
  claim result.flow == flow and result.is_near == is_near

  var marked = List<Size>(), backward = List<Size>()
  for id, walkway in flow.network.walkways {
    invariant every other in marked + backward { other < id }
    invariant every other in 0..id {
      marked.has(other) == is_marked(flow.network, is_near, other)
        and backward.has(other)
          == (flow.network.walkways[other].width > 0 and leads_back(flow.network, is_near, other))
    }

    invariant marked.sum(it => flow.network.walkways[it].width - flow.loads[it])
      == range_list(0, id).sum(it => unused_on(flow.network, flow.loads, is_near, it))

    if walkway.width == 0 or is_near[walkway.from] == is_near[walkway.to] { continue }
    if is_near[walkway.from] { marked.push(id) } else { backward.push(id) }
  }

  width = marked.sum(id => flow.network.walkways[id].width)
  unused = marked.sum(id => flow.network.walkways[id].width - flow.loads[id])
  coming_back = backward.sum(id => flow.loads[id])
  proof cuts.a_cut_is_the_flow_and_its_waste(flow.network, flow.loads, is_near)
  Line { flow, is_near, marked, backward, width, unused, coming_back }
}

pub fn Line.is_narrowest(self) -> Bool { @width == @flow.total }
