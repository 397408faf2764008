// Lists the narrowest lines. Those that mark the same walkways count as one.
//
// Each of them has all of the bright line's near side, so the search grows that. It takes an open
// walkway that leads out, and tries its end first beyond the line and then behind it. One choice
// marks that walkway and the other doesn't, so no line comes up twice.
import ./cuts { cut_width, is_cut, is_marked, is_tight, mark_alike }
import ./flow { Flow }
import ./line { Line }

// No line crosses less width than the flow, as flow.stet proves.
pub spec fn is_narrowest(flow: Flow, is_near: [Bool]) -> Bool {
  is_cut(flow.network, is_near) and cut_width(flow.network, is_near) == flow.total
}

// Each line says of each place whether it's behind it.
pub type Ties { pub readonly flow: Flow, pub readonly lines: List<List<Bool>> }
  claim every line in @lines { is_narrowest(@flow, line) }
  claim @lines.size > 0 and @lines[0] == @flow.is_near
  // None is counted twice.
  claim are_distinct(@flow, @lines)
  // None is missed.
  claim every other: List<Bool> {
    if is_narrowest(@flow, other) { is_listed(@flow, @lines, other) }
  }

spec fn are_distinct(flow: Flow, lines: [List<Bool>]) -> Bool {
  require every line in lines { line.size == flow.network.places.size }

  every later in 0..lines.size {
    every earlier in 0..later { not mark_alike(flow.network, lines[earlier], lines[later]) }
  }
}

spec fn is_listed(flow: Flow, lines: [List<Bool>], other: [Bool]) -> Bool {
  require other.size == flow.network.places.size
  require every line in lines { line.size == flow.network.places.size }

  any line in lines { mark_alike(flow.network, line, other) }
}

pub fn Ties.new(take flow: Flow) -> Ties {
  claim result.flow == flow

  is_far = flow.network.places.map(kind => kind == :stadium)
  Ties { lines: lines_between(flow, flow.is_near, is_far), flow }
}

spec fn lies_between(line: [Bool], is_near: [Bool], is_far: [Bool]) -> Bool {
  line.size == is_near.size and is_far.size == is_near.size and every place in 0..line.size {
    (if is_near[place] { line[place] }) and (if is_far[place] { not line[place] })
  }
}

// The narrowest lines that have some places behind them, and some others beyond.
fn lines_between(flow: Flow, is_near: [Bool], is_far: [Bool]) -> List<List<Bool>> {
  proved require is_cut(flow.network, is_near) and lies_between(is_near, is_near, is_far)
  proved require every place, kind in flow.network.places {
    if kind == :stadium { is_far[place] }
  }

  claim every line in result {
    is_narrowest(flow, line) and lies_between(line, is_near, is_far)
  }

  claim if is_near == flow.is_near { result.size > 0 and result[0] == is_near }
  claim are_distinct(flow, result)
  claim every other: List<Bool> {
    if is_narrowest(flow, other) and lies_between(other, is_near, is_far) {
      is_listed(flow, result, other)
    }
  }

  claim terminates
  decreases is_near.count(it => not it) + is_far.count(it => not it)

  proof narrowest_means_tight(flow)
  if wastes_width(flow, is_near, is_far) { return [] }
  id = next_to_decide(flow, is_near, is_far) else {
    proof the_rest_are_alike(flow, is_near, is_far)
    return if wastes_width(flow, is_near, is_near.map(it => not it)) { [] } else { [copy is_near] }
  }

  place = flow.network.walkways[id].to
  beyond = lines_between(flow, is_near, with_place(copy is_far, place))
  behind = lines_between(flow, with_place(copy is_near, place), is_far)
  prove every line in beyond { is_marked(flow.network, line, id) }
  prove every line in behind { not is_marked(flow.network, line, id) }
  beyond + behind
}

proof fn narrowest_means_tight(flow: Flow) {
  claim every line: List<Bool> {
    if is_cut(flow.network, line) {
      is_narrowest(flow, line) == is_tight(flow.network, flow.loads, line)
    }
  } by {
    cuts.no_flow_exceeds_a_cut(flow.network, flow.loads, line)
    if is_narrowest(flow, line) {
      cuts.a_cut_that_equals_a_flow_is_tight(flow.network, flow.loads, line)
    }
  }
}

// Once every walkway that leads out has been decided, the other places can only add marks.
proof fn the_rest_are_alike(flow: Flow, is_near: [Bool], is_far: [Bool]) {
  require is_cut(flow.network, is_near), is_far.size == is_near.size
  require every id, walkway in flow.network.walkways {
    if is_marked(flow.network, is_near, id) { is_far[walkway.to] }
  }

  claim every other: List<Bool> {
    if is_narrowest(flow, other) and lies_between(other, is_near, is_far) {
      is_narrowest(flow, is_near) and mark_alike(flow.network, is_near, other)
    }
  } by {
    cuts.no_flow_exceeds_a_cut(flow.network, flow.loads, is_near)
    cuts.more_marks_are_wider(flow.network, is_near, other, flow.loads.size)
  }
}

// A line that parts these places has width unused or fans coming back, so it's not a narrowest one.
fn wastes_width(flow: Flow, is_near: [Bool], is_far: [Bool]) -> Bool {
  for id, walkway in flow.network.walkways {
    if flow.loads[id] < walkway.width and is_near[walkway.from] and is_far[walkway.to] {
      return true
    }

    if flow.loads[id] > 0 and is_far[walkway.from] and is_near[walkway.to] { return true }
  }

  false
}

// An open walkway that leads out to a place which isn't yet on either side.
fn next_to_decide(flow: Flow, is_near: [Bool], is_far: [Bool]) -> Size? {
  flow.network.walkways.find_where(
    it => it.width > 0 and it.leads_out(is_near) and not is_far[it.to]
  )
}

fn with_place(take is_among: List<Bool>, place: Size) -> List<Bool> {
  is_among[place] = true
  is_among
}

// Whether any narrowest line marks this walkway.
pub fn Ties.marks(self, id: Size) -> Bool {
  require id < @flow.network.walkways.size
  claim result == any line: List<Bool> {
    is_narrowest(@flow, line) and is_marked(@flow.network, line, id)
  }

  walkway = @flow.network.walkways[id]
  walkway.width > 0 and @lines.any(is_near => walkway.leads_out(is_near))
}

// Which of the ties marks the same walkways as this line, if it's a narrowest one.
pub fn Ties.position_of(self, line: Line) -> Size? {
  proved require line.flow == @flow
  claim (result is none) == (line.width > @flow.total)
  claim if result is some(position) {
    position < @lines.size and mark_alike(@flow.network, @lines[position], line.is_near)
  }

  if not line.is_narrowest() { return none }

  // They're equally wide, so one that marks all of the line's walkways marks no others.
  walkways = @flow.network.walkways
  found = @lines.find_where(is_near => line.marked.all(id => walkways[id].leads_out(is_near)))

  if found is some(position) {
    proof cuts.more_marks_are_wider(@flow.network, line.is_near, @lines[position], @flow.loads.size)
  }

  found
}
