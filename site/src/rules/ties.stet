// Lists the narrowest lines. Those that mark the same walkways count as one.
//
// Each of them has all of the bright line's near side, so the search grows that. It takes an open
// walkway that leads out, and tries its end first beyond the line and then behind it. One choice
// marks that walkway and the other doesn't, so no line comes up twice.
import ./flow { Flow }
import ./line { Line }

// Each line says of each place whether it's behind it.
pub type Ties { pub readonly flow: Flow, pub readonly lines: List<List<Bool>> }

pub fn Ties.new(take flow: Flow) -> Ties {
  is_far = flow.network.places.map(kind => kind == :stadium)
  Ties { lines: lines_between(flow, flow.is_near, is_far), flow }
}

// The narrowest lines that have some places behind them, and some others beyond.
fn lines_between(flow: Flow, is_near: [Bool], is_far: [Bool]) -> List<List<Bool>> {
  if wastes_width(flow, is_near, is_far) { return [] }
  place = next_to_decide(flow, is_near, is_far) else {
    return if wastes_width(flow, is_near, is_near.map(it => not it)) { [] } else { [copy is_near] }
  }

  lines_between(flow, is_near, with_place(copy is_far, place))
    + lines_between(flow, with_place(copy is_near, place), is_far)
}

// A line that parts these places has width unused or fans coming back, so it's not a narrowest one.
fn wastes_width(flow: Flow, is_near: [Bool], is_far: [Bool]) -> Bool {
  for id, walkway in flow.network.walkways {
    if flow.loads[id] < walkway.width and is_near[walkway.from] and is_far[walkway.to] {
      return true
    }

    if flow.loads[id] > 0 and is_far[walkway.from] and is_near[walkway.to] { return true }
  }

  false
}

fn next_to_decide(flow: Flow, is_near: [Bool], is_far: [Bool]) -> Size? {
  walkway = try flow.network.walkways.first_where(
    it => it.width > 0 and is_near[it.from] and not is_near[it.to] and not is_far[it.to]
  )
  walkway.to
}

fn with_place(take is_among: List<Bool>, place: Size) -> List<Bool> {
  is_among[place] = true
  is_among
}

// Whether any narrowest line marks this walkway.
pub fn Ties.marks(self, id: Size) -> Bool {
  walkway = @flow.network.walkways[id]
  walkway.width > 0 and @lines.any(is_near => is_near[walkway.from] and not is_near[walkway.to])
}

// Which of the ties marks the same walkways as this line, if it's a narrowest one.
pub fn Ties.position_of(self, line: Line) -> Size? {
  if not line.is_narrowest() { return none }

  // They're equally wide, so one that marks all of the line's walkways marks no others.
  @lines.find_where(is_near => line.marked.all(id => {
    walkway = @flow.network.walkways[id]
    is_near[walkway.from] and not is_near[walkway.to]
  }))
}
