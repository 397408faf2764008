// A student's search for the narrowest lines, with a line of their own.
import ./rules/flow { Flow }
import ./rules/line { Line }
import ./rules/ties { Ties }

// `is_found` has an answer for each of the ties. `next_to_show` is where Show me has got to.
pub type Hunt {
  pub readonly line: Line,
  pub readonly ties: Ties,
  is_found: List<Bool>,
  next_to_show: Size = 0,
}

// The line begins with only the stations behind it.
pub fn Hunt.new(flow: Flow) -> Hunt {
  starting_from(Line(flow, flow.network.places.map(kind => kind == :station)))
}

fn starting_from(take line: Line) -> Hunt {
  ties = Ties(line.flow)
  var hunt = Hunt { line, is_found: List.filled(ties.lines.size, false), ties }
  hunt.note_find()
  hunt
}

fn Hunt.note_find(edit self) {
  if @ties.position_of(@line) is some(position) { @is_found[position] = true }
}

pub fn Hunt.found(self) -> Int { @is_found.count(it => it) }

// Moves a plaza to the other side of the line. It returns false for any other place.
pub fn Hunt.change_side(edit self, place: Size) -> Bool {
  if @line.flow.network.places[place] != :junction { return false }
  var is_near = @line.is_near
  is_near[place] = not is_near[place]
  @line = Line(@line.flow, is_near)
  @note_find()
  true
}

// When the widths change, the line keeps its plazas, and the finds are forgotten.
pub fn Hunt.reroute(edit self, flow: Flow) { self = starting_from(Line(flow, copy @line.is_near)) }

// Puts the line on the next of the ties, and returns its position among them.
pub fn Hunt.show_next(edit self) -> Size {
  position = @next_to_show
  @line = Line(@line.flow, @ties.lines[position])
  @next_to_show = (position + 1) % @ties.lines.size
  position
}
