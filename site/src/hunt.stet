// A student's search for the narrowest lines, with a line of their own.
import ./rules/cuts { mark_alike }
import ./rules/flow { Flow }
import ./rules/line { Line }
import ./rules/ties { Ties }

// `is_found` has an answer for each of the ties. `next_to_show` is where Show me has got to.
pub type Hunt {
  pub readonly line: Line,
  pub readonly ties: Ties,
  is_found: List<Bool>,
  next_to_show: Size = 0,
}
  claim @line.flow == @ties.flow
  claim @is_found.size == @ties.lines.size and @next_to_show < @ties.lines.size

// Whether the student's line marks the same walkways as one of the ties.
spec fn Hunt.is_on(self, tie: Int) -> Bool {
  require 0 <= tie < @ties.lines.size

  mark_alike(@ties.flow.network, @ties.lines[tie], @line.is_near)
}

// Nothing has been found but the line as it stands, and Show me will begin with the bright one.
spec fn Hunt.is_fresh(self) -> Bool {
  @next_to_show == 0 and every tie, is_found in @is_found { is_found == @is_on(tie) }
}

// The line begins with only the stations behind it.
pub fn Hunt.new(flow: Flow) -> Hunt {
  claim result.line.flow == flow and result.is_fresh()
  claim every place, kind in flow.network.places {
    result.line.is_near[place] == (kind == :station)
  }

  starting_from(Line(flow, flow.network.places.map(kind => kind == :station)))
}

fn starting_from(take line: Line) -> Hunt {
  claim result.line == line and result.is_fresh()

  ties = Ties(line.flow)
  var hunt = Hunt { line, is_found: List.filled(ties.lines.size, false), ties }
  hunt.note_find()
  hunt
}

fn Hunt.note_find(edit self) {
  claim identical(self, Hunt { ..old self, is_found: @is_found })
  claim every tie, is_found in @is_found { is_found == ((old @is_found)[tie] or @is_on(tie)) }

  if @ties.position_of(@line) is some(position) { @is_found[position] = true }
}

pub fn Hunt.found(self) -> Int {
  claim result <= @ties.lines.size

  @is_found.count(it => it)
}

// Moves a plaza to the other side of the line. It returns false for any other place.
pub fn Hunt.change_side(edit self, place: Size) -> Bool {
  require place < @line.is_near.size
  claim result == (old @line.flow.network.places[place] == :junction)
  claim @ties == old @ties
  claim if not result { identical(self, old self) }
  claim if result {
    (every other, is_near in @line.is_near {
      is_near == ((old @line.is_near)[other] != (other == place))
    }) and every tie, is_found in @is_found { is_found == ((old @is_found)[tie] or @is_on(tie)) }
  }

  if @line.flow.network.places[place] != :junction { return false }
  var is_near = @line.is_near
  is_near[place] = not is_near[place]
  @line = Line(@line.flow, is_near)
  @note_find()
  true
}

// When the widths change, the line keeps its plazas, and the finds are forgotten.
pub fn Hunt.reroute(edit self, flow: Flow) {
  require flow.network.places == @line.flow.network.places
  claim @line.flow == flow and @line.is_near == old @line.is_near and @is_fresh()

  self = starting_from(Line(flow, copy @line.is_near))
}

// Puts the line on the next of the ties, and returns its position among them.
pub fn Hunt.show_next(edit self) -> Size {
  claim result == old @next_to_show and @next_to_show == (result + 1) % @ties.lines.size
  claim @line.is_near == @ties.lines[result] and @line.is_narrowest()
  claim @ties == old @ties and @is_found == old @is_found

  position = @next_to_show
  @line = Line(@line.flow, @ties.lines[position])
  @next_to_show = (position + 1) % @ties.lines.size
  position
}
