// A town as a student has changed it, and the moves that they may make.
import shading { Vec2 }
import ./geometry { Segment }
import ./lessons { Lesson }
import ./rules/flow { Flow }
import ./rules/network { Holder, Network, Walkway, Width, differ_only_in_widths, is_one_move }
import ./town { Town, lane_width, reach }

pub table Refusal | reason: Str {
  nothing_spare   | "There's no spare width. Take some from another walkway."
  already_closed  | "That walkway has no width to give."
  too_wide        | "That walkway is as wide as one can be."
  crossing        | "Walkways can't cross. Close the one that's in the way first."
  oncoming        | "A walkway already runs the other way. Close it first."
  out_of_stadium  | "Nobody wants to leave the stadium."
  into_station    | "Walkways only lead away from a station."
  too_far         | "That's too far for one walkway."
  obstructed      | "Another place is in the way."
}

// The town keeps the widths that it began with, and the flow's network has them as they are now.
pub type Puzzle { pub readonly lesson: Lesson, pub readonly town: Town, pub readonly flow: Flow }
  claim identical(@town, @lesson.town())
  claim @flow.network.budget == @town.network.budget
  claim differ_only_in_widths(@town.network, @flow.network)
  claim is_untangled(@town.paths, @flow.network.walkways)

// No two open walkways cross, or run against each other.
fn is_untangled(paths: [Segment], walkways: [Walkway]) -> Bool {
  paths.size == walkways.size
    and every id, walkway in walkways { walkway.width == 0 or has_clear_way(paths, walkways, id) }
}

fn has_clear_way(paths: [Segment], walkways: [Walkway], id: Size) -> Bool {
  require paths.size == walkways.size, id < walkways.size

  every other, walkway in walkways {
    is_oncoming = (walkway.from, walkway.to) == (walkways[id].to, walkways[id].from)
    other == id or walkway.width == 0 or not (is_oncoming or paths[other].crosses(paths[id]))
  }
}

pub fn Puzzle.new(lesson: Lesson) -> Puzzle {
  claim result.lesson == lesson and result.flow.network == result.town.network

  town = lesson.town()
  if not is_untangled(town.paths, town.network.walkways) { panic("this town's walkways clash") }
  Puzzle { lesson, flow: Flow(town.network), town }
}

// Sets all of the widths at once, unless they're over the budget or two open walkways would clash.
pub fn Puzzle.with_widths(self, widths: [Width]) -> Puzzle? {
  require widths.size == @town.network.walkways.size
  claim if result is some(after) {
    after.lesson == @lesson and after.flow.network.widths() == widths
  }

  // No widths are refused that this town could have.
  claim every other: Puzzle {
    if other.lesson == @lesson and other.flow.network.widths() == widths {
      result is some(after) and after.flow.network == other.flow.network
    }
  }

  network = try @town.network.with_widths(widths)
  if not is_untangled(@town.paths, network.walkways) { return none }
  Puzzle { lesson: @lesson, town: @town, flow: Flow(network) }
}

pub fn Puzzle.width_of(self, id: Size) -> Int { @flow.network.walkways[id].width }

pub fn Puzzle.open_walkways(self) -> List<Size> {
  List.filled_by(@town.paths.size, id => Size(id)).filter(id => @width_of(id) > 0)
}

// The marked walkways, from the top of the town to the bottom.
pub fn Puzzle.marked_in_order(self) -> List<Size> {
  claim is_permutation(result, @flow.marked)

  // This is the sum that the scoreboard shows.
  claim result.sum(id => @width_of(id)) == @flow.total

  @in_order(@flow.marked)
}

pub fn Puzzle.in_order(self, ids: [Size]) -> List<Size> {
  claim is_permutation(result, ids)

  ids.sorted_by(id => @town.paths[id].middle().y)
}

pub fn Puzzle.is_solved(self) -> Bool { @flow.total >= @lesson.goal }

// The open walkway whose edge is nearest, unless that's more than `slack` away.
pub fn Puzzle.walkway_at(self, point: Vec2, slack: F32) -> Size? {
  id = try @open_walkways().min_by(id => @gap_to(id, point))
  if @gap_to(id, point) <= slack { id } else { none }
}

// It's negative on the paving.
fn Puzzle.gap_to(self, id: Size, point: Vec2) -> F32 {
  @town.paths[id].distance_to(point) - F32(@width_of(id)) * lane_width / 2
}

// Why a walkway can't be open, if it can't.
pub fn Puzzle.obstacle_to(self, id: Size) -> Refusal? {
  claim (result is none) == has_clear_way(@town.paths, @flow.network.walkways, id)

  wanted = @flow.network.walkways[id]
  for other, walkway in @flow.network.walkways {
    if other == id or walkway.width == 0 { continue }
    if walkway.from == wanted.to and walkway.to == wanted.from { return :oncoming }
    if @town.paths[other].crosses(@town.paths[id]) { return :crossing }
  }

  none
}

// Moves one unit of width, and works out the flow again.
pub fn Puzzle.move(edit self, from: Holder, to: Holder) fails Refusal {
  claim if fails { identical(self, old self) }
  claim if succeeds { is_one_move(old @flow.network, @flow.network, from, to) }
  claim @flow.network.budget == old @flow.network.budget
  claim @lesson == old @lesson and identical(@town, old @town)

  // A move is refused only for want of width or of room, or because something is in the way.
  spec is_clear = if to is :walkway(id) { old @obstacle_to(id) is none } else { true }
  spec has_width = old @flow.network.held_by(from) > 0
  claim succeeds == (from == to or (is_clear and has_width and not old @flow.network.is_full(to)))

  if from == to { return }
  if to is :walkway(id) and @obstacle_to(id) is some(obstacle) { fail obstacle }
  var network = @flow.network
  if not network.move_width(from, to) {
    if network.is_full(to) { fail Refusal.too_wide }
    fail if from == :spare { Refusal.nothing_spare } else { Refusal.already_closed }
  }

  proof a_clear_way_keeps_it_untangled(@town.paths, @flow.network, network, from, to)
  @flow = Flow(network)
}

proof fn a_clear_way_keeps_it_untangled(
  paths: [Segment],
  before: Network,
  after: Network,
  from: Holder,
  to: Holder,
) {
  require is_untangled(paths, before.walkways), is_one_move(before, after, from, to)
  require if to is :walkway(id) {
    id < paths.size and has_clear_way(paths, before.walkways, id)
  }

  claim is_untangled(paths, after.walkways)
}

// The walkway that a stroke from one place to another would draw, or widen if it's already there.
pub fn Puzzle.walkway_to_draw(self, from: Size, to: Size) -> Size fails Refusal {
  (start, end) = (@town.sites[from], @town.sites[to])
  if start.kind == :stadium { fail Refusal.out_of_stadium }
  if end.kind == :station { fail Refusal.into_station }
  if (end.door_toward(start.at) - start.at).length() > reach { fail Refusal.too_far }
  id = @town.walkway_between(from, to) else fail Refusal.obstructed
  if @obstacle_to(id) is some(obstacle) { fail obstacle }
  id
}
