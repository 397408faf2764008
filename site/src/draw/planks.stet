// Width on the move is drawn as a golden plank, whether it's in the hand or flying to a walkway.
import shading { Quad, Rgb, Rgba, Vec2, exp, fract, saturate, smoothstep, vec2 }
import ../geometry { Segment }
import ../hand { Hand }
import ../puzzle { Puzzle }
import ../rules/network { Holder, Network }
import ../town { Town, reach }
import ./light { Setting, Shape, box_distance, gold, warning, with_shadow }

fn position_of(holder: Holder, town: Town, pile: Vec2) -> Vec2 {
  if holder is :walkway(id) { town.paths[id].middle() } else { pile }
}

fn plank_at(offset: Vec2, color: Rgb, setting: Setting) -> Rgba {
  edge = box_distance(offset, vec2(0.55, 1.6), 0.4)
  with_shadow(color * 3, setting.inside(edge), smoothstep(1, 0, edge) * 0.7)
}

// A dashed line from what the hand took hold of, with a plank at its end.
pub data Tether { path: Segment, color: Rgb }

pub fn tether(hand: Hand, puzzle: Puzzle, pile: Vec2) -> Tether? {
  match hand.held {
    :ground => none
    :holder(holder) => Tether {
      path: Segment { start: position_of(holder, puzzle.town, pile), end: hand.at },
      color: gold,
    }
    :place(place) => pencil_line(hand, puzzle, puzzle.town.sites[place].at)
  }
}

// It snaps to a place that it's over, and turns red where a walkway can't go.
fn pencil_line(hand: Hand, puzzle: Puzzle, start: Vec2) -> Tether {
  var end = hand.at, is_allowed = (hand.at - start).length() <= reach
  if hand.over != hand.held and hand.over is :place(place) {
    (end, is_allowed) =
      (puzzle.town.sites[place].door_toward(start), hand.can_draw_to(puzzle, place))
  }

  Tether { path: Segment { start, end }, color: if is_allowed { gold } else { warning } }
}

pub Tether is Shape {
  fn quad(self) -> Quad { Quad.square(@path.middle(), @path.length() / 2 + 3) }

  fn color_at(self, point: Vec2, setting: Setting) -> Rgba {
    along = (point - @path.start).dot(@path.heading())
    dash = setting.stroke((fract(along / 2.4 - setting.time * 2) - 0.5) * 2.4, 1.4)
    line = (@color * (0.35 + dash * 1.6)).opaque() * setting.stroke(@path.distance_to(point), 0.55)
    plank = plank_at(point - @path.end, @color, setting)
    plank + line * (1 - plank.a)
  }
}

// A plank is in the air while its `age` goes from 0 to 1, and a ring spreads from where it landed
// until 2.
pub data Flight { from: Holder, to: Holder, age: F32 = 0 }

// Pairs each unit of width that was lost with one that was gained. There are as many of one as of
// the other, since the budget never changes.
pub fn flights_between(before: Network, after: Network) -> List<Flight> {
  (lost, gained) = (surplus(before, after), surplus(after, before))
  List.filled_by(lost.size, k => Flight { from: lost[k], to: gained[k] })
}

fn surplus(one: Network, other: Network) -> List<Holder> {
  holders = List.filled_by(one.walkways.size, id => Holder.walkway(id)) + [Holder.spare]
  holders.flat_map(
    holder => List.filled(max(one.held_by(holder) - other.held_by(holder), 0), holder)
  )
}

pub data Plank { at: Vec2, landed: F32 }

pub fn Flight.plank(self, town: Town, pile: Vec2) -> Plank {
  (start, end) = (position_of(@from, town, pile), position_of(@to, town, pile))
  progress = smoothstep(0, 1, @age)
  arc = (start - end).perpendicular() * (progress * (1 - progress) * 0.6)
  Plank { at: start.mix(end, progress) + arc, landed: saturate(@age - 1) }
}

pub Plank is Shape {
  fn quad(self) -> Quad { Quad.square(@at, 10) }

  fn color_at(self, point: Vec2, setting: Setting) -> Rgba {
    if @landed == 0 { return plank_at(point - @at, gold, setting) }
    ring = (point - @at).length() - 9 * (1 - exp(-@landed * 3))
    (gold * setting.stroke(ring, 0.5) * (1 - @landed).powi(2) * 4).with_alpha(0)
  }
}
