// The walkways. Each has a lane for every unit of its width, and arrows that say which way it runs.
import shading { Quad, Rgb, Rgba, Vec2, abs, exp, fract, mix, saturate, smoothstep }
import ../geometry { Segment }
import ../hand { Hand }
import ../puzzle { Puzzle }
import ../shown_line { ShownLine }
import ../target { Target }
import ../town { lane_width }
import ./light { Setting, Shape, curb, gold, hunt_color, line_color, paving, with_shadow }

// These numbers ease toward what's true of the walkway. `marked` and `touched` go from 0 to 1.
pub data Deck {
  path: Segment,
  lanes: F32 = 0,
  marked: F32 = 0,
  mark_color: Rgb = line_color,
  touched: F32 = 0,
}

pub fn Deck.follow(edit self, puzzle: Puzzle, id: Size, hand: Hand, line: ShownLine, easing: F32) {
  @lanes = mix(@lanes, F32(puzzle.width_of(id)), easing)
  @marked = mix(@marked, if line.marked.has(id) { 1 } else { 0 }, easing)
  @mark_color = if line.is_students { hunt_color } else { line_color }

  target: Target = :holder(:walkway(id))
  is_touched = hand.held == target or (hand.over == target and hand.held is not :place(_))
  @touched = mix(@touched, if is_touched { 1 } else { 0 }, easing)
}

pub fn Deck.is_visible(self) -> Bool { @lanes > 0.02 }

fn Deck.half_width(self) -> F32 { @lanes * lane_width / 2 + 0.25 + @touched * 0.3 }

pub Deck is Shape {
  fn quad(self) -> Quad { Quad.stroke(@path.start, @path.end, @half_width() + 2) }

  fn color_at(self, point: Vec2, setting: Setting) -> Rgba {
    edge = @path.distance_to(point) - @half_width()
    from_line = (point - @path.middle()).dot(@path.heading())
    rail = curb.mix(@mark_color * (0.35 + 1.2 * exp(-abs(from_line) * 0.25)), @marked)
    color = @paving_at(point, setting)
      .mix(rail.mix(gold * 4, @touched), setting.stroke(edge + 0.09, 0.18))
    with_shadow(color, setting.inside(edge), smoothstep(2, -0.5, edge) * 0.75) * saturate(@lanes)
  }
}

fn Deck.paving_at(self, point: Vec2, setting: Setting) -> Rgb {
  offset = point - @path.start
  (along, across) = (offset.dot(@path.heading()), offset.cross(@path.heading()))
  seam = (fract(across / lane_width + @lanes / 2 + 0.5) - 0.5) * lane_width
  arrow = (fract((along + abs(across) * 0.8) / 4) - 0.5) * 4
  paving * (1 + setting.stroke(seam, 0.06) * 0.9 + setting.stroke(arrow, 0.4) * 2)
}
