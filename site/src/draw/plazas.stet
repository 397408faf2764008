// The round plazas where walkways meet, and where fans wait.
import shading { Quad, Rgba, Vec2, fract, mix, smoothstep }
import ../hand { Hand }
import ../puzzle { Puzzle }
import ../shown_line { ShownLine }
import ../town { Town, plaza_radius }
import ./light { Setting, Shape, curb, gold, hunt_color, paving, with_shadow }

// `lit` eases to 1 while the hand is on the plaza, or could draw a walkway to it. `behind` does
// while it's behind the student's line, and gives it a ring.
pub data Plaza { place: u32, at: Vec2, lit: F32 = 0, behind: F32 = 0 }

pub fn all_in(town: Town) -> List<Plaza> {
  List
    .filled_by(town.sites.size, place => Plaza { place: u32(place), at: town.sites[place].at })
    .filter(plaza => town.sites[plaza.place].kind != :stadium)
}

pub fn Plaza.follow(edit self, puzzle: Puzzle, hand: Hand, line: ShownLine, easing: F32) {
  target = if hand.held == :ground { hand.over } else { hand.held }
  is_lit = target == :place(@place) or hand.can_draw_to(puzzle, @place)
  @lit = mix(@lit, if is_lit { 1 } else { 0 }, easing)
  is_behind = line.is_students and line.is_near[@place]
  @behind = mix(@behind, if is_behind { 1 } else { 0 }, easing)
}

pub Plaza is Shape {
  fn quad(self) -> Quad { Quad.square(@at, plaza_radius + 3) }

  fn color_at(self, point: Vec2, setting: Setting) -> Rgba {
    radius = (point - @at).length()
    edge = radius - plaza_radius - @lit * 0.8
    stones = paving * (1.5 - radius * 0.12 + setting.stroke(fract(radius + 0.5) - 0.5, 0.08))
    color = stones.mix((curb * 1.3).mix(gold * 3, @lit), setting.stroke(edge + 0.12, 0.24))
    ring = hunt_color * setting.stroke(edge - 0.35, 0.6) * @behind * 1.5
    with_shadow(color, setting.inside(edge), smoothstep(2, -0.5, edge) * 0.5) + ring.with_alpha(0)
  }
}
