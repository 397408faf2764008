// The round plazas where walkways meet, and where fans wait.
import shading { Quad, Rgba, Vec2, fract, smoothstep }
import ../town { plaza_radius }
import ./light { Setting, Shape, curb, paving, with_shadow }

pub data Plaza { at: Vec2 }

pub Plaza is Shape {
  fn quad(self) -> Quad { Quad.square(@at, plaza_radius + 2.5) }

  fn color_at(self, point: Vec2, setting: Setting) -> Rgba {
    radius = (point - @at).length()
    edge = radius - plaza_radius
    stones = paving * (1.5 - radius * 0.12 + setting.stroke(fract(radius + 0.5) - 0.5, 0.08))
    color = stones.mix(curb * 1.3, setting.stroke(edge + 0.12, 0.24))
    with_shadow(color, setting.inside(edge), smoothstep(2, -0.5, edge) * 0.5)
  }
}
