// Fireworks over the stadium. A spark has no state, since its rocket's age says where it is.
import math { tau }
import shading { Quad, Rgb, Rgba, Vec2, direction, exp, random, sin, smoothstep, sqrt, vec2, white }
import ../geometry { Segment }
import ./light { Setting, Shape, station_color }

const sparks_per_rocket = 110
const seconds_between_rockets = 0.4
const seconds_to_fade = 2.2

// `age` is in seconds, and is negative until the rocket bursts.
data Rocket { seed: Int, age: F32 }

pub type Fireworks { rockets: List<Rocket> = [] }

pub fn Fireworks.new() -> Fireworks { Fireworks {} }

pub fn Fireworks.launch(edit self, count: Size) {
  for k in 0..count {
    @rockets.push(Rocket { seed: count + k, age: -F32(k) * seconds_between_rockets })
  }
}

pub fn Fireworks.step(edit self, seconds: F32) {
  for edit rocket in @rockets { rocket.age += seconds }
  @rockets.retain(rocket => rocket.age < seconds_to_fade)
}

pub data Spark { trail: Segment, color: Rgb }

pub fn Fireworks.sparks(self, stadium: Vec2) -> List<Spark> {
  @rockets
    .filter(rocket => rocket.age > 0)
    .flat_map(rocket => List.filled_by(sparks_per_rocket, k => rocket.spark(k, stadium)))
}

fn Rocket.spark(self, k: Int, stadium: Vec2) -> Spark {
  center = stadium + direction(F32(@seed) * 2.4) * vec2(20, 25) * (0.9 + random(@seed) * 0.4)

  // The sparks make a ball, so from above most of them seem to be near its rim.
  tilt = random(@seed * 1000 + k)
  throw = direction(F32(k) * tau / sparks_per_rocket) * sqrt(1 - tilt * tilt) * 14
  flicker = 1 + sin(@age * 30 + tilt * 90) * smoothstep(0.8, 1.6, @age)
  color = station_color(u32(@seed % 4)).mix(white, exp(-@age * 6))
  Spark {
    trail: Segment {
      start: center + throw * (1 - exp(-@age * 1.5)),
      end: center + throw * (1 - exp(-@age * 2.6)),
    },
    color: color * flicker * smoothstep(seconds_to_fade, 0.2, @age) * 3,
  }
}

pub Spark is Shape {
  fn quad(self) -> Quad { Quad.stroke(@trail.start, @trail.end, 0.6) }

  fn color_at(self, point: Vec2, setting: Setting) -> Rgba {
    (
      @color * setting.stroke(@trail.distance_to(point), 0.24) * @trail.progress_at(point).powi(2)
    ).with_alpha(0)
  }
}
