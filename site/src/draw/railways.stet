// The two tracks beside each station, between a pair of tunnels. Their trains take turns at the
// platform. They're only scenery, since the crowd's rules let fans off on any beat.
import shading { Quad, Rgb, Rgba, Vec2, abs, exp, fract, rgb, sign, smoothstep, vec2 }
import ./light { Setting, Shape, box_distance, curb, lamp_color, with_shadow }

pub const half_cutting = vec2(2.7, 12)
const half_train = vec2(0.8, 7.2)
const car_length = 4.8
pub const beats_between_trains = 240.0
const ballast = rgb(0.006, 0.006, 0.012)

// `lights` is 1 while the trains have fans on them.
pub data Railway { at: Vec2, color: Rgb, beats: F32, lights: F32 }

// The tracks are on the side of the station that's away from the stadium.
pub fn beside(station: Vec2, stadium: Vec2) -> Vec2 {
  station + vec2(sign(station.x - stadium.x) * 8, 0)
}

pub Railway is Shape {
  fn quad(self) -> Quad { Quad.rectangle(@at, (half_cutting + 2) * 2, 0) }

  fn color_at(self, point: Vec2, setting: Setting) -> Rgba {
    offset = point - @at
    side: F32 = if offset.x < 0 { -1 } else { 1 }
    on_track = vec2(abs(offset.x) - 1.2, offset.y * side)
    phase = fract(@beats / beats_between_trains + side / 4 + @at.y * 0.037) - 0.5
    daylight = smoothstep(half_cutting.y, half_cutting.y - 3, abs(offset.y))
    edge = box_distance(offset, half_cutting, 1)
    color =
      (@track_at(on_track, phase, setting) * daylight).mix(curb, setting.stroke(edge + 0.1, 0.2))
    with_shadow(color, setting.inside(edge), smoothstep(2, 0, edge) * 0.6)
  }
}

// A train stands at the platform while `phase` is within a quarter of 0.
fn Railway.track_at(self, point: Vec2, phase: F32, setting: Setting) -> Rgb {
  sleepers = setting.stroke(fract(point.y * 1.4) - 0.5, 0.3) * setting.inside(abs(point.x) - 0.8)
  track = ballast + curb * (setting.stroke(abs(point.x) - 0.45, 0.1) + sleepers * 0.2)

  on_train = point - vec2(0, sign(phase) * (max(abs(phase) - 0.25, 0) * 4).powi(2) * 24)
  on_car = vec2(on_train.x, (fract(on_train.y / car_length + 0.5) - 0.5) * car_length)
  body = max(box_distance(on_train, half_train, 0.75), abs(on_car.y) - car_length / 2 + 0.12)
  windows = setting.inside(0.5 - abs(on_car.x)) * setting.stroke(fract(on_car.y * 1.25) - 0.5, 0.55)
  roof = curb * 0.6 + @color * setting.stroke(on_car.x, 0.5)
  headlamp = exp(-(on_train - vec2(0, half_train.y + 0.3)).length() * 1.6)
  (track + lamp_color * headlamp).mix(
    (roof * 0.7).mix(lamp_color * 1.3 * @lights, windows),
    setting.inside(body),
  )
}
