// The stadium: its wall, its empty stands, and the floodlit pitch where the players warm up.
import math { tau }
import shading {
  Quad, Rgb, Rgba, Vec2, abs, exp, fract, mix, noise, rgb, smoothstep, step, vec2, white,
}
import ../town { stadium_radii }
import ./light { Setting, Shape, box_distance, lamp_color, paving, with_shadow }
import ./stands { back_row, block_count, front_row, gangway }

const half_pitch = vec2(8.8, 5.7)
const grass = rgb(0.02, 0.2, 0.045)
const empty_seats = rgb(0.04, 0.047, 0.1)
const floodlight = rgb(1, 0.86, 0.66)

pub data Stadium { at: Vec2 }

pub Stadium is Shape {
  fn quad(self) -> Quad { Quad.rectangle(@at, stadium_radii * 3.2, 0) }

  fn color_at(self, point: Vec2, setting: Setting) -> Rgba {
    round = (point - @at) / stadium_radii
    block = round.y.atan2(round.x) / tau * block_count
    radius = round.length()
    color = stands_at(radius, block, setting)
      .mix(pitch_at(point - @at, setting), setting.inside(paces(radius - front_row)))

    wall = paces(radius - 1.02)
    lamp = vec2((fract(block) - 0.5) * 3, wall).length()
    lamps = floodlight
      * (setting.inside(lamp - 0.24) * 5 + exp(-lamp * 2) * 0.5 + setting.stroke(wall, 0.16) * 0.4)
    spill = lamp_color * smoothstep(10, 0, abs(wall)).powi(3) * 0.025
    with_shadow(color, setting.inside(wall), 0) + (lamps + spill).with_alpha(0)
  }
}

// The stadium isn't quite round, so this is only roughly right.
fn paces(radii: F32) -> F32 { radii * stadium_radii.y }

fn stands_at(radius: F32, block: F32, setting: Setting) -> Rgb {
  aisle = setting.stroke(paces((fract(block + 0.5) - 0.5) * radius * tau / block_count), 0.4)
  gaps = max(aisle, setting.stroke(paces(radius - gangway), 0.4))
  row = setting.stroke((fract(paces(radius) * 1.6) - 0.5) / 1.6, 0.2)
  seats = empty_seats * (1.9 - radius * 1.3) * (1 - row * 0.5)
  paving.mix(seats, setting.inside(paces(radius - back_row)) * (1 - gaps))
}

fn pitch_at(point: Vec2, setting: Setting) -> Rgb {
  touchline = box_distance(point, half_pitch)
  from_goal = vec2(abs(point.x) - half_pitch.x, point.y)
  boxes =
    min(abs(box_distance(from_goal, vec2(2.7, 3.3))), abs(box_distance(from_goal, vec2(0.9, 1.5))))
  middle = min(abs(point.x), abs(point.length() - 1.6))
  chalk = setting.stroke(min(abs(touchline), max(min(boxes, middle), touchline)), 0.08)
  mown = mix(0.55, 1 + step(0.5, fract(point.x / 2.93)) * 0.3, setting.inside(touchline - 0.5))
  (grass * mown * (1.25 - point.length() * 0.055)).mix(white, chalk * 0.8)
}

// A player or the ball. They have no state, since the time alone says where each is.
pub data Figure { at: Vec2, radius: F32, color: Rgb }

pub Figure is Shape {
  fn quad(self) -> Quad { Quad.square(@at, @radius * 3) }

  fn color_at(self, point: Vec2, setting: Setting) -> Rgba {
    edge = (point - @at).length() - @radius
    with_shadow(@color, setting.inside(edge), smoothstep(@radius * 1.5, 0, edge) * 0.5)
  }
}

pub fn figures(setting: Setting) -> List<Figure> {
  var all = List.filled_by(22, k => {
    side: F32 = if k < 11 { -1 } else { 1 }
    chase = ball_at(setting.time - 0.5) - post(k % 11) * side
    spot = post(k % 11) * side
      + chase * exp(-chase.length() * 2)
      + wander(setting.time * 0.4, F32(k)) * 0.08
    color = if k < 11 { white * 2.5 } else { rgb(0.005, 0.01, 0.12) }
    Figure { at: setting.stadium + spot * half_pitch, radius: 0.22, color }
  })

  all.push(Figure {
    at: setting.stadium + ball_at(setting.time) * half_pitch,
    radius: 0.14,
    color: rgb(5, 4, 0.5),
  })

  all
}

// Where a player stands: two lines of five, and then the goalkeeper.
fn post(number: Int) -> Vec2 {
  if number == 10 { return vec2(0.92, 0) }
  vec2(F32(number / 5) * 0.75 - 0.2, F32(number % 5 - 2) * 0.36)
}

fn ball_at(time: F32) -> Vec2 { wander(time * 0.45, 50) * 0.95 }

fn wander(time: F32, seed: F32) -> Vec2 {
  vec2(noise(vec2(time, seed * 3)), noise(vec2(seed * 3 + 100, time))) * 2 - 1
}
