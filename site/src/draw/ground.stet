// The streets and the river, under everything else.
import shading { Rgb, Vec2, abs, exp, fract, noise, rgb, sin, smoothstep, vec2 }
import ./light { Setting, lamp_color }

const street = rgb(0.005, 0.006, 0.015)
const lawn = rgb(0.003, 0.009, 0.014)
const water = rgb(0.003, 0.013, 0.042)
const moonlight = rgb(0.03, 0.07, 0.17)

// The streets make a grid, which is turned a little so that it isn't taken for walkways.
pub const block_size = vec2(12, 8.6)
pub const grid_turn = vec2(0.9838, -0.179)

pub fn to_grid(point: Vec2) -> Vec2 { point.rotate(vec2(grid_turn.x, -grid_turn.y)) }

// It's 1 in a park, and 0 among the houses.
pub fn parkland(point: Vec2) -> F32 { smoothstep(0.62, 0.72, noise(point * 0.045 + 7)) }

// It's negative on the water.
pub fn river_distance(point: Vec2, river_x: F32) -> F32 {
  bend = sin(point.y * 0.06 + 2.2) * 3 + sin(point.y * 0.023) * 2
  abs(point.x - river_x - bend) - 6.5 - sin(point.y * 0.045) * 0.8
}

pub fn color_at(point: Vec2, setting: Setting) -> Rgb {
  shore = river_distance(point, setting.river_x)
  land = land_at(point)
  if shore > 4 { return land }

  lamp = vec2(shore - 0.7, (fract(point.y / 4) - 0.5) * 4).length()
  land.mix(river_at(point, shore, setting.time), setting.inside(shore))
    + light.curb * setting.stroke(shore, 0.25) * 0.35
    + lamp_color * (setting.inside(lamp - 0.1) * 0.5 + exp(-lamp * 2) * 0.1)
}

// There's a pool of lamplight at each crossroads.
fn land_at(point: Vec2) -> Rgb {
  from_corner = (((to_grid(point) / block_size + 0.5).map(fract) - 0.5) * block_size).abs()
  lamplight =
    exp(-from_corner.length() * 1.1) * 0.09 + exp(-min(from_corner.x, from_corner.y) * 2.5) * 0.014
  (street + lamp_color * lamplight * noise(point * 0.06).powi(2)).mix(lawn, parkland(point))
}

fn river_at(point: Vec2, shore: F32, time: F32) -> Rgb {
  swell = noise(point * vec2(0.2, 0.12) - vec2(0, time * 0.12))
  ripple = noise(point * vec2(0.55, 2.2) + vec2(swell * 3, -time * 1.1))
  reflection =
    exp(shore * 0.7) * smoothstep(0.25, 0, abs(fract(point.y / 4 + ripple * 0.2 - 0.1) - 0.5))
  water + moonlight * smoothstep(0.55, 1, ripple) * swell + lamp_color * reflection * ripple * 0.12
}
