// What all of the shaders share: the moment, the colors, and a few ways to lay on paint.
import gpu
import graphics { RenderPass }
import shading { Quad, Rgb, Rgba, Vec2, abs, rgb, saturate }

// `pixel` is the size of one in paces.
pub data Setting { time: F32, pixel: F32, stadium: Vec2, river_x: F32 }

// The line is the only cold, bright thing in town, so that nothing is mistaken for it.
pub const line_color = rgb(0.04, 0.62, 1)

// In a hunt, the student's line takes its place.
pub const hunt_color = rgb(0.03, 0.85, 0.16)
pub const lamp_color = rgb(1, 0.62, 0.28)
pub const gold = rgb(1, 0.62, 0.1)
pub const warning = rgb(1, 0.04, 0.05)
pub const paving = rgb(0.016, 0.018, 0.034)
pub const curb = rgb(0.13, 0.145, 0.23)

// A town's stations are its first places, so a station's number is also its place's.
pub fn station_color(station: u32) -> Rgb {
  match station {
    0 => rgb(1.3, 0.45, 0.02)
    1 => rgb(1.3, 0.05, 0.13)
    2 => rgb(0.36, 0.15, 1.5)
    else => rgb(0.36, 0.9, 0.04)
  }
}

// How much of a pixel a shape covers, given the distance to its edge, which is negative inside it.
pub fn Setting.inside(self, distance: F32) -> F32 { saturate(0.5 - distance / @pixel) }

// The same for a stroke of some thickness. One that's thinner than a pixel is drawn fainter.
pub fn Setting.stroke(self, distance: F32, thickness: F32) -> F32 {
  @inside(abs(distance) - max(thickness, @pixel) / 2) * min(thickness / @pixel, 1)
}

pub fn box_distance(point: Vec2, half_size: Vec2, rounding: F32 = 0) -> F32 {
  beyond = point.abs() - half_size + rounding
  beyond.max(Vec2.zero()).length() + min(max(beyond.x, beyond.y), 0) - rounding
}

// A premultiplied color for a shape that has a shadow round it.
pub fn with_shadow(color: Rgb, coverage: F32, shadow: F32) -> Rgba {
  (color * coverage).with_alpha(max(coverage, shadow))
}

// Something that's cut out of a quad by its shader. Its colors are premultiplied, so it can cover,
// shade and light what's under it all at once.
pub trait Shape {
  quad(self) -> Quad
  color_at(self, point: Vec2, setting: Setting) -> Rgba
}

pub fn paint<T: Shape + Plain>(edit pass: RenderPass, shapes: gpu.Buffer<T>, setting: Setting) {
  pass.draw_quads(
    shapes,
    :premultiplied,
    shape => shape.quad(),
    (pixel, shape) => shape.color_at(pixel.position_2d(), setting),
  )
}
