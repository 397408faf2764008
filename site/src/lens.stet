// Fits a town into the window, and converts between the town's paces and the window's pixels.
import shading { Camera2d, Vec2, vec2 }
import ./town { Town, stadium_radii }

// The panels' styles stack them in a narrow window, unless it's like a phone that's held sideways.
fn stacks_panels(window: Vec2) -> Bool {
  window.x < 560 or (window.x <= 720 and window.y >= window.x)
}

// The most pixels that the panels cover at the top and the bottom, with their shade. It's room for
// their longest words, so that the town keeps still as those change. The sizes of window are the
// ones in scoreboard.css and toolbar.css.
pub fn panels_in(window: Vec2) -> Vec2 {
  if stacks_panels(window) { return vec2(150, 150) }
  unstacked_panels(window.x.to_int_clamped(0, 9999), window.y.to_int_clamped(0, 9999))
}

table unstacked_panels(width: Int, height: Int) -> Vec2 {
  0..=639     | _       => vec2(92, 84)
  640..=720   | _       => vec2(50, 70)
  _           | 0..=359 => vec2(50, 70)
  721..=839   | 0..=500 => vec2(50, 70)
  _           | 0..=500 => vec2(92, 84)
  721..=839   | _       => vec2(112, 92)
  1001..=1399 | _       => vec2(92, 108)
  _           | _       => vec2(92, 92)
}

// `scale` is pixels for each pace, and `origin` is where the town's (0, 0) is. In a tall window x
// and y are swapped, so that the crowd streams down the screen.
pub data Lens { window: Vec2, origin: Vec2, scale: F32, is_tall: Bool }

pub fn Lens.new(town: Town, window: Vec2) -> Lens {
  (low, high) = bounds(town)
  panels = panels_in(window)
  room = vec2(window.x, max(window.y - panels.x - panels.y, window.y / 2))
  is_tall = room.y > room.x
  fit = room / swapped_if(is_tall, high - low)
  scale = max(min(fit.x, fit.y), 0.1)
  middle = vec2(window.x, window.y + panels.x - panels.y) / 2
  Lens { window, origin: middle - swapped_if(is_tall, low.mix(high, 0.5)) * scale, scale, is_tall }
}

// The corners of a rectangle that holds every place, with room for its name, its trains and its
// walkways' labels.
fn bounds(town: Town) -> (Vec2, Vec2) {
  var low = town.stadium() - stadium_radii - 4, high = town.stadium() + stadium_radii + 4
  for site in town.sites {
    margin = if site.kind == :station { vec2(14, 13) } else { vec2(7, 7.5) }
    (low, high) = (low.min(site.at - margin), high.max(site.at + margin))
  }

  (low, high)
}

pub fn swapped_if(is_swapped: Bool, v: Vec2) -> Vec2 {
  if is_swapped { vec2(v.y, v.x) } else { v }
}

pub fn Lens.to_window(self, point: Vec2) -> Vec2 { @origin + swapped_if(@is_tall, point) * @scale }

pub fn Lens.to_town(self, pixel: Vec2) -> Vec2 { swapped_if(@is_tall, (pixel - @origin) / @scale) }

pub fn Lens.camera(self) -> Camera2d {
  Camera2d { top_left: @to_town(Vec2.zero()), size: swapped_if(@is_tall, @window) / @scale }
}

// Whether a rectangle of pixels is all in the window, and clear of the panels.
pub fn Lens.is_between_panels(self, middle: Vec2, size: Vec2) -> Bool {
  (low, high, panels) = (middle - size / 2, middle + size / 2, panels_in(@window))
  low.x >= 0 and high.x <= @window.x and low.y >= panels.x and high.y <= @window.y - panels.y
}

// Moves a rectangle's middle up or down, as little as will clear the panels.
pub fn Lens.keep_between_panels(self, middle: Vec2, size: Vec2) -> Vec2 {
  panels = panels_in(@window)
  vec2(middle.x, min(max(middle.y, panels.x + size.y / 2), @window.y - panels.y - size.y / 2))
}

// About where the bottom panel shows the spare width.
pub fn Lens.spare_pile(self) -> Vec2 {
  if not stacks_panels(@window) { return @to_town(vec2(45, @window.y - 45)) }
  @to_town(vec2(@window.x / 2 - 130, @window.y - 65))
}
