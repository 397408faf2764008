// Fits a town into the window, and converts between the town's paces and the window's pixels.
import shading { Camera2d, Vec2, vec2 }
import ./town { Town, stadium_radii }

// The layouts that the panels can have, and the most pixels that each covers at the top and the
// bottom, with its shade. That's room for their longest words, so that the town keeps still as
// those change. The style sheets' comments use these names, and page/panels.tests checks the room.
pub table Panels | top: F32 | bottom: F32 {
  stacked        | 150      | 150  // The parts of each panel go one above another.
  sideways       | 50       | 70   // Each panel is squeezed into two rows.
  tight_sideways | 92       | 84   // The styles are the same, but the rows may wrap.
  low            | 92       | 84   // The toolbar leaves out its hint.
  narrow         | 112      | 92   // The styles are the usual ones, but the scoreboard may wrap.
  long_remark    | 92       | 108  // The remark is beside the buttons, and may take three lines.
  roomy          | 92       | 92
}

pub fn panels_in(window: Vec2) -> Panels {
  (width, height) = (window.x, window.y)
  if is_sideways(width, height) {
    return if width < 640 { :tight_sideways } else { :sideways }
  }

  if width <= 720 { return :stacked }
  if height <= 500 { return :low }
  if width <= 839 { return :narrow }
  if 1001 <= width <= 1399 { :long_remark } else { :roomy }
}

// The window is like a phone that's held sideways. This is the query in style.css, line for line.
fn is_sideways(width: F32, height: F32) -> Bool {
  (560 <= width <= 720 and width > height)
    or (721 <= width <= 839 and height <= 500)
    or (721 <= width and height <= 359)
}

// `scale` is pixels for each pace, and `origin` is where the town's (0, 0) is. In a tall window x
// and y are swapped, so that the crowd streams down the screen.
pub data Lens { window: Vec2, origin: Vec2, scale: F32, is_tall: Bool }

pub fn Lens.new(town: Town, window: Vec2) -> Lens {
  (low, high) = bounds(town)
  panels = panels_in(window)
  room = vec2(window.x, max(window.y - panels.top - panels.bottom, window.y / 2))
  is_tall = room.y > room.x
  fit = room / swapped_if(is_tall, high - low)
  scale = max(min(fit.x, fit.y), 0.1)
  middle = vec2(window.x, window.y + panels.top - panels.bottom) / 2
  Lens { window, origin: middle - swapped_if(is_tall, low.mix(high, 0.5)) * scale, scale, is_tall }
}

// The corners of a rectangle that holds every place, with room for its name, its trains and its
// walkways' labels.
fn bounds(town: Town) -> (Vec2, Vec2) {
  var low = town.stadium() - stadium_radii - 4, high = town.stadium() + stadium_radii + 4
  for site in town.sites {
    margin = if site.kind == :station { vec2(14, 13) } else { vec2(7, 7.5) }
    (low, high) = (low.min(site.at - margin), high.max(site.at + margin))
  }

  (low, high)
}

pub fn swapped_if(is_swapped: Bool, v: Vec2) -> Vec2 {
  if is_swapped { vec2(v.y, v.x) } else { v }
}

pub fn Lens.to_window(self, point: Vec2) -> Vec2 { @origin + swapped_if(@is_tall, point) * @scale }

pub fn Lens.to_town(self, pixel: Vec2) -> Vec2 { swapped_if(@is_tall, (pixel - @origin) / @scale) }

pub fn Lens.camera(self) -> Camera2d {
  Camera2d { top_left: @to_town(Vec2.zero()), size: swapped_if(@is_tall, @window) / @scale }
}

// Whether a rectangle of pixels is all in the window, and clear of the panels.
pub fn Lens.is_between_panels(self, middle: Vec2, size: Vec2) -> Bool {
  (low, high, panels) = (middle - size / 2, middle + size / 2, panels_in(@window))
  low.x >= 0 and high.x <= @window.x and low.y >= panels.top and high.y <= @window.y - panels.bottom
}

// Moves a rectangle's middle up or down, as little as will clear the panels.
pub fn Lens.keep_between_panels(self, middle: Vec2, size: Vec2) -> Vec2 {
  panels = panels_in(@window)
  vec2(
    middle.x,
    min(max(middle.y, panels.top + size.y / 2), @window.y - panels.bottom - size.y / 2),
  )
}

// About where the bottom panel shows the spare width.
pub fn Lens.spare_pile(self) -> Vec2 {
  if panels_in(@window) != :stacked { return @to_town(vec2(45, @window.y - 45)) }
  @to_town(vec2(@window.x / 2 - 130, @window.y - 65))
}
