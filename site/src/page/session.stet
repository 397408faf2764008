// What the page knows: the puzzle as it stands, and how it's being looked at.
import shading { Vec2, vec2 }
import ../lens { Lens }
import ../puzzle { Puzzle }

pub var current = Puzzle(:riverside)

var window_size = vec2(1280, 800)
pub live framing = Lens(@current.town, @window_size)

pub fn resize(size: Vec2) {
  if size != @window_size { @window_size = size }
}
