// Layouts for tests that have no page.
import shading { Vec2, vec2 }
import ../layout { Layout, Patch }
import ../lens { Lens }
import ../puzzle { Puzzle }
import ../target { Aim, Target, target_of }

pub fn laid_out(puzzle: Puzzle, window: (Int, Int), is_hunting: Bool) -> Layout {
  Layout { puzzle, lens: Lens(puzzle.town, vec2(F32(window.0), F32(window.1))), is_hunting }
}

// Seen from this close, a label is a mere speck in the middle of its walkway.
pub fn close_up(puzzle: Puzzle) -> Layout {
  lens = Lens { window: Vec2.zero(), origin: Vec2.zero(), scale: 65_536, is_tall: false }
  Layout { puzzle, lens, is_hunting: false }
}

pub fn aim_at(pixel: Vec2) -> Aim { Aim { pixel, is_on_pile: false, focused: none } }

// What's at a point of the town, with no names shown.
pub fn target_at(layout: Layout, point: Vec2) -> Target {
  target_of(aim_at(layout.lens.to_window(point)), layout, Map())
}

// This doesn't use the layout's own test for overlap, so that it can check that.
pub fn are_apart(one: Patch, other: Patch) -> Bool {
  (gap, reach) = (one.middle - other.middle, (one.size + other.size) / 2)
  gap.x.abs() >= reach.x - 0.01 or gap.y.abs() >= reach.y - 0.01
}
