// Layouts for tests that have no page.
import shading { vec2 }
import ../layout { Layout, Patch }
import ../lens { Lens }
import ../puzzle { Puzzle }

pub fn laid_out(puzzle: Puzzle, window: (Int, Int), is_hunting: Bool) -> Layout {
  Layout { puzzle, lens: Lens(puzzle.town, vec2(F32(window.0), F32(window.1))), is_hunting }
}

// This doesn't use the layout's own test for overlap, so that it can check that.
pub fn are_apart(one: Patch, other: Patch) -> Bool {
  (gap, reach) = (one.middle - other.middle, (one.size + other.size) / 2)
  gap.x.abs() >= reach.x - 0.01 or gap.y.abs() >= reach.y - 0.01
}
