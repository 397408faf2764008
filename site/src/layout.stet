// What placing names and tags has to work with: patches of the window, those that the walkways'
// labels and the plazas take up, and a search for a free one. It's all in pixels.
import math { tau }
import shading { Vec2, direction, vec2 }
import ./lens { Lens }
import ./puzzle { Puzzle }
import ./town { Site, plaza_radius }

pub data Patch { middle: Vec2, size: Vec2 }

fn Patch.overlap(self, other: Patch) -> F32 {
  low = (@middle - @size / 2).max(other.middle - other.size / 2)
  high = (@middle + @size / 2).min(other.middle + other.size / 2)
  max(high.x - low.x, 0) * max(high.y - low.y, 0)
}

pub fn Patch.is_clear_of(self, others: [Patch]) -> Bool {
  others.all(other => @overlap(other) == 0)
}

pub fn Patch.covers(self, pixel: Vec2) -> Bool { @distance_to(pixel) == 0 }

pub fn Patch.distance_to(self, pixel: Vec2) -> F32 {
  ((pixel - @middle).abs() - @size / 2).max(Vec2.zero()).length()
}

// A town as it stands in the window. A hunt matters here because it changes the labels' sizes.
pub data Layout { puzzle: Puzzle, lens: Lens, is_hunting: Bool }

// As a window shrinks, the words give way in two steps. First the type gets smaller, since it
// doesn't shrink with the town. Then names leave their usual spots. Both limits are pixels a pace:
// every town has more than the first in a window of 1000 by 600, and less than the second on a
// phone of 932 by 430.
const least_scale_for_large_type = 4.5
const least_scale_for_usual_spots = 4.0

// In a tall window a station's usual spot is on its tracks, so that counts as cramped too.
pub fn Layout.is_cramped(self) -> Bool {
  @lens.is_tall or @lens.scale < least_scale_for_usual_spots
}

pub fn Layout.font_size(self) -> F32 {
  if @lens.scale < least_scale_for_large_type { 10 } else { 13 }
}

// Fonts differ, so these sizes are a little more than labels.css needs.
pub fn Layout.walkway_label(self, id: Size) -> Patch {
  digits = F32("{@puzzle.flow.loads[id]}{@puzzle.width_of(id)}".size)
  (middle, em) = (@lens.to_window(@puzzle.town.paths[id].middle()), @font_size())
  width = 1.6 + digits * 0.7

  // In a hunt each has room above for "+0", so that nothing shifts when a plaza changes sides.
  if @is_hunting {
    return Patch { middle: middle - vec2(0, 0.3 * em), size: vec2(width, 2.4) * em }
  }

  ems = if @puzzle.flow.marked.has(id) { vec2(2.5, 2.5) } else { vec2(width, 1.8) }
  Patch { middle, size: ems * em }
}

pub fn Layout.walkway_labels(self) -> List<Patch> {
  @puzzle.open_walkways().map(id => @walkway_label(id))
}

pub fn Layout.paving(self, site: Site, margin: F32 = 0) -> Patch {
  Patch {
    middle: @lens.to_window(site.at),
    size: vec2(2, 2) * (plaza_radius * @lens.scale + margin),
  }
}

// The search tries spots that are this many pixels apart.
const spacing = 3.0

// Finds room for a tag or a name, by trying ever wider rings of spots round the one that's wanted.
// It keeps off all that's `taken`. The best is near, and hides little of what's `best_seen`.
pub fn Layout.free_patch(self, wanted: Patch, taken: [Patch], best_seen: [Patch]) -> Patch? {
  var best: Patch? = none, least_cost = @lens.window.length(), radius: F32 = 0
  while radius < least_cost {
    spots = 1 + (radius * tau / spacing).to_int_clamped(0, 200)
    for k in 0..spots {
      offset = direction(F32(k) * tau / F32(spots)) * radius
      patch = Patch { ..wanted, middle: wanted.middle + offset }
      if not @is_free(patch, taken) { continue }
      var cost = radius
      for other in best_seen { cost += patch.overlap(other) / @font_size() }
      if cost < least_cost { (best, least_cost) = (patch, cost) }
    }

    radius += spacing
  }

  best
}

pub fn Layout.is_free(self, patch: Patch, taken: [Patch]) -> Bool {
  @lens.is_between_panels(patch.middle, patch.size) and patch.is_clear_of(taken)
}
