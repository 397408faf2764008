// Where the names and the tags go in the window. It's all in pixels.
import math { tau }
import shading { Vec2, direction, vec2 }
import ./lens { Lens }
import ./puzzle { Puzzle }
import ./town { Site, plaza_radius }

pub data Patch { middle: Vec2, size: Vec2 }

fn Patch.overlap(self, other: Patch) -> F32 {
  low = (@middle - @size / 2).max(other.middle - other.size / 2)
  high = (@middle + @size / 2).min(other.middle + other.size / 2)
  max(high.x - low.x, 0) * max(high.y - low.y, 0)
}

pub fn font_size(lens: Lens) -> F32 {
  if lens.scale < 4.5 { 10 } else { 13 }
}

// A phone has no room to name the plazas.
pub fn names_plazas(lens: Lens) -> Bool { lens.scale >= 3.5 }

// A name goes above or below its place, whichever is farther from the walkways.
pub fn name_position(puzzle: Puzzle, lens: Lens, site: Site) -> Vec2 {
  middle = lens.to_window(site.at)
  drop = vec2(0, plaza_radius * lens.scale + 11)
  if room_around(puzzle, lens, middle - drop) > room_around(puzzle, lens, middle + drop) {
    middle - drop
  } else {
    middle + drop
  }
}

fn room_around(puzzle: Puzzle, lens: Lens, pixel: Vec2) -> F32 {
  (point, paths) = (lens.to_town(pixel), puzzle.town.paths)
  puzzle.open_walkways().map(id => paths[id].distance_to(point)).min() else 0
}

// Fonts differ, so these sizes are a little more than labels.css needs.
fn walkway_label(puzzle: Puzzle, lens: Lens, id: Size, is_hunting: Bool = false) -> Patch {
  digits = F32("{puzzle.flow.loads[id]}{puzzle.width_of(id)}".size)
  (middle, em) = (lens.to_window(puzzle.town.paths[id].middle()), font_size(lens))
  width = 1.6 + digits * 0.7

  // In a hunt each has room above for "+0", so that nothing shifts when a plaza changes sides.
  if is_hunting {
    return Patch { middle: middle - vec2(0, 0.3 * em), size: vec2(width, 2.4) * em }
  }

  ems = if puzzle.flow.marked.has(id) { vec2(2.5, 2.5) } else { vec2(width, 1.8) }
  Patch { middle, size: ems * em }
}

// The plazas, and the names that are shown.
fn scenery(puzzle: Puzzle, lens: Lens) -> List<Patch> {
  var patches = List<Patch>()
  for site in puzzle.town.sites {
    if site.kind == :stadium { continue }
    patches.push(Patch {
      middle: lens.to_window(site.at),
      size: vec2(2, 2) * plaza_radius * lens.scale,
    })

    if site.kind == :junction and not names_plazas(lens) { continue }
    size = vec2(F32(site.name.size) * 0.7, 1.2) * font_size(lens)
    patches.push(Patch { middle: name_position(puzzle, lens, site), size })
  }

  patches
}

// A tag's size doesn't depend on its number, so it keeps still as that changes.
const tag_ems = vec2(4.6, 2.4)

// Finds a patch for a tag at each of these places, clear of the others, of the walkways' labels and
// of the middle of every place.
pub fn tag_patches(
  puzzle: Puzzle,
  lens: Lens,
  places: [Size],
  is_hunting: Bool = false,
) -> Map<Size, Patch> {
  var taken =
    puzzle.open_walkways().map(id => walkway_label(puzzle, lens, id, is_hunting: is_hunting))
  taken += puzzle.town.sites.map(site => Patch {
    middle: lens.to_window(site.at),
    size: vec2(6, 6),
  })

  var patches = Map<Size, Patch>()
  for place in places {
    home = lens.to_window(puzzle.town.sites[place].at)
    wanted = Patch { middle: home, size: tag_ems * font_size(lens) }

    // If the window has no room anywhere, the tag stays on its place, under the labels.
    patch = free_patch(wanted, lens, taken, scenery(puzzle, lens)) else wanted
    patches[place] = patch
    taken.push(patch)
  }

  patches
}

// Spots for a tag are tried this many pixels apart.
const spacing = 3.0

// Tries ever wider rings of spots. The best is near, and hides little of the scenery.
fn free_patch(wanted: Patch, lens: Lens, taken: [Patch], scenery: [Patch]) -> Patch? {
  var best: Patch? = none, least_cost = lens.window.length(), radius: F32 = 0
  while radius < least_cost {
    spots = 1 + (radius * tau / spacing).to_int_clamped(0, 200)
    for k in 0..spots {
      offset = direction(F32(k) * tau / F32(spots)) * radius
      patch = Patch { ..wanted, middle: wanted.middle + offset }
      if not lens.is_between_panels(patch.middle, patch.size) { continue }
      if taken.any(other => patch.overlap(other) > 0) { continue }
      var cost = radius
      for other in scenery { cost += patch.overlap(other) / font_size(lens) }
      if cost < least_cost { (best, least_cost) = (patch, cost) }
    }

    radius += spacing
  }

  best
}
