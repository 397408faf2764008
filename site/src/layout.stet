// Where the names and the tags go in the window, and what a pointer there is on. It's all in
// pixels.
import math { tau }
import shading { Vec2, direction, vec2 }
import ./draw/railways
import ./geometry { Segment }
import ./hand { Target, target_at }
import ./lens { Lens, swapped_if }
import ./puzzle { Puzzle }
import ./town { Site, plaza_radius }

pub data Patch { middle: Vec2, size: Vec2 }

fn Patch.overlap(self, other: Patch) -> F32 {
  low = (@middle - @size / 2).max(other.middle - other.size / 2)
  high = (@middle + @size / 2).min(other.middle + other.size / 2)
  max(high.x - low.x, 0) * max(high.y - low.y, 0)
}

fn Patch.is_clear_of(self, others: [Patch]) -> Bool { others.all(other => @overlap(other) == 0) }

fn Patch.covers(self, pixel: Vec2) -> Bool { @distance_to(pixel) == 0 }

fn Patch.distance_to(self, pixel: Vec2) -> F32 {
  ((pixel - @middle).abs() - @size / 2).max(Vec2.zero()).length()
}

pub fn font_size(lens: Lens) -> F32 {
  if lens.scale < 4.5 { 10 } else { 13 }
}

// A name usually goes above or below its place, whichever is farther from the walkways.
pub fn name_position(puzzle: Puzzle, lens: Lens, site: Site) -> Vec2 {
  middle = lens.to_window(site.at)
  drop = vec2(0, plaza_radius * lens.scale + 11)
  paths = open_paths(puzzle)
  is_above = room_around(paths, lens, middle - drop) > room_around(paths, lens, middle + drop)
  lens.keep_between_panels(
    if is_above { middle - drop } else { middle + drop },
    name_size(lens, site),
  )
}

fn open_paths(puzzle: Puzzle) -> List<Segment> {
  puzzle.open_walkways().map(id => puzzle.town.paths[id])
}

fn room_around(paths: [Segment], lens: Lens, pixel: Vec2) -> F32 {
  point = lens.to_town(pixel)
  paths.map(path => path.distance_to(point)).min() else 0
}

// Fonts differ, so these sizes are a little more than labels.css needs.
fn walkway_label(puzzle: Puzzle, lens: Lens, id: Size, is_hunting: Bool = false) -> Patch {
  digits = F32("{puzzle.flow.loads[id]}{puzzle.width_of(id)}".size)
  (middle, em) = (lens.to_window(puzzle.town.paths[id].middle()), font_size(lens))
  width = 1.6 + digits * 0.7

  // In a hunt each has room above for "+0", so that nothing shifts when a plaza changes sides.
  if is_hunting {
    return Patch { middle: middle - vec2(0, 0.3 * em), size: vec2(width, 2.4) * em }
  }

  ems = if puzzle.flow.marked.has(id) { vec2(2.5, 2.5) } else { vec2(width, 1.8) }
  Patch { middle, size: ems * em }
}

fn walkway_labels(puzzle: Puzzle, lens: Lens, is_hunting: Bool) -> List<Patch> {
  puzzle.open_walkways().map(id => walkway_label(puzzle, lens, id, is_hunting: is_hunting))
}

fn name_size(lens: Lens, site: Site) -> Vec2 {
  vec2(F32(site.name.size) * 0.7, 1.2) * font_size(lens)
}

fn paving(lens: Lens, site: Site, margin: F32 = 0) -> Patch {
  Patch { middle: lens.to_window(site.at), size: vec2(2, 2) * (plaza_radius * lens.scale + margin) }
}

fn tracks(puzzle: Puzzle, lens: Lens, station: Site) -> Patch {
  Patch {
    middle: lens.to_window(railways.beside(station.at, puzzle.town.stadium())),
    size: swapped_if(lens.is_tall, railways.half_cutting) * 2 * lens.scale,
  }
}

// A phone is too cramped for the usual spots, and in a tall window a station's is on its tracks.
fn is_cramped(lens: Lens) -> Bool { lens.is_tall or lens.scale < 4 }

// Finds a patch for each name that's shown. Where it's cramped, a name keeps off the trains, the
// other places and all that's read. So does one whose usual spot is under a walkway's label. If
// there's no room for it, it isn't shown.
pub fn name_patches(
  puzzle: Puzzle,
  lens: Lens,
  tags: [Patch],
  is_hunting: Bool = false,
) -> Map<Size, Patch> {
  var patches = Map<Size, Patch>()
  labels = walkway_labels(puzzle, lens, is_hunting)
  var taken = labels + tags
  for place, site in puzzle.town.sites {
    if site.kind == :stadium { continue }
    usual = Patch { middle: name_position(puzzle, lens, site), size: name_size(lens, site) }
    fits = not is_cramped(lens) and usual.is_clear_of(labels)
    found = if fits { usual } else { spot_for_name(puzzle, lens, site, taken) }
    patch = found else continue
    patches[place] = patch
    taken.push(patch)
  }

  patches
}

fn spot_for_name(puzzle: Puzzle, lens: Lens, site: Site, taken: [Patch]) -> Patch? {
  (paths, home) = (open_paths(puzzle), lens.to_window(site.at))
  stations = puzzle.town.sites.filter(it => it.kind == :station)
  trains = stations.map(it => tracks(puzzle, lens, it))
  others = puzzle.town.sites.filter(it => it.kind != :stadium and it.at != site.at)
  avoided = taken + trains + others.map(it => paving(lens, it, margin: widest_gap))
  free = spots_around(lens, site)
    .filter(it => lens.is_between_panels(it.middle, it.size) and it.is_clear_of(avoided))

  // A station's name goes farther afield, as a tag does, but not so far as to seem another's.
  if free.is_empty() and site.kind == :station {
    wanted = Patch { middle: home, size: name_size(lens, site) }
    patch = try free_patch(wanted, lens, avoided + [paving(lens, site)], [])
    nearest = stations.min_by(it => patch.distance_to(lens.to_window(it.at)))
    return if nearest == site { patch } else { none }
  }

  // The best is far from the walkways, and close to its place.
  free.max_by(it => room_around(paths, lens, it.middle) * lens.scale - it.distance_to(home) * 2)
}

// A plaza's name is at most this many pixels from it, and farther than that from any other.
const widest_gap = 7.0

fn spots_around(lens: Lens, site: Site) -> List<Patch> {
  size = name_size(lens, site)
  List.filled_by(48, k => {
    heading = direction(F32(k % 24) * tau / 24)
    gap: F32 = if k < 24 { 2 } else { widest_gap }
    nearest = lens.to_window(site.at) + heading * (plaza_radius * lens.scale + gap)
    Patch { middle: nearest + (heading * 2).map(it => it.clamp(-1, 1)) * size / 2, size }
  })
}

// A name that's shown counts as its place, and a label as its walkway, whatever lies under them.
// But a label never takes a tap from a place.
pub fn target_under(
  puzzle: Puzzle,
  lens: Lens,
  names: Map<Size, Patch>,
  pixel: Vec2,
  is_hunting: Bool = false,
) -> Target {
  claim every _, name in names {
    if name.covers(pixel) {
      result is :place(place) and names.get(place) is some(its) and its.covers(pixel)
    }
  }

  claim if puzzle.town.place_at(lens.to_town(pixel)) is not none { result is :place(_) }

  for place, name in names {
    invariant every other, its in names { _rest.has(other) or not its.covers(pixel) }

    if name.covers(pixel) { return :place(place) }
  }

  point = lens.to_town(pixel)
  beneath = target_at(puzzle, point)
  if beneath is :place(_) { return beneath }
  labeled = puzzle.open_walkways()
    .filter(id => walkway_label(puzzle, lens, id, is_hunting: is_hunting).covers(pixel))
    .min_by(id => (puzzle.town.paths[id].middle() - point).length())
  if labeled is some(id) { :holder(:walkway(id)) } else { beneath }
}

// The plazas, and the names that would be shown without any tags.
fn scenery(puzzle: Puzzle, lens: Lens, is_hunting: Bool) -> List<Patch> {
  puzzle.town.sites.filter(site => site.kind != :stadium).map(site => paving(lens, site))
    + name_patches(puzzle, lens, [], is_hunting: is_hunting).values()
}

// A tag's size doesn't depend on its number, so it keeps still as that changes.
const tag_ems = vec2(4.6, 2.4)

// Finds a patch for a tag at each of these places, clear of the others, of the walkways' labels and
// of the middle of every place.
pub fn tag_patches(
  puzzle: Puzzle,
  lens: Lens,
  places: [Size],
  is_hunting: Bool = false,
) -> Map<Size, Patch> {
  var taken = walkway_labels(puzzle, lens, is_hunting)
  taken += puzzle.town.sites.map(site => Patch {
    middle: lens.to_window(site.at),
    size: vec2(6, 6),
  })

  var patches = Map<Size, Patch>()
  if places.is_empty() { return patches }
  in_view = scenery(puzzle, lens, is_hunting)
  for place in places {
    home = lens.to_window(puzzle.town.sites[place].at)
    wanted = Patch { middle: home, size: tag_ems * font_size(lens) }

    // If the window has no room anywhere, the tag stays on its place, under the labels.
    patch = free_patch(wanted, lens, taken, in_view) else wanted
    patches[place] = patch
    taken.push(patch)
  }

  patches
}

// Spots for a tag are tried this many pixels apart.
const spacing = 3.0

// Tries ever wider rings of spots. The best is near, and hides little of the scenery.
fn free_patch(wanted: Patch, lens: Lens, taken: [Patch], scenery: [Patch]) -> Patch? {
  var best: Patch? = none, least_cost = lens.window.length(), radius: F32 = 0
  while radius < least_cost {
    spots = 1 + (radius * tau / spacing).to_int_clamped(0, 200)
    for k in 0..spots {
      offset = direction(F32(k) * tau / F32(spots)) * radius
      patch = Patch { ..wanted, middle: wanted.middle + offset }
      if not lens.is_between_panels(patch.middle, patch.size) { continue }
      if taken.any(other => patch.overlap(other) > 0) { continue }
      var cost = radius
      for other in scenery { cost += patch.overlap(other) / font_size(lens) }
      if cost < least_cost { (best, least_cost) = (patch, cost) }
    }

    radius += spacing
  }

  best
}
