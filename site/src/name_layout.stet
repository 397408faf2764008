// Where the places' names go in the window.
import math { tau }
import shading { Vec2, direction, vec2 }
import ./draw/railways
import ./geometry { Segment }
import ./layout { Layout, Patch }
import ./lens { Lens, swapped_if }
import ./puzzle { Puzzle }
import ./town { Site, plaza_radius }

// Finds a patch for each name that's shown. Where it's cramped, a name keeps off the trains, the
// other places and all that's read. So does one whose usual spot is under a walkway's label. If
// there's no room for it, it isn't shown.
pub fn name_patches(layout: Layout, tags: [Patch]) -> Map<Size, Patch> {
  var patches = Map<Size, Patch>()
  labels = layout.walkway_labels()
  var taken = labels + tags
  for place, site in layout.puzzle.town.sites {
    if site.kind == :stadium { continue }
    usual = Patch { middle: name_position(layout, site), size: name_size(layout, site) }
    fits = not layout.is_cramped() and usual.is_clear_of(labels)
    found = if fits { usual } else { spot_for_name(layout, site, taken) }
    patch = found else continue
    patches[place] = patch
    taken.push(patch)
  }

  patches
}

// A name usually goes above or below its place, whichever is farther from the walkways.
pub fn name_position(layout: Layout, site: Site) -> Vec2 {
  (lens, paths) = (layout.lens, open_paths(layout.puzzle))
  middle = lens.to_window(site.at)
  drop = vec2(0, plaza_radius * lens.scale + 11)
  is_above = room_around(paths, lens, middle - drop) > room_around(paths, lens, middle + drop)
  lens.keep_between_panels(
    if is_above { middle - drop } else { middle + drop },
    name_size(layout, site),
  )
}

fn name_size(layout: Layout, site: Site) -> Vec2 {
  vec2(F32(site.name.size) * 0.7, 1.2) * layout.font_size()
}

fn open_paths(puzzle: Puzzle) -> List<Segment> {
  puzzle.open_walkways().map(id => puzzle.town.paths[id])
}

fn room_around(paths: [Segment], lens: Lens, pixel: Vec2) -> F32 {
  point = lens.to_town(pixel)
  paths.map(path => path.distance_to(point)).min() else 0
}

fn spot_for_name(layout: Layout, site: Site, taken: [Patch]) -> Patch? {
  lens = layout.lens
  sites = layout.puzzle.town.sites
  (paths, home) = (open_paths(layout.puzzle), lens.to_window(site.at))
  stations = sites.filter(it => it.kind == :station)
  trains = stations.map(it => tracks(layout, it))
  others = sites.filter(it => it.kind != :stadium and it.at != site.at)
  avoided = taken + trains + others.map(it => layout.paving(it, margin: widest_gap))
  free = spots_around(layout, site).filter(it => layout.is_free(it, avoided))

  // A station's name goes farther afield, as a tag does, but not so far as to seem another's.
  if free.is_empty() and site.kind == :station {
    wanted = Patch { middle: home, size: name_size(layout, site) }
    patch = try layout.free_patch(wanted, avoided + [layout.paving(site)], [])
    nearest = stations.min_by(it => patch.distance_to(lens.to_window(it.at)))
    return if nearest == site { patch } else { none }
  }

  // The best is far from the walkways, and close to its place.
  free.max_by(it => room_around(paths, lens, it.middle) * lens.scale - it.distance_to(home) * 2)
}

fn tracks(layout: Layout, station: Site) -> Patch {
  lens = layout.lens
  Patch {
    middle: lens.to_window(railways.beside(station.at, layout.puzzle.town.stadium())),
    size: swapped_if(lens.is_tall, railways.half_cutting) * 2 * lens.scale,
  }
}

// A plaza's name is at most this many pixels from it, and farther than that from any other.
const widest_gap = 7.0

fn spots_around(layout: Layout, site: Site) -> List<Patch> {
  (lens, size) = (layout.lens, name_size(layout, site))
  List.filled_by(48, k => {
    heading = direction(F32(k % 24) * tau / 24)
    gap: F32 = if k < 24 { 2 } else { widest_gap }
    nearest = lens.to_window(site.at) + heading * (plaza_radius * lens.scale + gap)
    Patch { middle: nearest + (heading * 2).map(it => it.clamp(-1, 1)) * size / 2, size }
  })
}
