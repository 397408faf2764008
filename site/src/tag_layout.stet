// Where the tags go in the window.
import shading { vec2 }
import ./layout { Layout, Patch }
import ./name_layout { name_patches }

// A tag's size doesn't depend on its number, so it keeps still as that changes.
const tag_ems = vec2(4.6, 2.4)

// Finds a patch for a tag at each of these places, clear of the others, of the walkways' labels and
// of the middle of every place.
pub fn tag_patches(layout: Layout, places: [Size]) -> Map<Size, Patch> {
  var patches = Map<Size, Patch>()
  if places.is_empty() { return patches }

  homes = layout.puzzle.town.sites.map(site => layout.lens.to_window(site.at))
  var taken = layout.walkway_labels() + homes.map(middle => Patch { middle, size: vec2(6, 6) })
  in_view = scenery(layout)
  for place in places {
    wanted = Patch { middle: homes[place], size: tag_ems * layout.font_size() }

    // If the window has no room anywhere, the tag stays on its place, under the labels.
    patch = layout.free_patch(wanted, taken, in_view) else wanted
    patches[place] = patch
    taken.push(patch)
  }

  patches
}

// The plazas, and the names that would be shown without any tags.
fn scenery(layout: Layout) -> List<Patch> {
  layout.puzzle.town.sites.filter(site => site.kind != :stadium).map(site => layout.paving(site))
    + name_patches(layout, []).values()
}
