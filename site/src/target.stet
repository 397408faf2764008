// What a pointer is on, and which wins where several things lie under it.
import shading { Vec2 }
import ./layout { Layout, Patch }
import ./rules/network { Holder }

pub type Target = ground | place(Size) | holder(Holder)

// Only the browser knows where two things are: the spare pile, and a name that has no patch and is
// shown only while it has the focus. If the pointer is on such a name, `focused` is what it names.
pub data Aim { pixel: Vec2, is_on_pile: Bool, focused: Target? }

// A pointer that's this many paces from a walkway's edge is still on it.
const slack = 3.0

// The first that matches wins. So a name counts as its place, and a label as its walkway, whatever
// lies under them, but a label never takes a tap from a place.
pub fn target_of(aim: Aim, layout: Layout, names: Map<Size, Patch>) -> Target {
  claim if aim.is_on_pile { result == :holder(:spare) }
  claim if not aim.is_on_pile and aim.focused is some(named) { result == named }

  spec is_on_town = not aim.is_on_pile and aim.focused is none
  claim every _, name in names {
    if is_on_town and name.covers(aim.pixel) {
      result is :place(place) and names.get(place) is some(its) and its.covers(aim.pixel)
    }
  }

  claim if is_on_town and layout.puzzle.town.place_at(layout.lens.to_town(aim.pixel)) is not none {
    result is :place(_)
  }

  point = layout.lens.to_town(aim.pixel)
  if aim.is_on_pile { return :holder(:spare) }
  if aim.focused is some(named) { return named }
  if name_at(names, aim.pixel) is some(place) { return :place(place) }
  if layout.puzzle.town.place_at(point) is some(place) { return :place(place) }
  if label_at(layout, aim.pixel) is some(id) { return :holder(:walkway(id)) }
  if layout.puzzle.walkway_at(point, slack) is some(id) { return :holder(:walkway(id)) }
  :ground
}

fn name_at(names: Map<Size, Patch>, pixel: Vec2) -> Size? {
  claim if result is some(place) {
    names.get(place) is some(its) and its.covers(pixel)
  } else {
    every _, name in names { not name.covers(pixel) }
  }

  for place, name in names {
    invariant every other, its in names { _rest.has(other) or not its.covers(pixel) }

    if name.covers(pixel) { return place }
  }

  none
}

// Where labels overlap, it's the one whose middle is nearest.
fn label_at(layout: Layout, pixel: Vec2) -> Size? {
  point = layout.lens.to_town(pixel)
  layout.puzzle.open_walkways()
    .filter(id => layout.walkway_label(id).covers(pixel))
    .min_by(id => (layout.puzzle.town.paths[id].middle() - point).length())
}
