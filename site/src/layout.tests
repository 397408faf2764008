import random
import ./lessons { Lesson }
import ./student { play_at_random }

fn are_apart(one: Patch, other: Patch) -> Bool {
  (gap, reach) = (one.middle - other.middle, (one.size + other.size) / 2)
  gap.x.abs() >= reach.x - 0.01 or gap.y.abs() >= reach.y - 0.01
}

test "with every place tagged, no tag is on a walkway's label, a place, another tag or a panel" {
  set_time_limit(2m)
  var puzzle = Puzzle(each(Lesson.all)), rng = random.new(0)
  (width, height) = each((1280, 800), (1000, 600), (390, 844), (320, 568), (667, 375), (568, 320))
  lens = Lens(puzzle.town, vec2(F32(width), F32(height)))
  places = List.filled_by(puzzle.flow.network.stadium(), place => Size(place))
  for _ in 0..8 {
    patches = tag_patches(puzzle, lens, places)
    expect patches.keys() == places
    for place, patch in patches {
      expect lens.is_between_panels(patch.middle, patch.size)
      expect puzzle.open_walkways().all(id => are_apart(patch, walkway_label(puzzle, lens, id)))
      expect patches.all((other, its) => other == place or are_apart(patch, its))
      for site in puzzle.town.sites {
        expect are_apart(patch, Patch { middle: lens.to_window(site.at), size: Vec2.zero() })
      }
    }

    play_at_random(edit puzzle, edit rng, 60)
  }
}

test "on a large screen, a tag is nearer its own place than any other" {
  puzzle = Puzzle(each(Lesson.all))
  lens = Lens(puzzle.town, vec2(1280, 800))
  places = List.filled_by(puzzle.flow.network.stadium(), place => Size(place))
  for place, patch in tag_patches(puzzle, lens, places) {
    at = lens.to_town(patch.middle)
    expect puzzle.town.sites.min_by(site => (site.at - at).length()) == puzzle.town.sites[place]
  }
}

test "a window with no room for a tag leaves it on its place" {
  puzzle = Puzzle(:village)
  lens = Lens(puzzle.town, vec2(300, 200))
  expect tag_patches(puzzle, lens, [1])[1].middle == lens.to_window(puzzle.town.sites[1].at)
}
