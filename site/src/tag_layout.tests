import random
import shading { Vec2 }
import ./helpers/layouts { are_apart, laid_out }
import ./helpers/student { play_at_random }
import ./lessons { Lesson }
import ./puzzle { Puzzle }

fn all_but_the_stadium(puzzle: Puzzle) -> List<Size> {
  List.filled_by(puzzle.flow.network.stadium(), place => Size(place))
}

test "with every place tagged, no tag is on a walkway's label, a place, another tag or a panel" {
  set_time_limit(2m)
  var puzzle = Puzzle(each(Lesson.all)), rng = random.new(0)
  window = each((1280, 800), (1000, 600), (390, 844), (320, 568), (667, 375), (568, 320))
  places = all_but_the_stadium(puzzle)
  for _ in 0..8 {
    layout = laid_out(puzzle, window, false)
    patches = tag_patches(layout, places)
    expect patches.keys() == places
    for place, patch in patches {
      expect layout.lens.is_between_panels(patch.middle, patch.size)
      expect puzzle.open_walkways().all(id => are_apart(patch, layout.walkway_label(id)))
      expect patches.all((other, its) => other == place or are_apart(patch, its))
      for site in puzzle.town.sites {
        expect are_apart(patch, Patch { middle: layout.lens.to_window(site.at), size: Vec2.zero() })
      }
    }

    play_at_random(edit puzzle, edit rng, 60)
  }
}

test "on a large screen, a tag is nearer its own place than any other" {
  puzzle = Puzzle(each(Lesson.all))
  layout = laid_out(puzzle, (1280, 800), false)
  for place, patch in tag_patches(layout, all_but_the_stadium(puzzle)) {
    at = layout.lens.to_town(patch.middle)
    expect puzzle.town.sites.min_by(site => (site.at - at).length()) == puzzle.town.sites[place]
  }
}

test "a window with no room for a tag leaves it on its place" {
  layout = laid_out(Puzzle(:village), (300, 200), false)
  expect tag_patches(layout, [1])[1].middle == layout.lens.to_window(layout.puzzle.town.sites[1].at)
}
