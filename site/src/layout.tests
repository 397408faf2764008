import random
import ./helpers/layouts { laid_out }
import ./helpers/student { play_at_random }
import ./lessons { Lesson }
import ./name_layout { name_patches }

test "in any window, a place's middle and its name are that place, and a label is its walkway" {
  set_time_limit(2m)
  var puzzle = Puzzle(each(Lesson.all)), rng = random.new(0)
  window = each((390, 800), (320, 568), (640, 280), (740, 360), (1280, 800))
  is_hunting = each(false, true)
  for _ in 0..4 {
    layout = laid_out(puzzle, window, is_hunting)
    (lens, names) = (layout.lens, name_patches(layout, []))
    var wanted = List<(Vec2, Target)>()
    for place, site in puzzle.town.sites { wanted.push((lens.to_window(site.at), :place(place))) }
    for place, name in names {
      for corner in [vec2(-1, -1), vec2(-1, 1), vec2(1, -1), vec2(1, 1)] {
        wanted.push((name.middle + corner * name.size * 0.49, :place(place)))
      }
    }

    for id in puzzle.open_walkways() {
      wanted.push((lens.to_window(puzzle.town.paths[id].middle()), :holder(:walkway(id))))
    }

    for (pixel, target) in wanted { expect target_under(layout, names, pixel) == target }
    play_at_random(edit puzzle, edit rng, 40)
  }
}
