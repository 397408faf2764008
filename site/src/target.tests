import random
import shading { vec2 }
import ./helpers/layouts { aim_at, close_up, laid_out, target_at }
import ./helpers/student { play_at_random }
import ./lessons { Lesson }
import ./name_layout { name_patches }
import ./puzzle { Puzzle }
import ./town { lane_width }

test "in any window, a place's middle and its name are that place, and a label is its walkway" {
  set_time_limit(2m)
  var puzzle = Puzzle(each(Lesson.all)), rng = random.new(0)
  window = each((390, 800), (320, 568), (640, 280), (740, 360), (1280, 800))
  is_hunting = each(false, true)
  for _ in 0..4 {
    layout = laid_out(puzzle, window, is_hunting)
    (lens, names) = (layout.lens, name_patches(layout, []))
    var wanted = List<(Vec2, Target)>()
    for place, site in puzzle.town.sites { wanted.push((lens.to_window(site.at), :place(place))) }
    for place, name in names {
      for corner in [vec2(-1, -1), vec2(-1, 1), vec2(1, -1), vec2(1, 1)] {
        wanted.push((name.middle + corner * name.size * 0.49, :place(place)))
      }
    }

    for id in puzzle.open_walkways() {
      wanted.push((lens.to_window(puzzle.town.paths[id].middle()), :holder(:walkway(id))))
    }

    for (pixel, target) in wanted { expect target_of(aim_at(pixel), layout, names) == target }
    play_at_random(edit puzzle, edit rng, 40)
  }
}

test "a pointer on any lane picks a walkway that's paved there, and a label picks its own" {
  var puzzle = Puzzle(each(Lesson.all)), rng = random.new(each(0..10))
  play_at_random(edit puzzle, edit rng, each(60, 300))
  layout = close_up(puzzle)
  for id in puzzle.open_walkways() {
    (path, lanes) = (puzzle.town.paths[id], puzzle.width_of(id))
    expect target_at(layout, path.middle()) == :holder(:walkway(id))
    expect puzzle.walkway_at(path.middle(), slack) == id
    for lane in 0..lanes {
      aside = path.heading().perpendicular() * (F32(lane) + 0.5 - F32(lanes) / 2) * lane_width
      for step in 0..=20 {
        point = path.start.mix(path.end, F32(step) / 20) + aside
        if puzzle.town.place_at(point) is not none { continue }
        expect target_at(layout, point) is :holder(:walkway(picked))
          and puzzle.town.paths[picked].distance_to(point)
            <= F32(puzzle.width_of(picked)) * lane_width / 2
      }
    }
  }
}

test "the spare pile wins over a name that the focus shows, and that wins over a place" {
  layout = laid_out(Puzzle(:village), (1280, 800), false)
  (names, on_upper) = (name_patches(layout, []), aim_at(layout.lens.to_window(vec2(32, 22))))
  on_name = Aim { ..on_upper, focused: :place(3) }
  expect target_of(on_upper, layout, names) == :place(0)
  expect target_of(on_name, layout, names) == :place(3)
  expect target_of(Aim { ..on_name, is_on_pile: true }, layout, names) == :holder(:spare)
}
