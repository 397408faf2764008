import random
import ./helpers/student { play_at_random }
import ./lessons { Lesson }

fn are_apart(one: Patch, other: Patch) -> Bool {
  (gap, reach) = (one.middle - other.middle, (one.size + other.size) / 2)
  gap.x.abs() >= reach.x - 0.01 or gap.y.abs() >= reach.y - 0.01
}

test "with every place tagged, no tag is on a walkway's label, a place, another tag or a panel" {
  set_time_limit(2m)
  var puzzle = Puzzle(each(Lesson.all)), rng = random.new(0)
  (width, height) = each((1280, 800), (1000, 600), (390, 844), (320, 568), (667, 375), (568, 320))
  lens = Lens(puzzle.town, vec2(F32(width), F32(height)))
  places = List.filled_by(puzzle.flow.network.stadium(), place => Size(place))
  for _ in 0..8 {
    patches = tag_patches(puzzle, lens, places)
    expect patches.keys() == places
    for place, patch in patches {
      expect lens.is_between_panels(patch.middle, patch.size)
      expect puzzle.open_walkways().all(id => are_apart(patch, walkway_label(puzzle, lens, id)))
      expect patches.all((other, its) => other == place or are_apart(patch, its))
      for site in puzzle.town.sites {
        expect are_apart(patch, Patch { middle: lens.to_window(site.at), size: Vec2.zero() })
      }
    }

    play_at_random(edit puzzle, edit rng, 60)
  }
}

test "on a large screen, a tag is nearer its own place than any other" {
  puzzle = Puzzle(each(Lesson.all))
  lens = Lens(puzzle.town, vec2(1280, 800))
  places = List.filled_by(puzzle.flow.network.stadium(), place => Size(place))
  for place, patch in tag_patches(puzzle, lens, places) {
    at = lens.to_town(patch.middle)
    expect puzzle.town.sites.min_by(site => (site.at - at).length()) == puzzle.town.sites[place]
  }
}

test "a window with no room for a tag leaves it on its place" {
  puzzle = Puzzle(:village)
  lens = Lens(puzzle.town, vec2(300, 200))
  expect tag_patches(puzzle, lens, [1])[1].middle == lens.to_window(puzzle.town.sites[1].at)
}

test "on a phone, no name is on a train, on anything that's read, or by the wrong station" {
  set_time_limit(2m)
  var puzzle = Puzzle(each(Lesson.all)), rng = random.new(0)
  (width, height) = each(
    (390, 800),
    (430, 932),
    (375, 667),
    (360, 640),
    (320, 568),
    (844, 390),
    (932, 430),
    (667, 375),
    (568, 320),
  )
  (lens, is_hunting) = (Lens(puzzle.town, vec2(F32(width), F32(height))), each(false, true))
  stations = puzzle.town.sites.filter(site => site.kind == :station)
  for round in 0..6 {
    tagged = List.filled_by(round % 3, k => Size(2 + 2 * k))
    tags = tag_patches(puzzle, lens, tagged, is_hunting: is_hunting).values()
    shown = name_patches(puzzle, lens, tags, is_hunting: is_hunting)
    covered = walkway_labels(puzzle, lens, is_hunting) + tags
    for place, patch in shown {
      expect stations.all(station => are_apart(patch, tracks(puzzle, lens, station)))
      expect covered.all(it => are_apart(patch, it))
      expect shown.all((other, its) => other == place or are_apart(patch, its))
      expect lens.is_between_panels(patch.middle, patch.size)
      if place < stations.size {
        expect stations.min_by(it => patch.distance_to(lens.to_window(it.at))) == stations[place]
      }
    }

    play_at_random(edit puzzle, edit rng, 40)
  }
}

// Otherwise a tap there could be meant for either.
test "on a large screen too, no name is under a walkway's label" {
  var puzzle = Puzzle(each(Lesson.all)), rng = random.new(0)
  lens = Lens(puzzle.town, each(vec2(1000, 600), vec2(1280, 800), vec2(1920, 1080)))
  is_hunting = each(false, true)
  for _ in 0..12 {
    labels = walkway_labels(puzzle, lens, is_hunting)
    for _, name in name_patches(puzzle, lens, [], is_hunting: is_hunting) {
      expect labels.all(label => are_apart(name, label))
    }

    play_at_random(edit puzzle, edit rng, 40)
  }
}

test "in any window, a place's middle and its name are that place, and a label is its walkway" {
  set_time_limit(2m)
  var puzzle = Puzzle(each(Lesson.all)), rng = random.new(0)
  lens = Lens(
    puzzle.town,
    each(vec2(390, 800), vec2(320, 568), vec2(640, 280), vec2(740, 360), vec2(1280, 800)),
  )
  is_hunting = each(false, true)
  for _ in 0..4 {
    names = name_patches(puzzle, lens, [], is_hunting: is_hunting)
    var wanted = List<(Vec2, Target)>()
    for place, site in puzzle.town.sites { wanted.push((lens.to_window(site.at), :place(place))) }
    for place, name in names {
      for corner in [vec2(-1, -1), vec2(-1, 1), vec2(1, -1), vec2(1, 1)] {
        wanted.push((name.middle + corner * name.size * 0.49, :place(place)))
      }
    }

    for id in puzzle.open_walkways() {
      wanted.push((lens.to_window(puzzle.town.paths[id].middle()), :holder(:walkway(id))))
    }

    for (pixel, target) in wanted {
      expect target_under(puzzle, lens, names, pixel, is_hunting: is_hunting) == target
    }

    play_at_random(edit puzzle, edit rng, 40)
  }
}

type Across = Int where 640 <= it <= 2000
type Down = Int where 280 <= it <= 1200

fn expect_words_between_panels(puzzle: Puzzle, width: Int, height: Int) {
  lens = Lens(puzzle.town, vec2(F32(width), F32(height)))
  for is_hunting in [false, true] {
    // These are the labels of all the walkways that could be drawn, too.
    labels = List.filled_by(
      puzzle.town.paths.size,
      id => walkway_label(puzzle, lens, id, is_hunting: is_hunting),
    )
    for patch in labels + name_patches(puzzle, lens, [], is_hunting: is_hunting).values() {
      expect lens.is_between_panels(patch.middle, patch.size)
    }
  }
}

test "from 640 by 280 up, every label and name is between the panels" (
  lesson: Lesson,
  width: Across,
  height: Down,
) {
  expect_words_between_panels(Puzzle(lesson), width, height)
}

test "where a town has least room, labels and names are between the panels, however it's changed" {
  var puzzle = Puzzle(each(Lesson.all)), rng = random.new(0)
  (width, height) = each((640, 280), (2000, 280), (840, 360), (721, 501), (1101, 501), (640, 640))
  for _ in 0..6 {
    expect_words_between_panels(puzzle, width, height)
    play_at_random(edit puzzle, edit rng, 40)
  }
}

test "a phone of 390 by 800 or more names every station, whichever way it's held" {
  var puzzle = Puzzle(each(Lesson.all)), rng = random.new(0)
  (width, height) = each((390, 800), (430, 932), (800, 390), (932, 430))
  (lens, is_hunting) = (Lens(puzzle.town, vec2(F32(width), F32(height))), each(false, true))
  for _ in 0..6 {
    shown = name_patches(puzzle, lens, [], is_hunting: is_hunting)
    for place, site in puzzle.town.sites { expect site.kind != :station or shown.has(place) }
    play_at_random(edit puzzle, edit rng, 40)
  }
}

test "an upright phone names nearly every plaza, and a large screen has each name where it was" {
  puzzle = Puzzle(each(Lesson.all))
  places = puzzle.town.sites[..puzzle.flow.network.stadium()]
  expect name_patches(puzzle, Lens(puzzle.town, vec2(390, 800)), []).size >= places.size - 2

  lens = Lens(puzzle.town, vec2(1280, 800))
  expect name_patches(puzzle, lens, []).values().map(patch => patch.middle)
    == places.map(site => name_position(puzzle, lens, site))
}
