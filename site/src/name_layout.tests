import random
import ./helpers/layouts { are_apart, laid_out }
import ./helpers/student { play_at_random }
import ./lessons { Lesson }
import ./tag_layout { tag_patches }

test "on a phone, no name is on a train, on anything that's read, or by the wrong station" {
  set_time_limit(2m)
  var puzzle = Puzzle(each(Lesson.all)), rng = random.new(0)
  window = each(
    (390, 800),
    (430, 932),
    (375, 667),
    (360, 640),
    (320, 568),
    (844, 390),
    (932, 430),
    (667, 375),
    (568, 320),
  )
  is_hunting = each(false, true)
  stations = puzzle.town.sites.filter(site => site.kind == :station)
  for round in 0..6 {
    layout = laid_out(puzzle, window, is_hunting)
    lens = layout.lens
    tags = tag_patches(layout, List.filled_by(round % 3, k => Size(2 + 2 * k))).values()
    shown = name_patches(layout, tags)
    covered = layout.walkway_labels() + tags
    for place, patch in shown {
      expect stations.all(station => are_apart(patch, tracks(layout, station)))
      expect covered.all(it => are_apart(patch, it))
      expect shown.all((other, its) => other == place or are_apart(patch, its))
      expect lens.is_between_panels(patch.middle, patch.size)
      if place < stations.size {
        expect stations.min_by(it => patch.distance_to(lens.to_window(it.at))) == stations[place]
      }
    }

    play_at_random(edit puzzle, edit rng, 40)
  }
}

// Otherwise a tap there could be meant for either.
test "on a large screen too, no name is under a walkway's label" {
  var puzzle = Puzzle(each(Lesson.all)), rng = random.new(0)
  (window, is_hunting) = (each((1000, 600), (1280, 800), (1920, 1080)), each(false, true))
  for _ in 0..12 {
    layout = laid_out(puzzle, window, is_hunting)
    labels = layout.walkway_labels()
    for _, name in name_patches(layout, []) { expect labels.all(label => are_apart(name, label)) }

    play_at_random(edit puzzle, edit rng, 40)
  }
}

type Across = Int where 640 <= it <= 2000
type Down = Int where 280 <= it <= 1200

fn expect_words_between_panels(puzzle: Puzzle, width: Int, height: Int) {
  for is_hunting in [false, true] {
    layout = laid_out(puzzle, (width, height), is_hunting)

    // These are the labels of all the walkways that could be drawn, too.
    labels = List.filled_by(puzzle.town.paths.size, id => layout.walkway_label(id))
    for patch in labels + name_patches(layout, []).values() {
      expect layout.lens.is_between_panels(patch.middle, patch.size)
    }
  }
}

test "from 640 by 280 up, every label and name is between the panels" (
  lesson: Lesson,
  width: Across,
  height: Down,
) {
  expect_words_between_panels(Puzzle(lesson), width, height)
}

test "where a town has least room, labels and names are between the panels, however it's changed" {
  var puzzle = Puzzle(each(Lesson.all)), rng = random.new(0)
  (width, height) = each((640, 280), (2000, 280), (840, 360), (721, 501), (1101, 501), (640, 640))
  for _ in 0..6 {
    expect_words_between_panels(puzzle, width, height)
    play_at_random(edit puzzle, edit rng, 40)
  }
}

test "a phone of 390 by 800 or more names every station, whichever way it's held" {
  var puzzle = Puzzle(each(Lesson.all)), rng = random.new(0)
  (window, is_hunting) = (each((390, 800), (430, 932), (800, 390), (932, 430)), each(false, true))
  for _ in 0..6 {
    shown = name_patches(laid_out(puzzle, window, is_hunting), [])
    for place, site in puzzle.town.sites { expect site.kind != :station or shown.has(place) }
    play_at_random(edit puzzle, edit rng, 40)
  }
}

test "an upright phone names nearly every plaza, and a large screen has each name where it was" {
  puzzle = Puzzle(each(Lesson.all))
  places = puzzle.town.sites[..puzzle.flow.network.stadium()]
  expect name_patches(laid_out(puzzle, (390, 800), false), []).size >= places.size - 2

  layout = laid_out(puzzle, (1280, 800), false)
  expect name_patches(layout, []).values().map(patch => patch.middle)
    == places.map(site => name_position(layout, site))
}
