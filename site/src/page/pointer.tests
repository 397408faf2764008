// What a click, a tap or a drag does on the spare pile, and on the words that lie over the town.
import shading { Vec2, vec2 }
import test_tabs { css }
import ../helpers/visitor { Visit, visit }
import ../lessons { Lesson }
import ../puzzle { Puzzle }

with test_tabs

test "width can be dragged from the spare pile, and a right click gives it back" {
  set_time_limit(8m)
  town = visit()
  pile = town.tab.bounding_box(css("#spare-pile"))
  start = town.lens.to_town(vec2(F32(pile.x) + 10, F32(pile.y) + 10))
  town.drag((start.x, start.y), (53.5, 39))
  expect (town.equation(), town.budget()) == ("4+2+4+3+2+3=18", "3 spare + 124 built = 127")

  // A right click lands in the middle of the canvas, where this town has a walkway.
  town.tab.click("Wrong Way")
  town.tab.right_click(css("canvas"))
  expect town.budget() == "3 spare + 114 built = 117"
}

test "the spare pile takes width that's dragged to it, a plaza doesn't, and a click there is idle" {
  set_time_limit(8m)
  town = visit().pause_at(:village)
  box = town.tab.bounding_box(css("#spare-pile"))
  pile = town.lens.to_town(vec2(F32(box.x) + 10, F32(box.y) + 10))
  before = (town.remark(), town.budget())
  town.drag((pile.x, pile.y), (pile.x, pile.y))
  expect (town.remark(), town.budget()) == before and town.tab.is_disabled("Undo")

  spared = (
    "Still 9 a beat. The crowd can do without that width, and now it's spare.",
    "4 spare + 37 built = 41",
  )
  town.drag((48, 23.5), (pile.x, pile.y))
  expect (town.remark(), town.budget()) == spared

  // This is the middle of Church.
  town.drag((48, 23.5), (96, 21))
  expect (town.remark(), town.budget()) == spared
}

fn middle_of(town: Visit, label: Str) -> Vec2 {
  box = town.tab.bounding_box(label)
  vec2(F32(box.x + box.width / 2.0), F32(box.y + box.height / 2.0))
}

fn tap_on(town: Visit, label: Str) { town.tap_at(middle_of(town, label)) }

test "in a hunt, a tap on a name moves its plaza, and one on a label widens its walkway" {
  set_time_limit(8m)
  town = visit(390, 800, by_touch: true)
  town.tab.tap("Find the line")
  tap_on(town, "Market")
  expect town.remark() == "Your line crosses 26: the flow of 17, plus 9 unused, plus 0 coming back."
  expect town.budget() == "4 spare + 123 built = 127" and town.tab.is_disabled("Undo")
  tap_on(town, "Market")
  expect town.total() == 30
  tap_on(town, "North")
  expect town.remark() == "The stations stay behind your line, and the stadium beyond it."
  tap_on(town, "Central to Market")
  expect town.tab.texts("Central to Market") is [label] and label.ends_with("/7")
  expect town.budget() == "3 spare + 124 built = 127"
}

test "a walkway is drawn by a drag from one name to another, or by a tap on each" {
  set_time_limit(8m)
  town = visit(390, 800, by_touch: true).pause_at(:village)
  town.swipe(middle_of(town, "Church"), middle_of(town, "Orchard"))
  expect town.tab.texts("Church to Orchard") == ["0/1"]
  expect (town.equation(), town.budget()) == ("3+2+4=9", "2 spare + 39 built = 41")

  town.tab.tap("Undo")
  expect not town.tab.is_visible("Church to Orchard")
  for name in ["Church", "Orchard"] { tap_on(town, name) }
  expect town.tab.texts("Church to Orchard") == ["0/1"]
}

// Two pixels that are just inside a label's left and right ends.
fn ends_of(town: Visit, label: Str) -> List<Vec2> {
  box = town.tab.bounding_box(label)
  [
    vec2(F32(box.x + 1.0), F32(box.y + box.height * 0.3)),
    vec2(F32(box.x + box.width - 1.0), F32(box.y + box.height * 0.7)),
  ]
}

test "in a hunt, each end of every name that's shown is that place, and moves no width" {
  set_time_limit(8m)
  (lesson, width, height) = each(
    (Lesson.riverside, 390, 800),
    (Lesson.village, 740, 360),
    (Lesson.wrong_way, 390, 800),
    (Lesson.one_bridge, 1280, 800),
    (Lesson.ring, 740, 360),
  )

  town = visit(width, height, by_touch: true).pause_at(lesson)
  town.tab.tap("Find the line")
  shown = town.tab.texts(css(".place:not(.unnamed)"))
  for site in lesson.town().sites.filter(it => shown.has(it.name)) {
    for k, at in ends_of(town, site.name) {
      town.tap_at(at)
      if site.kind == :station {
        expect town.remark() == "The stations stay behind your line, and the stadium beyond it."
      } else {
        is_behind = town.tab.texts(css(".behind")).has(site.name)
        expect (site.name, is_behind) == (site.name, k == 0)
      }
    }
  }

  expect town.tab.is_disabled("Undo")
}

test "each end of every walkway's label is that walkway, in a hunt and outside one" {
  set_time_limit(32m)
  town = visit(390, 800, by_touch: true).pause_at(:riverside)
  puzzle = Puzzle(:riverside)
  for _ in 0..2 {
    for id in puzzle.open_walkways() {
      name = puzzle.town.walkway_name(id)
      for at in ends_of(town, name) {
        town.tap_at(at)
        expect (name, town.tab.texts(name)[0].ends_with("{puzzle.width_of(id) + 1}"))
          == (name, true)
        town.tab.press("ctrl+z")
      }
    }

    town.tab.tap("Find the line")
  }
}

test "a name that has no room counts only while the focus shows it" {
  set_time_limit(8m)
  town = visit(667, 320, by_touch: true).pause_at(:riverside)
  town.tab.tap("Find the line")
  hidden = town.tab.texts(css(".unnamed.junction"))
  expect not hidden.is_empty()
  for name in hidden {
    tap_on(town, name)
    expect (name, town.tab.attribute(name, "aria-description")) == (name, "Beyond your line")
  }

  town.tab.tap("Start over")
  for _ in 0..2 { town.tab.tap("Find the line") }
  for name in hidden {
    town.tab.press_in(name, "shift")
    tap_on(town, name)
    expect (name, town.tab.attribute(name, "aria-description")) == (name, "Behind your line")
  }

  expect town.budget() == "4 spare + 123 built = 127"
}
