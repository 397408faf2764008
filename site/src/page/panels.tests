// How the scoreboard and the toolbar fit the window, and leave the town clear.
//
// The lens leaves room for the panels without measuring them, so that the town keeps still as their
// words change. These tests fill them as full as they get, and see that the room is enough.
import shading { Vec2, vec2 }
import test_tabs { BrowserTab, css, open_tab, wait }
import ../helpers/visitor { visit }
import ../lens { Lens }
import ../lessons { Lesson }
import ../link
import ../puzzle { Puzzle }

with test_tabs

fn expect_town_between_panels(tab: BrowserTab, lesson: Lesson, width: Int, height: Int) {
  tab.resize(width, height)
  lens = Lens(lesson.town(), vec2(F32(width), F32(height)))
  above = tab.bounding_boxes(css("header > *"))
  below = tab.bounding_boxes(css("footer > *"))
  for site in lesson.town().sites {
    y = F64(lens.to_window(site.at).y)
    is_clear = above.all(box => box.y + box.height < y) and below.all(box => y < box.y)
    expect (width, height, is_clear) == (width, height, true)
  }
}

// These are on both sides of each change of layout.
fn expect_panels_in_their_room(tab: BrowserTab) {
  for width in [640, 720, 721, 839, 840, 901, 1000, 1001, 1101, 1201, 1399, 1400] {
    for height in [280, 359, 360, 500, 501, 900] {
      tab.resize(width, height)
      lens = Lens(Lesson.riverside.town(), vec2(F32(width), F32(height)))
      for box in tab.bounding_boxes(css("header, footer, header p, footer p, .equation > *")) {
        is_clear = [box.y + 0.1, box.y + box.height - 0.1].all(
          y => not lens.is_between_panels(vec2(F32(box.x), F32(y)), Vec2.zero())
        )
        is_on_screen = 0.0 <= box.x <= F64(width) - box.width
        expect (width, height, is_clear, is_on_screen) == (width, height, true, true)
      }
    }
  }
}

// Every button and tab is wholly on the screen, can be hit by a finger, and lies over nothing.
fn expect_buttons_to_fit(tab: BrowserTab, width: Int, height: Int) {
  tab.resize(width, height)
  buttons = tab.bounding_boxes(css("[role=tab], footer button"))
  boxes = buttons + tab.bounding_boxes(css(".remark, .budget p, .planks"))
  expect buttons.size == 15
  for box in boxes {
    is_on_screen =
      0.0 <= box.x <= F64(width) - box.width and 0.0 <= box.y <= F64(height) - box.height
    expect (width, is_on_screen, boxes.count(it => it.overlaps(box))) == (width, true, 1)
  }

  expect (width, buttons.all(it => it.width >= 24.0 and it.height >= 24.0)) == (width, true)
  for target in [
    css("[role=tablist]"), css(".show-me"), css(".find"), css(".planks"), css(".budget"),
  ] {
    expect (width, tab.overflows_horizontally(target)) == (width, false)
  }
}

test "the panels fit a small window" {
  set_time_limit(2m)
  (width, height) = each((360, 740), (844, 390), (1000, 700))
  tab = open_tab("/")
  tab.resize(width, height)
  for target in ["The Ring", "Show me", "How to play", css(".goal"), css(".attendance .caption")] {
    box = tab.bounding_box(target)
    expect box.x >= 0.0 and box.x + box.width <= F64(width) and box.y + box.height <= F64(height)
  }

  expect not tab.overflows_horizontally(css("[role=tablist]"))
}

test "in windows of many shapes, every place is between the panels as they're really laid out" {
  set_time_limit(4m)
  lesson = each(Lesson.riverside, Lesson.ring)
  tab = open_tab("/")
  tab.click(lesson.title)
  for width in [360, 480, 568, 667, 720, 721, 844, 1101, 1440] {
    for height in [360, 480, 600, 900] {
      // No phone is this small both ways.
      if width < 568 and height < 600 { continue }
      expect_town_between_panels(tab, lesson, width, height)
    }
  }
}

test "the longest report on the crowd doesn't push the scoreboard over the town" {
  set_time_limit(8m)
  tab = visit().go_to(:ring).tab
  wait(400ms)
  tab.click("Pause")
  for _ in 0..3 { tab.press_in("Orchard to Stadium", "-") }
  wait(400ms)
  expect ["cut off", "backlog"].all(words => tab.has_text(css(".attendance"), words))
  for (width, height) in [(360, 700), (667, 375), (730, 500), (1101, 600)] {
    expect_town_between_panels(tab, :ring, width, height)
  }
}

test "with a long sum and a large pile, a small window still has room for every button" {
  set_time_limit(8m)
  town = visit().pause_at(:riverside)
  tab = town.tab
  for walkway in ["Quay to Statue", "Mill to Chapel"] { town.close(walkway) }
  tab.click("Find the line")
  for place in ["Market", "Fountain", "Tannery", "Chapel", "Statue", "Boathouse", "Terrace"] {
    tab.press_in(place, "enter")
  }

  expect tab.count(css(".equation b")) == 12
  for (width, height) in [(360, 740), (568, 320), (667, 375), (730, 500), (901, 600), (1101, 600)] {
    tab.resize(width, height)
    wait(600ms)
    boxes = tab.bounding_boxes(css("footer button, .budget p, .planks i, .remark"))
    for box in boxes {
      expect (width, boxes.count(it => it.overlaps(box))) == (width, 1)
      expect 0.0 <= box.x <= F64(width) - box.width
    }

    expect_town_between_panels(tab, :riverside, width, height)
  }
}

test "from 640 by 280 up, the panels keep to their room with the most ties, and the goal met" {
  set_time_limit(4m)
  tab = open_tab("/#ring")
  for _ in 0..2 {
    tab.click("Show me")
    wait(5m)
  }

  expect tab.texts(css(".ties, .goal")) == ["1,024 lines tie", "Goal 27 met"]
  expect_panels_in_their_room(tab)
}

test "so they do with the longest remark, and the longest report on the crowd" {
  set_time_limit(20m)
  town = visit(
    by_touch: each(false, true),
    address: "/#village/Upper-Market=7/Market-Church=5/Lower-Pond=5/Pond-Orchard=8/Orchard-Stadium=8",
  )
  town.tab.click("Pause")
  town.tab.click("Find the line")
  town.tab.press_in("Pond", "enter")
  town.tab.press_in("Lower to Pond", "+")
  expect town.remark().starts_with("That's the goal: 13 a beat, on the same budget! Your line")
  expect_panels_in_their_room(town.tab)

  town.tab.click("Find the line")
  town.close("Lower to Pond")
  wait(400ms)
  expect ["cut off", "backlog"].all(words => town.tab.has_text(css(".attendance"), words))
  expect_panels_in_their_room(town.tab)
}

fn has_place(set: Int, place: Size) -> Bool { ((set >> place) & 1) == 1 }

// Every walkway is drawn that can be, and the student's line is the one that marks the most.
test "so they do with a very long sum" {
  set_time_limit(20m)
  var puzzle = Puzzle(:riverside)
  for id in puzzle.open_walkways() { puzzle.move(:walkway(id), :spare) }
  for id in 0..puzzle.town.paths.size {
    puzzle.move(:spare, :walkway(id)) catch _ { continue }
  }

  open = puzzle.flow.network.walkways.filter(it => it.width > 0)
  stations = 0b111
  behind = List
      .filled_by(1 << 14, plazas => (plazas << 3) | stations)
      .max_by(set => open.count(it => has_place(set, it.from) and not has_place(set, it.to)))
    else panic("there's no line")

  tab = visit(by_touch: true, address: "/#{link.ending_for(puzzle)}").tab
  for button in ["Pause", "Find the line"] { tab.click(button) }
  for place, site in puzzle.town.sites {
    if site.kind == :junction and has_place(behind, place) { tab.press_in(site.name, "enter") }
  }

  expect tab.count(css(".equation b")) == 16
  expect_panels_in_their_room(tab)
}

// The second address has a large pile of spare width, and the third has none.
test "on a phone, every button and tab is on the screen and clear of the rest, also in a hunt" {
  set_time_limit(4m)
  address = each("/", "/#riverside/Quay-Statue=0/Mill-Chapel=0", "/#ring")
  tab = visit(by_touch: true, address: address, has_gpu: false).tab
  for _ in 0..2 {
    for (width, height) in [(320, 640), (360, 740), (390, 800), (412, 860)] {
      expect_buttons_to_fit(tab, width, height)
    }

    tab.click("Find the line")
  }
}

test "so they are on each wider touch screen, on both sides of each change of layout" {
  set_time_limit(4m)
  address = each("/", "/#riverside/Quay-Statue=0/Mill-Chapel=0")
  tab = visit(by_touch: true, address: address, has_gpu: false).tab
  for width in [
    359, 480, 481, 559, 560, 568, 667, 720, 721, 844, 900, 901, 1100, 1101, 1200, 1201,
  ] {
    for height in [375, 900] {
      expect_buttons_to_fit(tab, width, height)
      if width >= 560 or height > 600 { expect_town_between_panels(tab, :riverside, width, height) }
    }
  }
}

// The panels' own boxes take in their shade.
test "on a phone that's held sideways, every label and name is clear of the panels and their shade" {
  set_time_limit(8m)
  (width, height) = each((640, 280), (667, 375), (740, 280), (740, 360), (844, 390))
  tab = visit(width, height, by_touch: true).tab
  tab.tap("Pause")
  for _ in 0..2 {
    for lesson in Lesson.all {
      tab.tap(lesson.title)
      panels = tab.bounding_boxes(css("header, footer, header p, footer p"))
      words = tab.bounding_boxes(css(".walkway, .place:not(.unnamed)"))
      expect (lesson, words.count(word => panels.any(it => it.overlaps(word)))) == (lesson, 0)

      sum = tab.bounding_boxes(css(".equation > *"))
      others = tab.bounding_boxes(css("[role=tab], .attendance p, .sum .caption"))
      for part in sum {
        expect 0.0 <= part.x <= F64(width) - part.width and part.y >= 0.0
        expect (sum + others).count(it => it.overlaps(part)) == 1
      }

      expect_buttons_to_fit(tab, width, height)
    }

    tab.tap("Find the line")
  }
}
