// How the scoreboard and the toolbar fit the window, and leave the town clear.
import test_tabs { css, wait }
import ../helpers/boxes { boxes, expect_apart, expect_clear_of, expect_on_screen, expect_within }
import ../helpers/visitor { Visit, visit }
import ../lens { panels_in }
import ../lessons { Lesson }
import ../link
import ../puzzle { Puzzle }

with test_tabs

// What's in the scoreboard is above the middle of every place, and what's in the toolbar is below.
fn expect_town_between_panels(town: Visit) {
  heights = town.lesson.town().sites.map(site => town.lens.to_window(site.at).y)
  (some(highest), some(lowest)) = (heights.min(), heights.max()) else panic("the town is empty")
  expect_within(town, boxes(town, "header > *"), 0, highest - 1)
  expect_within(town, boxes(town, "footer > *"), lowest + 1, town.lens.window.y)
}

test "the panels fit a small window" {
  set_time_limit(2m)
  (width, height) = each((360, 740), (844, 390), (1000, 700))
  town = visit(width, height, has_gpu: false)
  targets = ["The Ring", "Show me", "How to play", css(".goal"), css(".attendance .caption")]
  expect_on_screen(town, targets.map(target => town.tab.bounding_box(target)))
  expect not town.tab.overflows_horizontally(css("[role=tablist]"))
}

test "in windows of many shapes, every place is between the panels as they're really laid out" {
  set_time_limit(4m)
  town = visit(has_gpu: false).go_to(each(Lesson.riverside, Lesson.ring))
  for width in [360, 480, 568, 667, 720, 721, 844, 1101, 1440] {
    for height in [360, 480, 600, 900] {
      // No phone is this small both ways.
      if width < 568 and height < 600 { continue }
      expect_town_between_panels(town.resize(width, height))
    }
  }
}

test "the longest report on the crowd doesn't push the scoreboard over the town" {
  set_time_limit(8m)
  town = visit().go_to(:ring)
  wait(400ms)
  town.tab.click("Pause")
  for _ in 0..3 { town.tab.press_in("Orchard to Stadium", "-") }
  wait(400ms)
  expect ["cut off", "backlog"].all(words => town.tab.has_text(css(".attendance"), words))
  for (width, height) in [(360, 700), (667, 375), (730, 500), (1101, 600)] {
    expect_town_between_panels(town.resize(width, height))
  }
}

test "with a long sum and a large pile, a small window still has room for every button" {
  set_time_limit(8m)
  town = visit().pause_at(:riverside)
  for walkway in ["Quay to Statue", "Mill to Chapel"] { town.close(walkway) }
  town.tab.click("Find the line")
  for place in ["Market", "Fountain", "Tannery", "Chapel", "Statue", "Boathouse", "Terrace"] {
    town.tab.press_in(place, "enter")
  }

  expect town.tab.count(css(".equation b")) == 12
  for (width, height) in [(360, 740), (568, 320), (667, 375), (730, 500), (901, 600), (1101, 600)] {
    small = town.resize(width, height)
    wait(600ms)
    parts = boxes(small, "footer button, .budget p, .planks i, .remark")
    expect_on_screen(small, parts)
    expect_apart(small, parts)
    expect_town_between_panels(small)
  }
}

// The lens leaves room for the panels without measuring them, so that the town keeps still as their
// words change. The next tests fill them as full as they get, and see that the room is enough.
// These windows are on both sides of each change of layout.
fn expect_panels_in_their_room(town: Visit) {
  for width in [640, 720, 721, 839, 840, 901, 1000, 1001, 1101, 1201, 1399, 1400] {
    for height in [280, 359, 360, 500, 501, 900] {
      sized = town.resize(width, height)
      (room, bottom) = (panels_in(sized.lens.window), F32(height))
      expect_within(sized, boxes(sized, "header, header p, .equation > *"), 0, room.top)
      expect_within(sized, boxes(sized, "footer, footer p"), bottom - room.bottom, bottom)
    }
  }
}

test "from 640 by 280 up, the panels keep to their room with the most ties, and the goal met" {
  set_time_limit(4m)
  town = visit(address: "/#ring", has_gpu: false)
  for _ in 0..2 {
    town.tab.click("Show me")
    wait(5m)
  }

  expect town.tab.texts(css(".ties, .goal")) == ["1,024 lines tie", "Goal 27 met"]
  expect_panels_in_their_room(town)
}

test "the panels keep to their room with the longest remark, and the longest report on the crowd" {
  set_time_limit(20m)
  town = visit(
    by_touch: each(false, true),
    address: "/#village/Upper-Market=7/Market-Church=5/Lower-Pond=5/Pond-Orchard=8/Orchard-Stadium=8",
  )
  town.tab.click("Pause")
  town.tab.click("Find the line")
  town.tab.press_in("Pond", "enter")
  town.tab.press_in("Lower to Pond", "+")
  expect town.remark().starts_with("That's the goal: 13 a beat, on the same budget! Your line")
  expect_panels_in_their_room(town)

  town.tab.click("Find the line")
  town.close("Lower to Pond")
  wait(400ms)
  expect ["cut off", "backlog"].all(words => town.tab.has_text(css(".attendance"), words))
  expect_panels_in_their_room(town)
}

fn has_place(set: Int, place: Size) -> Bool { ((set >> place) & 1) == 1 }

// Every walkway is drawn that can be, and the student's line is the one that marks the most.
test "the panels keep to their room with a very long sum" {
  set_time_limit(20m)
  var puzzle = Puzzle(:riverside)
  for id in puzzle.open_walkways() { puzzle.move(:walkway(id), :spare) }
  for id in 0..puzzle.town.paths.size {
    puzzle.move(:spare, :walkway(id)) catch _ { continue }
  }

  open = puzzle.flow.network.walkways.filter(it => it.width > 0)
  stations = 0b111
  behind = List
      .filled_by(1 << 14, plazas => (plazas << 3) | stations)
      .max_by(set => open.count(it => has_place(set, it.from) and not has_place(set, it.to)))
    else panic("there's no line")

  town = visit(by_touch: true, address: "/#{link.ending_for(puzzle)}")
  for button in ["Pause", "Find the line"] { town.tab.click(button) }
  for place, site in puzzle.town.sites {
    if site.kind == :junction and has_place(behind, place) { town.tab.press_in(site.name, "enter") }
  }

  expect town.tab.count(css(".equation b")) == 16
  expect_panels_in_their_room(town)
}

// Every button and tab is wholly on the screen, can be hit by a finger, and lies over nothing.
fn expect_buttons_to_fit(town: Visit) {
  buttons = boxes(town, "[role=tab], footer button")
  parts = buttons + boxes(town, ".remark, .budget p, .planks")
  expect buttons.size == 15
  expect_on_screen(town, parts)
  expect_apart(town, parts)

  window = town.lens.window
  expect (window, buttons.all(it => it.width >= 24.0 and it.height >= 24.0)) == (window, true)
  for target in [
    css("[role=tablist]"), css(".show-me"), css(".find"), css(".planks"), css(".budget"),
  ] {
    expect (window, town.tab.overflows_horizontally(target)) == (window, false)
  }
}

// The second address has a large pile of spare width, and the third has none.
test "on a phone, every button and tab is on the screen and clear of the rest, also in a hunt" {
  set_time_limit(4m)
  address = each("/", "/#riverside/Quay-Statue=0/Mill-Chapel=0", "/#ring")
  town = visit(by_touch: true, address: address, has_gpu: false)
  for _ in 0..2 {
    for (width, height) in [(320, 640), (360, 740), (390, 800), (412, 860)] {
      expect_buttons_to_fit(town.resize(width, height))
    }

    town.tab.click("Find the line")
  }
}

test "every button and tab fits each wider touch screen, on both sides of each change of layout" {
  set_time_limit(4m)
  address = each("/", "/#riverside/Quay-Statue=0/Mill-Chapel=0")
  town = visit(by_touch: true, address: address, has_gpu: false)
  for width in [
    359, 480, 481, 559, 560, 568, 667, 720, 721, 844, 900, 901, 1100, 1101, 1200, 1201,
  ] {
    for height in [375, 900] {
      sized = town.resize(width, height)
      expect_buttons_to_fit(sized)
      if width >= 560 or height > 600 { expect_town_between_panels(sized) }
    }
  }
}

// The panels' own boxes take in their shade.
test "on a phone that's held sideways, every label and name is clear of the panels and their shade" {
  set_time_limit(8m)
  (width, height) = each((640, 280), (667, 375), (740, 280), (740, 360), (844, 390))
  phone = visit(width, height, by_touch: true)
  phone.tab.tap("Pause")
  for _ in 0..2 {
    for lesson in Lesson.all {
      town = phone.go_to(lesson, by_touch: true)
      words = boxes(town, ".walkway, .place:not(.unnamed)")
      expect_clear_of(town, words, boxes(town, "header, footer, header p, footer p"))

      sum = boxes(town, ".equation > *")
      expect_on_screen(town, sum)
      expect_apart(town, sum)
      expect_clear_of(town, sum, boxes(town, "[role=tab], .attendance p, .sum .caption"))
      expect_buttons_to_fit(town)
    }

    phone.tab.tap("Find the line")
  }
}
