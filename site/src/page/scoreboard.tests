// The lens leaves room for the panels without measuring them, so that the town keeps still as their
// words change. These tests fill them as full as they get, and see that the room is enough.
import shading { Vec2, vec2 }
import test_tabs { BrowserTab, css, open_tab, wait }
import ../helpers/visitor { visit }
import ../lens { Lens }
import ../lessons { Lesson }
import ../link
import ../puzzle { Puzzle }

with test_tabs

// These are on both sides of each change of layout.
fn expect_panels_in_their_room(tab: BrowserTab) {
  for width in [640, 720, 721, 839, 840, 901, 1000, 1001, 1101, 1201, 1399, 1400] {
    for height in [280, 359, 360, 500, 501, 900] {
      tab.resize(width, height)
      lens = Lens(Lesson.riverside.town(), vec2(F32(width), F32(height)))
      for box in tab.bounding_boxes(css("header, footer, header p, footer p, .equation > *")) {
        is_clear = [box.y + 0.1, box.y + box.height - 0.1].all(
          y => not lens.is_between_panels(vec2(F32(box.x), F32(y)), Vec2.zero())
        )
        is_on_screen = 0.0 <= box.x <= F64(width) - box.width
        expect (width, height, is_clear, is_on_screen) == (width, height, true, true)
      }
    }
  }
}

test "from 640 by 280 up, the panels keep to their room with the most ties, and the goal met" {
  set_time_limit(4m)
  tab = open_tab("/#ring")
  for _ in 0..2 {
    tab.click("Show me")
    wait(5m)
  }

  expect tab.texts(css(".ties, .goal")) == ["1,024 lines tie", "Goal 27 met"]
  expect_panels_in_their_room(tab)
}

test "so they do with the longest remark, and the longest report on the crowd" {
  set_time_limit(20m)
  town = visit(
    by_touch: each(false, true),
    address: "/#village/Upper-Market=7/Market-Church=5/Lower-Pond=5/Pond-Orchard=8/Orchard-Stadium=8",
  )
  town.tab.click("Pause")
  town.tab.click("Find the line")
  town.tab.press_in("Pond", "enter")
  town.tab.press_in("Lower to Pond", "+")
  expect town.remark().starts_with("That's the goal: 13 a beat, on the same budget! Your line")
  expect_panels_in_their_room(town.tab)

  town.tab.click("Find the line")
  town.close("Lower to Pond")
  wait(400ms)
  expect ["cut off", "backlog"].all(words => town.tab.has_text(css(".attendance"), words))
  expect_panels_in_their_room(town.tab)
}

fn has_place(set: Int, place: Size) -> Bool { ((set >> place) & 1) == 1 }

// Every walkway is drawn that can be, and the student's line is the one that marks the most.
test "so they do with a very long sum" {
  set_time_limit(20m)
  var puzzle = Puzzle(:riverside)
  for id in puzzle.open_walkways() { puzzle.move(:walkway(id), :spare) }
  for id in 0..puzzle.town.paths.size {
    puzzle.move(:spare, :walkway(id)) catch _ { continue }
  }

  open = puzzle.flow.network.walkways.filter(it => it.width > 0)
  stations = 0b111
  behind = List
      .filled_by(1 << 14, plazas => (plazas << 3) | stations)
      .max_by(set => open.count(it => has_place(set, it.from) and not has_place(set, it.to)))
    else panic("there's no line")

  tab = visit(by_touch: true, address: "/#{link.ending_for(puzzle)}").tab
  for button in ["Pause", "Find the line"] { tab.click(button) }
  for place, site in puzzle.town.sites {
    if site.kind == :junction and has_place(behind, place) { tab.press_in(site.name, "enter") }
  }

  expect tab.count(css(".equation b")) == 16
  expect_panels_in_their_room(tab)
}
