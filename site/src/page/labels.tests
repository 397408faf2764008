import shading { vec2 }
import test_tabs { BoundingBox, css, wait }
import ../draw/railways
import ../helpers/boxes { boxes, expect_apart, expect_clear_of, expect_on_screen }
import ../helpers/layouts { close_up, target_at }
import ../helpers/names { close }
import ../helpers/visitor { visit }
import ../lessons { Lesson }
import ../puzzle { Puzzle }

with test_tabs

test "tags follow each move in a pause, and each beat, and stay with their town" {
  set_time_limit(8m)
  town = visit().pause_at(:village)
  expect town.tags().is_empty()
  town.close("Lower to Pond")
  wait(200ms)
  expect town.tags().size == 1 and town.tag_at("Lower") == "852 cut off"
  town.tab.click("Undo")
  wait(200ms)
  expect town.tags().is_empty()

  town.close("Church to Stadium")
  town.tab.click("Fast")
  wait(2s)
  expect town.tags().size == 1 and town.tag_at("Church") == "498 cut off"

  // No frame has come since the click.
  town.tab.click("Riverside")
  expect town.tags().is_empty()
}

test "a jam is tagged as a backlog once the line has leapt behind it, until it drains" {
  set_time_limit(8m)
  town = visit().pause_at(:village)
  for _ in 0..3 { town.tab.press_in("Church to Stadium", "-") }
  town.tab.click("Fast")
  wait(6400ms)
  expect (town.equation(), town.tags()) == ("2+2+4=8", [])
  town.tab.press_in("Church to Stadium", "+")
  wait(6400ms)
  expect town.equation() == "3+2+4=9"
  expect town.tags().size == 1 and town.tag_at("Church") == "260 backlog"
  town.tab.press_in("Church to Stadium", "+")
  wait(6400ms)
  expect town.tags().is_empty()

  town.tab.click("How to play")
  for words in ["260 backlog", "852 cut off", "for as long as the ways on from it are full"] {
    expect town.tab.has_text(css("dialog"), words)
  }
}

test "a backlog beside an empty walkway drains, while the sum and the labels stay the same" {
  set_time_limit(8m)
  town = visit().pause_at(:village)
  for _ in 0..3 { town.tab.press_in("Upper to Market", "-") }
  for walkway in ["Market to Church", "Market to Church", "Lower to Pond", "Lower to Pond"] {
    town.tab.press_in(walkway, "+")
  }

  wait(200ms)
  labels = town.tab.texts(css(".walkway"))
  expect labels == ["5", "6", "0/2", "5/5", "6/7", "5/5", "6/9"]
  expect town.tag_at("Market") is some(tag) and tag.ends_with("backlog")
  town.tab.click("Fast")
  expect town.once_settled() == ("5+6=11", "12 got in")
  wait(3200ms)
  expect town.tags().is_empty()
  expect town.once_settled() == ("5+6=11", "11 got in")
  expect town.tab.texts(css(".walkway")) == labels
}

test "as they're really laid out, tags fit their words and cover no label, panel or other tag" {
  set_time_limit(8m)
  town = visit().pause_at(:riverside)
  tab = town.tab
  for gate in ["Bandstand", "Terrace", "Arcade", "Orchard"] { town.close("{gate} to Stadium") }
  tab.click("Fast")
  wait(2s)
  tab.click("Pause")
  expect town.tags().size == 17 and town.tag_at("Mill") == "1,119 cut off"

  // With one gate open, there are marked walkways too.
  for is_gate_open in [false, true] {
    if is_gate_open { town.draw("Terrace", "Stadium") }
    for (width, height) in [(1280, 800), (390, 844), (360, 640), (844, 390), (667, 375)] {
      sized = town.resize(width, height)
      wait(400ms)
      tags = boxes(sized, ".tag")
      expect_on_screen(sized, tags)
      expect_apart(sized, tags)
      expect_clear_of(sized, tags, boxes(sized, ".walkway, header > *, footer > *"))
      expect not tab.overflows_horizontally(css(".tag[aria-label='At Arcade']"))
    }
  }
}

test "a click or a drag on a tag does what it would do without it" {
  set_time_limit(8m)
  town = visit(667, 375).pause_at(:riverside)
  for gate in ["Bandstand", "Terrace", "Arcade", "Orchard"] { town.close("{gate} to Stadium") }
  wait(200ms)
  corners = town.tab.bounding_boxes(css(".tag"))
    .map(it => town.lens.to_town(vec2(F32(it.x) + 3, F32(it.y) + 3)))
  var puzzle = Puzzle(:riverside)
  for gate in ["Bandstand", "Terrace", "Arcade", "Orchard"] { close(edit puzzle, gate, "Stadium") }
  at = corners.first_where(it => target_at(close_up(puzzle), it) is :holder(_))
    else panic("no tag is over a walkway")
  town.drag((at.x, at.y), (at.x, at.y))
  expect town.budget() == "24 spare + 103 built = 127"
  town.drag((at.x, at.y), (86, 58))
  expect town.budget() == "25 spare + 102 built = 127"
}

test "as they're really laid out on a phone, names cover no train, label, panel or other name" {
  set_time_limit(8m)
  first = visit(390, 800)
  first.tab.click("Pause")
  for lesson in Lesson.all {
    town = first.go_to(lesson)
    (tab, plan) = (town.tab, lesson.town())
    trains = plan.sites.filter(site => site.kind == :station).map(site => {
      corner = town.lens.to_window(railways.beside(site.at, plan.stadium()) - railways.half_cutting)
      size = railways.half_cutting * 2 * town.lens.scale
      BoundingBox { x: F64(corner.x), y: F64(corner.y), width: F64(size.y), height: F64(size.x) }
    })

    // The second time is in a hunt.
    for _ in 0..2 {
      wait(200ms)
      names = boxes(town, ".place:not(.unnamed)")
      expect_apart(town, names)
      expect_clear_of(town, names, boxes(town, ".walkway, header > *, footer > *") + trains)
      if lesson == :village { expect tab.texts(css(".unnamed")) == ["Stadium"] }
      tab.click("Find the line")
    }
  }
}
