import test_tabs { BrowserTab, css, open_blank_tab }
import ../helpers/visitor { expect_town_between_panels }

with test_tabs

fn open_by_touch(address: Str) -> BrowserTab {
  tab = open_blank_tab()
  tab.add_touch_screen()
  tab.visit(address)
  tab
}

// Every button and tab is wholly on the screen, can be hit by a finger, and lies over nothing.
pub fn expect_buttons_to_fit(tab: BrowserTab, width: Int, height: Int) {
  tab.resize(width, height)
  buttons = tab.bounding_boxes(css("[role=tab], footer button"))
  boxes = buttons + tab.bounding_boxes(css(".remark, .budget p, .planks"))
  expect buttons.size == 15
  for box in boxes {
    is_on_screen =
      0.0 <= box.x <= F64(width) - box.width and 0.0 <= box.y <= F64(height) - box.height
    expect (width, is_on_screen, boxes.count(it => it.overlaps(box))) == (width, true, 1)
  }

  expect (width, buttons.all(it => it.width >= 24.0 and it.height >= 24.0)) == (width, true)
  for target in [
    css("[role=tablist]"), css(".show-me"), css(".find"), css(".planks"), css(".budget"),
  ] {
    expect (width, tab.overflows_horizontally(target)) == (width, false)
  }
}

// The second address has a large pile of spare width, and the third has none.
test "on a phone, every button and tab is on the screen and clear of the rest, also in a hunt" {
  set_time_limit(4m)
  tab = open_by_touch(each("/", "/#riverside/Quay-Statue=0/Mill-Chapel=0", "/#ring"))
  for _ in 0..2 {
    for (width, height) in [(320, 640), (360, 740), (390, 800), (412, 860)] {
      expect_buttons_to_fit(tab, width, height)
    }

    tab.click("Find the line")
  }
}

test "so they are on each wider touch screen, on both sides of each change of layout" {
  set_time_limit(4m)
  tab = open_by_touch(each("/", "/#riverside/Quay-Statue=0/Mill-Chapel=0"))
  for width in [
    359, 480, 481, 559, 560, 568, 667, 720, 721, 844, 900, 901, 1100, 1101, 1200, 1201,
  ] {
    for height in [375, 900] {
      expect_buttons_to_fit(tab, width, height)
      if width >= 560 or height > 600 { expect_town_between_panels(tab, :riverside, width, height) }
    }
  }
}
