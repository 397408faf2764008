// How the page's tests judge what fits and what overlaps, as Chromium really lays it out. A failure
// shows the window, the town and the boxes that are at fault.
import test_tabs { BoundingBox, css }
import ./visitor { Visit }

pub fn boxes(town: Visit, selector: Str) -> List<BoundingBox> {
  town.tab.bounding_boxes(css(selector))
}

// Each box is wholly on the screen, and between these two heights.
pub fn expect_within(town: Visit, these: [BoundingBox], top: F32, bottom: F32) {
  expect_none(town, these.filter(box => {
    is_across = 0.0 <= box.x <= F64(town.lens.window.x) - box.width
    not (is_across and F64(top) <= box.y <= F64(bottom) - box.height)
  }))
}

pub fn expect_on_screen(town: Visit, these: [BoundingBox]) {
  expect_within(town, these, 0, town.lens.window.y)
}

// None of these lies over any of the others.
pub fn expect_clear_of(town: Visit, these: [BoundingBox], others: [BoundingBox]) {
  expect_none(town, these.filter(box => others.any(it => it.overlaps(box))))
}

// Each box overlaps itself, and none of the rest.
pub fn expect_apart(town: Visit, these: [BoundingBox]) {
  expect_none(town, these.filter(box => these.count(it => it.overlaps(box)) != 1))
}

fn expect_none(town: Visit, at_fault: List<BoundingBox>) {
  expect (town.lens.window, town.lesson, at_fault) == (town.lens.window, town.lesson, [])
}
