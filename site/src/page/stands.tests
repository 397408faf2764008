// How the stands look as they fill.
import math { tau }
import shading { direction }
import test_tabs { TestColor, becomes_true, wait }
import ../helpers/colors { is_red }
import ../helpers/visitor { Visit, fans_inside, visit }
import ../lessons { Lesson }
import ../town { stadium_radii }

with test_tabs

// Four colors from each of Village's blocks of seats, along one row.
fn blocks_along(town: Visit, row: F32) -> List<List<TestColor>> {
  stadium = Lesson.village.town().stadium()
  List.filled_by(24, block => List.filled_by(4, k => {
    at = stadium + direction((F32(block) + 0.2 + F32(k) * 0.2) * tau / 24) * stadium_radii * row
    town.color(at.x, at.y)
  }))
}

// The fans in the last few blocks have paler shirts, so these go by hue.
fn is_fan(color: TestColor) -> Bool { color.r > 100 and color.r > color.b }

fn is_from_upper(color: TestColor) -> Bool { is_fan(color) and color.g > color.b + 15 }

fn is_from_lower(color: TestColor) -> Bool { is_fan(color) and not is_from_upper(color) }

// The match waits in a pause, while the fireworks over the stands burn out.
fn look_at_full_house(town: Visit) {
  expect becomes_true(2m, () => town.remark().starts_with("Full house!"))
  wait(2s)
  town.tab.click("Pause")
  wait(14s)
  town.look()
}

test "with one station cut off, the stands are half full at 40,000 and have no bare block at the end" {
  set_time_limit(20m)
  town = visit(address: "/#village/Lower-Pond=0").go_to(:village)
  town.tab.click("Fast")
  expect becomes_true(2m, () => fans_inside(town.tab) > 40_000)
  town.look()
  expect blocks_along(town, 0.62).all(block => block.count(is_from_upper) >= 3)
  expect blocks_along(town, 0.82).sum(block => block.count(is_fan)) < 24

  look_at_full_house(town)
  for row in [F32(0.62), 0.82] {
    expect blocks_along(town, row)
      .all(block => block.count(is_from_upper) >= 3 and not block.any(is_red))
  }
}

test "an untouched Village ends with no bare block, and with stripes of both stations' colors" {
  set_time_limit(20m)
  town = visit().go_to(:village)
  town.tab.click("Fast")
  look_at_full_house(town)
  for row in [F32(0.62), 0.82] {
    blocks = blocks_along(town, row)
    expect blocks.all(block => block.count(is_fan) >= 3)
    expect blocks.count(block => block.count(is_from_upper) >= 3) >= 10
    expect blocks.count(block => block.count(is_from_lower) >= 2) >= 10
  }
}
