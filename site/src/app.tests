import test_tabs { TestColor, open_tab, wait }
import ./visitor { visit }

with test_tabs

fn is_water(color: TestColor) -> Bool { color.b > 45 and color.b > 2 * color.r }

test "the river runs under the bridges, in a wide window or a tall one" {
  set_time_limit(3m)
  (width, height) = each((1000, 600), (420, 900))
  town = visit(width, height)
  town.look()
  expect is_water(town.color(86, 58))
  expect not is_water(town.color(85, 41.4))
  expect not is_water(town.color(56, 22))
}

fn is_line(color: TestColor) -> Bool { color.g > 200 and color.b > 200 and color.r < color.g }

test "the line crosses the marked walkways, and no bridge" {
  set_time_limit(3m)
  town = visit()
  town.look()
  expect is_line(town.color(53.5, 39)) and is_line(town.color(116, 14.5))
  expect not is_line(town.color(84.5, 41.5)) and not is_line(town.color(85.5, 15))
}

test "a browser with no GPU is told so" {
  tab = open_tab("/")
  wait(100ms)
  expect tab.is_visible("This page needs a browser that has WebGPU.")
}
