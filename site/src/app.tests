import test_tabs { TestColor, open_tab, wait }
import ./visitor { visit }

with test_tabs

fn is_water(color: TestColor) -> Bool { color.b > 45 and color.b > 2 * color.r }

test "the river runs under the bridges, in a wide window or a tall one" {
  (width, height) = each((1000, 600), (420, 900))
  town = visit(width, height)
  town.look()
  expect is_water(town.color(86, 58))
  expect not is_water(town.color(85, 41.4))
  expect not is_water(town.color(56, 22))
}

test "a browser with no GPU is told so" {
  tab = open_tab("/")
  wait(100ms)
  expect tab.is_visible("This page needs a browser that has WebGPU.")
}
