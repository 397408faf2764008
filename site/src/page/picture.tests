// What's drawn on the canvas, read back a few pixels at a time.
import test_tabs { css, wait }
import ../draw/buildings
import ../helpers/colors {
  is_amber, is_curb, is_grass, is_leaves, is_line, is_red, is_roof, is_violet, is_water,
}
import ../helpers/visitor { visit }
import ../lessons { Lesson }

with test_tabs

test "the river runs under the bridges, in a wide window or a tall one" {
  set_time_limit(8m)
  (width, height) = each((1000, 600), (420, 900))
  town = visit(width, height)
  town.look()
  expect is_water(town.color(86, 58))
  expect not is_water(town.color(85, 41.4))
  expect not is_water(town.color(56, 22))
}

test "the line crosses the marked walkways, and no bridge" {
  set_time_limit(8m)
  town = visit()
  town.look()
  expect is_line(town.color(53.5, 39)) and is_line(town.color(116, 14.5))
  expect not is_line(town.color(84.5, 41.5)) and not is_line(town.color(85.5, 15))
}

test "the line has a gap at each walkway that crosses it backward" {
  set_time_limit(8m)
  town = visit().go_to(:wrong_way)
  town.look()
  expect is_line(town.color(27.5, 33)) and is_line(town.color(109, 29))
  expect town.colors_along((60, 24.5), (60, 26.5)).any(is_line)
  for (x, y) in [(F32(42.5), F32(27.5)), (75.5, 25.5), (76.5, 58.5)] {
    expect not town.colors_along((x, y - 1), (x, y + 1)).any(is_line)
  }
}

test "fans wear their station's color, and jam only behind the line" {
  set_time_limit(8m)
  town = visit()
  town.look()
  from_north = town.colors_along((22, 11.8), (34, 10))
  expect from_north.any(is_amber) and not from_north.any(is_violet)
  expect town.colors_along((20, 47.7), (32, 53.3)).any(is_red)
  expect town.colors_along((110, 74.9), (128, 77.1)).any(is_violet)

  // Chapel is behind the line and Tannery is beyond it. These lines miss the fans who walk through.
  expect town.colors_along((100.5, 10), (103.5, 10)).count(it => it.r > 150) > 6
  expect not town.colors_along((42.5, 81.5), (45.5, 81.5)).any(is_violet)
}

test "trains stand at the stations, and the stadium fills from the pitch outward" {
  set_time_limit(8m)
  town = visit()
  town.look()
  expect town.colors_along((2, 44.5), (6, 44.5)).any(is_red)
  expect town.colors_along((5, 75.5), (9, 75.5)).any(is_violet)
  expect town.colors_along((157, 42), (171, 42)).count(is_grass) > 7

  // The goalkeeper in dark blue is somewhere in front of the east goal.
  goal_mouth =
    List.filled_by(9, k => 45 + F32(k) / 4).flat_map(y => town.colors_along((171, y), (173, y)))
  expect goal_mouth.any(it => it.g < 80 and it.b > it.g)

  // This line runs across the front rows of three blocks, and the next across their back rows.
  front = town.colors_along((161.3, 56.2), (169.5, 55.6))
  expect front.any(is_amber) and front.any(is_red) and front.any(is_violet)
  expect not town.colors_along((160, 61.5), (170, 61)).any(it => is_amber(it) or is_red(it))
}

test "walkways are as wide as their numbers, among plazas, roofs and trees" {
  set_time_limit(8m)
  town = visit().go_to(:wrong_way)
  town.look()

  // Both of these walkways are empty. The first has six lanes, and the second has two.
  expect town.colors_along((76.6, 33), (77.3, 33)).any(is_curb)
  expect town.colors_along((110.3, 70), (111, 70)).any(is_curb)
  expect not town.colors_along((111.3, 70), (112, 70)).any(is_curb)
  expect town.colors_along((138, 7.7), (138, 8.5)).any(is_curb)

  lots = buildings.lots(Lesson.wrong_way.town())
    .filter(lot => 150 < lot.at.x < 188 and (0 < lot.at.y < 15 or 75 < lot.at.y < 90))
  expect lots.count(lot => lot.is_tree and is_leaves(town.color(lot.at.x, lot.at.y))) > 10
  expect lots.count(lot => not lot.is_tree and is_roof(town.color(lot.at.x, lot.at.y))) > 10
}

test "a ring spreads from where a unit of width lands" {
  set_time_limit(8m)
  town = visit()
  town.drag((87.5, 72.5), (87.5, 72.5))
  wait(200ms)
  town.look()
  expect town.colors_along((87.5, 77), (87.5, 79.5)).any(it => it.r > 200)
}

test "a stroke shows where it may go, and fans take the walkway that it draws" {
  set_time_limit(32m)
  town = visit()
  town.point(69, 18)
  town.tab.pointer_down()
  town.point(103, 74)
  town.look()
  expect is_red(town.color(93.48, 58.32))
  town.tab.pointer_up()
  expect town.remark() == "That's too far for one walkway."

  town.point(69, 18)
  town.tab.pointer_down()
  town.point(101, 38)
  town.look()
  expect is_amber(town.color(93, 33))
  town.tab.pointer_up()
  expect town.remark().starts_with("Up to 18 a beat")
  expect town.tab.count(css(".walkway")) == 27

  wait(5s)
  town.look()
  expect town.colors_along((75.4, 22), (91.4, 32)).any(it => is_amber(it) or is_red(it))
}
