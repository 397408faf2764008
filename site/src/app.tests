import math { tau }
import random
import shading { direction, vec2 }
import test_tabs { TestColor, becomes_true, css, open_tab, wait }
import ./adviser
import ./draw/buildings
import ./helpers/colors {
  is_amber, is_curb, is_grass, is_leaves, is_line, is_red, is_roof, is_violet, is_water,
}
import ./helpers/visitor { Visit, expect_town_between_panels, fans_inside, number_in, visit }
import ./lessons { Lesson, introduction }
import ./puzzle { Puzzle }
import ./town { stadium_radii }

with test_tabs

test "the river runs under the bridges, in a wide window or a tall one" {
  set_time_limit(8m)
  (width, height) = each((1000, 600), (420, 900))
  town = visit(width, height)
  town.look()
  expect is_water(town.color(86, 58))
  expect not is_water(town.color(85, 41.4))
  expect not is_water(town.color(56, 22))
}

test "the line crosses the marked walkways, and no bridge" {
  set_time_limit(8m)
  town = visit()
  town.look()
  expect is_line(town.color(53.5, 39)) and is_line(town.color(116, 14.5))
  expect not is_line(town.color(84.5, 41.5)) and not is_line(town.color(85.5, 15))
}

test "the line has a gap at each walkway that crosses it backward" {
  set_time_limit(8m)
  town = visit().go_to(:wrong_way)
  town.look()
  expect is_line(town.color(27.5, 33)) and is_line(town.color(109, 29))
  expect town.colors_along((60, 24.5), (60, 26.5)).any(is_line)
  for (x, y) in [(F32(42.5), F32(27.5)), (75.5, 25.5), (76.5, 58.5)] {
    expect not town.colors_along((x, y - 1), (x, y + 1)).any(is_line)
  }
}

test "fans wear their station's color, and jam only behind the line" {
  set_time_limit(8m)
  town = visit()
  town.look()
  from_north = town.colors_along((22, 11.8), (34, 10))
  expect from_north.any(is_amber) and not from_north.any(is_violet)
  expect town.colors_along((20, 47.7), (32, 53.3)).any(is_red)
  expect town.colors_along((110, 74.9), (128, 77.1)).any(is_violet)

  // Chapel is behind the line and Tannery is beyond it. These lines miss the fans who walk through.
  expect town.colors_along((100.5, 10), (103.5, 10)).count(it => it.r > 150) > 6
  expect not town.colors_along((42.5, 81.5), (45.5, 81.5)).any(is_violet)
}

test "trains stand at the stations, and the stadium fills from the pitch outward" {
  set_time_limit(8m)
  town = visit()
  town.look()
  expect town.colors_along((2, 44.5), (6, 44.5)).any(is_red)
  expect town.colors_along((5, 75.5), (9, 75.5)).any(is_violet)
  expect town.colors_along((157, 42), (171, 42)).count(is_grass) > 7

  // The goalkeeper in dark blue is somewhere in front of the east goal.
  goal_mouth =
    List.filled_by(9, k => 45 + F32(k) / 4).flat_map(y => town.colors_along((171, y), (173, y)))
  expect goal_mouth.any(it => it.g < 80 and it.b > it.g)

  // This line runs across the front rows of three blocks, and the next across their back rows.
  front = town.colors_along((161.3, 56.2), (169.5, 55.6))
  expect front.any(is_amber) and front.any(is_red) and front.any(is_violet)
  expect not town.colors_along((160, 61.5), (170, 61)).any(it => is_amber(it) or is_red(it))
}

test "walkways are as wide as their numbers, among plazas, roofs and trees" {
  set_time_limit(8m)
  town = visit().go_to(:wrong_way)
  town.look()

  // Both of these walkways are empty. The first has six lanes, and the second has two.
  expect town.colors_along((76.6, 33), (77.3, 33)).any(is_curb)
  expect town.colors_along((110.3, 70), (111, 70)).any(is_curb)
  expect not town.colors_along((111.3, 70), (112, 70)).any(is_curb)
  expect town.colors_along((138, 7.7), (138, 8.5)).any(is_curb)

  lots = buildings.lots(Lesson.wrong_way.town())
    .filter(lot => 150 < lot.at.x < 188 and (0 < lot.at.y < 15 or 75 < lot.at.y < 90))
  expect lots.count(lot => lot.is_tree and is_leaves(town.color(lot.at.x, lot.at.y))) > 10
  expect lots.count(lot => not lot.is_tree and is_roof(town.color(lot.at.x, lot.at.y))) > 10
}

test "a ring spreads from where a unit of width lands" {
  set_time_limit(8m)
  town = visit()
  town.drag((87.5, 72.5), (87.5, 72.5))
  wait(200ms)
  town.look()
  expect town.colors_along((87.5, 77), (87.5, 79.5)).any(it => it.r > 200)
}

test "the scoreboard adds up the line, and counts the crowd in at that rate" {
  set_time_limit(8m)
  tab = visit().tab
  expect tab.texts(css(".equation > *")).join("") == "4+2+3+3+2+3=17"
  expect tab.texts(css(".walkway.marked")) == ["3", "3", "3", "2", "2", "4"]
  expect tab.count(css(".walkway")) == 26
  expect tab.texts(css(".goal")) == ["Goal 23"]
  expect tab.texts(css(".budget p")) == ["4 spare + 123 built = 127"]
  expect tab.texts(css(".arriving")) == ["17 got in"]

  tab.click("Pause")
  before = fans_inside(tab)
  wait(1s)
  expect fans_inside(tab) == before
  tab.click("Slow")
  wait(2s)
  expect fans_inside(tab) == before + 4 * 17

  tab.click("Village")
  expect tab.texts(css(".equation > *")).join("") == "3+2+4=9"
  expect tab.texts(css(".walkway")) == ["5/8", "4", "2", "3", "6/7", "3/5", "6/9"]
}

test "moving width makes the line leap, and keeps the budget" {
  set_time_limit(8m)
  town = visit()
  for _ in 0..2 { town.drag((53.5, 39), (53.5, 39)) }
  expect town.equation() == "4+3+6+2+3=18"
  expect town.remark().starts_with("Still 18 a beat.")
  expect town.budget() == "2 spare + 125 built = 127"
  wait(3s)
  town.look()
  expect is_line(town.color(110, 46.5)) and not is_line(town.color(53.5, 39))

  town.drag((85, 15), (116, 14.5))
  expect (town.equation(), town.budget()) == ("5+3+6+2+3=19", "2 spare + 125 built = 127")
  town.drag((85, 15), (85, 28))
  expect town.budget() == "3 spare + 124 built = 127"
  town.tab.click("Undo")
  expect town.budget() == "2 spare + 125 built = 127"

  town.tab.click("Fast")
  wait(5s)
  expect town.tab.texts(css(".arriving")) == ["19 got in"]
  town.tab.click("Start over")
  expect town.equation() == "4+2+3+3+2+3=17"
}

test "the crowd walks on the widths shown, after a move, an undo, a fresh start or another town" {
  set_time_limit(8m)
  town = visit().go_to(:village)
  town.tab.click("Fast")
  for _ in 0..2 { town.tab.press_in("Market to Church", "-") }
  expect town.once_settled() == ("1+2+4=7", "7 got in")
  town.tab.click("Undo")
  expect town.once_settled() == ("2+2+4=8", "8 got in")
  town.tab.click("Start over")
  expect town.once_settled() == ("3+2+4=9", "9 got in")
  town.tab.click("Undo")
  town.tab.click("One Bridge")
  expect town.once_settled() == ("12=12", "12 got in")
  town.tab.click("Village")
  expect town.once_settled() == ("2+2+4=8", "8 got in")
}

test "the scoreboard says why twelve got in, when the bridge has been narrowed to eleven" {
  set_time_limit(8m)
  town = visit().go_to(:one_bridge)
  wait(400ms)
  town.tab.press_in("Quay to Statue", "-")
  wait(2s)
  expect (town.equation(), town.tab.texts(css(".arriving"))[0]) == ("11=11", "12 got in")
  expect town.tab.has_text(css(".attendance"), "from a backlog")
}

test "as the widths go down and up, a backlog is named just while arrivals are over the flow" {
  set_time_limit(8m)
  tab = visit().go_to(:village).tab
  tab.click("Fast")
  var signs = Set<Int>()
  for key in ["-", "+"] {
    for name in ["Lower to Pond", "Market to Church", "Market to Pond"] {
      wait(200ms)
      tab.press_in(name, key)
      for _ in 0..8 {
        wait(200ms)
        excess = number_in(tab, ".arriving") - number_in(tab, ".equation strong")
        expect tab.has_text(css(".attendance"), "from a backlog") == (excess > 0)
        signs.add(excess.clamp(-1, 1))
      }
    }
  }

  expect signs.size == 3
}

test "with the only bridge closed, nothing is marked and those who are cut off are counted" {
  set_time_limit(8m)
  town = visit().go_to(:one_bridge)
  expect town.tab.count(css(".attendance em")) == 0
  town.tab.click("Fast")
  wait(400ms)
  for _ in 0..12 { town.tab.press_in("Quay to Statue", "-") }
  expect town.remark() == "There's no way through to the stadium, so everyone waits."
  expect town.budget() == "18 spare + 77 built = 95"
  expect town.tab.count(css(".walkway.marked")) == 0
  expect town.once_settled() == ("0", "0 got in")
  expect town.tab.texts(css(".attendance em")) is [count] and count.contains("cut off")
}

test "a stroke shows where it may go, and fans take the walkway that it draws" {
  set_time_limit(32m)
  town = visit()
  town.point(69, 18)
  town.tab.pointer_down()
  town.point(103, 74)
  town.look()
  expect is_red(town.color(93.48, 58.32))
  town.tab.pointer_up()
  expect town.remark() == "That's too far for one walkway."

  town.point(69, 18)
  town.tab.pointer_down()
  town.point(101, 38)
  town.look()
  expect is_amber(town.color(93, 33))
  town.tab.pointer_up()
  expect town.remark().starts_with("Up to 18 a beat")
  expect town.tab.count(css(".walkway")) == 27

  wait(5s)
  town.look()
  expect town.colors_along((75.4, 22), (91.4, 32)).any(it => is_amber(it) or is_red(it))
}

test "Show me plays up to the goal, and gives way to the student" {
  tab = open_tab("/")
  tab.click("Village")
  tab.click("Show me")
  expect tab.texts(css(".equation strong")) == ["10"]
  tab.click("Undo")
  wait(10s)
  expect tab.texts(css(".equation strong")) == ["9"]

  tab.click("Show me")
  expect tab.is_visible("Stop")
  wait(1m)
  expect tab.texts(css(".equation strong, .goal")) == ["13", "Goal 13 met"]
  tab.click("Show me")
  expect tab.is_visible("The adviser can't get past 13 a beat from here.")

  // A town stays as it was left.
  tab.click("Riverside")
  expect tab.texts(css(".equation strong")) == ["17"]
  tab.click("Village")
  expect tab.texts(css(".equation strong")) == ["13"]
}

test "the scoreboard says how many lines tie, only where more than one does" {
  tab = open_tab("/")
  tab.click("The Ring")
  expect tab.count(css(".ties")) == 0
  for _ in 0..2 {
    tab.click("Show me")
    wait(5m)
  }

  expect tab.is_visible("The adviser can't get past 44 a beat from here.")
  expect tab.texts(css(".ties")) == ["1,024 lines tie"]
  tab.click("Village")
  expect tab.count(css(".ties")) == 0
}

test "when Show me gives up short of the goal, it says to start over, and that works" {
  set_time_limit(8m)
  town = visit().pause_at(:one_bridge)
  for from in ["Statue", "Chapel"] { town.draw(from, "Mill") }
  for from in ["Statue", "Boathouse"] { town.draw(from, "Wharf") }
  town.tab.click("Show me")
  expect town.remark()
    == "The adviser can't get past 12 a beat from here. Start over, and it can reach the goal."

  for button in ["Start over", "Show me"] { town.tab.click(button) }
  expect becomes_true(2m, () => town.tab.texts(css(".goal")) == ["Goal 18 met"])
}

test "Start over can still be undone after a look at another town" {
  tab = open_tab("/")
  tab.click("Show me")
  wait(1m)
  for button in ["Start over", "Village", "Riverside"] { tab.click(button) }
  tab.press("ctrl+z")
  expect tab.texts(css(".equation strong")) == ["23"]
}

// The model has a pile of positions for each town, with the current one on top.
test "through any run of moves, undos, fresh starts and towns, each town keeps its own past" {
  set_time_limit(2m)
  var rng = random.new(each(0..6)), lesson = Lesson.riverside
  var piles = Lesson.all.map(it => List.filled(1, Puzzle(it)))
  tab = open_tab("/")
  for _ in 0..60 {
    edit pile = piles[Int(lesson)]
    var next = copy pile[pile.size - 1]
    match rng.below(8) {
      0 => {
        tab.click("Start over")
        if next != Puzzle(lesson) { pile.push(Puzzle(lesson)) }
      }
      1 | 2 => {
        tab.press("ctrl+z")
        pile.truncate(max(pile.size - 1, 1))
      }
      3 | 4 => {
        lesson = Lesson.all[rng.below(Lesson.all.size)]
        tab.click(lesson.title)
      }
      else => {
        moves = adviser.improvement(next) else continue
        for button in ["Show me", "Stop"] { tab.click(button) }
        next.move(moves[0].from, moves[0].to)
        pile.push(next)
      }
    }

    past = piles[Int(lesson)]
    puzzle = past[past.size - 1]
    expect tab.texts(css(".equation b"))
      == puzzle.marked_in_order().map(id => "{puzzle.width_of(id)}")
    expect tab.texts(css(".budget b")) == ["{puzzle.flow.network.spare} spare"]
    expect tab.is_enabled("Undo") == (past.size > 1)

    // An introduction is true only of a town as it began.
    if tab.texts(css(".remark")) == [introduction(lesson)] { expect puzzle == Puzzle(lesson) }
  }
}

test "The Ring doesn't say that it has no width to spare, when it was left with some" {
  set_time_limit(8m)
  town = visit().go_to(:ring)
  town.tab.press_in("Clock to Terrace", "-")
  for title in ["Village", "The Ring"] { town.tab.click(title) }
  expect town.budget() == "1 spare + 87 built = 88"
  expect town.remark() == "This town is as you left it, at 19 a beat."
}

test "the stadium fills, there are fireworks, and the next evening begins" {
  set_time_limit(8m)
  town = visit()
  town.tab.click("Fast")
  expect becomes_true(40s, () => fans_inside(town.tab) == 80_000)
  expect town.remark().starts_with("Full house!")
  wait(400ms)
  town.look()
  expect town.colors_along((160, 61.5), (170, 61)).any(is_red)
  expect not town.colors_along((22, 11.8), (34, 10)).any(is_amber)

  // The second rocket bursts in green, over the park to the north.
  expect town.colors_along((172, 16), (181, 16)).any(it => it.g > 150 and it.g > it.b + 30)

  wait(15s)
  expect fans_inside(town.tab) == 0
}

// Four colors from each of Village's blocks of seats, along one row.
fn blocks_along(town: Visit, row: F32) -> List<List<TestColor>> {
  stadium = Lesson.village.town().stadium()
  List.filled_by(24, block => List.filled_by(4, k => {
    at = stadium + direction((F32(block) + 0.2 + F32(k) * 0.2) * tau / 24) * stadium_radii * row
    town.color(at.x, at.y)
  }))
}

// The fans in the last few blocks have paler shirts, so these go by hue.
fn is_fan(color: TestColor) -> Bool { color.r > 100 and color.r > color.b }

fn is_from_upper(color: TestColor) -> Bool { is_fan(color) and color.g > color.b + 15 }

fn is_from_lower(color: TestColor) -> Bool { is_fan(color) and not is_from_upper(color) }

// The match waits in a pause, while the fireworks over the stands burn out.
fn look_at_full_house(town: Visit) {
  expect becomes_true(2m, () => town.remark().starts_with("Full house!"))
  wait(2s)
  town.tab.click("Pause")
  wait(14s)
  town.look()
}

test "with one station cut off, the stands are half full at 40,000 and have no bare block at the end" {
  set_time_limit(20m)
  town = visit(address: "/#village/Lower-Pond=0").go_to(:village)
  town.tab.click("Fast")
  expect becomes_true(2m, () => fans_inside(town.tab) > 40_000)
  town.look()
  expect blocks_along(town, 0.62).all(block => block.count(is_from_upper) >= 3)
  expect blocks_along(town, 0.82).sum(block => block.count(is_fan)) < 24

  look_at_full_house(town)
  for row in [F32(0.62), 0.82] {
    expect blocks_along(town, row)
      .all(block => block.count(is_from_upper) >= 3 and not block.any(is_red))
  }
}

test "an untouched Village ends with no bare block, and with stripes of both stations' colors" {
  set_time_limit(20m)
  town = visit().go_to(:village)
  town.tab.click("Fast")
  look_at_full_house(town)
  for row in [F32(0.62), 0.82] {
    blocks = blocks_along(town, row)
    expect blocks.all(block => block.count(is_fan) >= 3)
    expect blocks.count(block => block.count(is_from_upper) >= 3) >= 10
    expect blocks.count(block => block.count(is_from_lower) >= 2) >= 10
  }
}

test "the keyboard can do all that the pointer can" {
  set_time_limit(8m)
  town = visit()
  town.tab.click("One Bridge")
  town.tab.press_in("Quay to Statue", "+")
  expect town.remark() == "That walkway is as wide as one can be."
  town.tab.press_in("Quay to Statue", "-")
  expect town.equation() == "11=11"
  town.tab.press_in("Mill", "enter")
  town.tab.press_in("Chapel", "enter")
  town.tab.press_in("Mill to Chapel", "enter")
  expect town.equation() == "2+11=13"
  town.tab.press("ctrl+z")
  expect town.equation() == "1+11=12"
  town.tab.press("?")
  expect town.tab.is_visible("Why the line matters")
}

test "P goes on at whichever pace was paused, whether that was by the key or the button" {
  tab = open_tab("/")
  pace = each("Slow", "Steady", "Fast")
  tab.click(pace)
  clicks = each(0..=2)
  if clicks == 0 { tab.press("p") }
  for _ in 0..clicks { tab.click("Pause") }
  for next in ["Pause", pace, "Pause", pace] {
    expect tab.name_of(css("[aria-pressed=true]")) == next
    tab.press("p")
  }
}

test "the panels fit a small window" {
  set_time_limit(2m)
  (width, height) = each((360, 740), (844, 390), (1000, 700))
  tab = open_tab("/")
  tab.resize(width, height)
  for target in ["The Ring", "Show me", "How to play", css(".goal"), css(".attendance .caption")] {
    box = tab.bounding_box(target)
    expect box.x >= 0.0 and box.x + box.width <= F64(width) and box.y + box.height <= F64(height)
  }

  expect not tab.overflows_horizontally(css("[role=tablist]"))
}

test "in windows of many shapes, every place is between the panels as they're really laid out" {
  set_time_limit(4m)
  lesson = each(Lesson.riverside, Lesson.ring)
  tab = open_tab("/")
  tab.click(lesson.title)
  for width in [360, 480, 568, 667, 720, 721, 844, 1101, 1440] {
    for height in [360, 480, 600, 900] {
      // No phone is this small both ways.
      if width < 568 and height < 600 { continue }
      expect_town_between_panels(tab, lesson, width, height)
    }
  }
}

test "the longest report on the crowd doesn't push the scoreboard over the town" {
  set_time_limit(8m)
  tab = visit().go_to(:ring).tab
  wait(400ms)
  tab.click("Pause")
  for _ in 0..3 { tab.press_in("Orchard to Stadium", "-") }
  wait(400ms)
  expect ["cut off", "backlog"].all(words => tab.has_text(css(".attendance"), words))
  for (width, height) in [(360, 700), (667, 375), (730, 500), (1101, 600)] {
    expect_town_between_panels(tab, :ring, width, height)
  }
}

test "width can be dragged from the spare pile, and a right click gives it back" {
  set_time_limit(8m)
  town = visit()
  pile = town.tab.bounding_box(css("#spare-pile"))
  start = town.lens.to_town(vec2(F32(pile.x) + 10, F32(pile.y) + 10))
  town.drag((start.x, start.y), (53.5, 39))
  expect (town.equation(), town.budget()) == ("4+2+4+3+2+3=18", "3 spare + 124 built = 127")

  // A right click lands in the middle of the canvas, where this town has a walkway.
  town.tab.click("Wrong Way")
  town.tab.right_click(css("canvas"))
  expect town.budget() == "3 spare + 114 built = 117"
}

test "the town comes back as it was left after the GPU has been lost" {
  set_time_limit(8m)
  town = visit()
  for _ in 0..2 { town.drag((53.5, 39), (53.5, 39)) }
  town.tab.lose_gpu(1s)
  wait(3s)
  town.look()
  expect is_line(town.color(110, 46.5))
}

test "a browser with no GPU is told so" {
  tab = open_tab("/")
  wait(100ms)
  expect tab.is_visible("This page needs a browser that has WebGPU.")
}
