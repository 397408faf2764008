// A hunt, as the page shows it.
import random
import test_tabs { becomes_true, css, open_tab, wait }
import ../helpers/colors { is_line, is_students_line }
import ../helpers/visitor { fans_inside, visit }
import ../puzzle { Puzzle }
import ../rules/network { Holder }

with test_tabs

const stay_put = "The stations stay behind your line, and the stadium beyond it."

fn found(count: Int, ties: Int) -> Text {
  "That's a narrowest line! You've found {count} of {ties}."
}

test "clicks move plazas across the student's line, and change nothing else" {
  set_time_limit(8m)
  town = visit().pause_at(:village)
  tab = town.tab
  before = (fans_inside(tab), town.beats())
  tab.click("Find the line")
  expect town.remark().starts_with("Click or tap a plaza")
  expect (town.equation(), town.flow_badge()) == ("8+4=12", ["Flow 9"])
  expect tab.texts(css(".walkway")) == ["5/8", "4/4", "2/2", "3/3", "6/7", "3/5", "6/9"]
  expect tab.count(css(".marked")) == 0 and tab.texts(css(".counted")) == ["5/8", "4/4"]
  expect tab.attribute("Market to Church", "aria-description") == "Carries 3 of 3"

  town.click_on("Pond")
  expect town.equation() == "8+7=15" and tab.name_of(css(".backward")) == "Market to Pond"
  expect town.remark() == "Your line crosses 15: the flow of 9, plus 4 unused, plus 2 coming back."
  expect tab.texts(css(".behind")) == ["Upper", "Lower", "Pond"]
  town.click_on("Market")
  expect town.remark() == "Your line crosses 10: the flow of 9, plus 1 unused, plus 0 coming back."
  town.click_on("Pond")
  expect (town.equation(), town.remark()) == ("3+2+4=9", found(1, 1))
  for place in ["Upper", "Stadium"] {
    town.click_on(place)
    expect (town.equation(), town.remark()) == ("3+2+4=9", stay_put)
  }

  wait(400ms)
  expect tab.is_disabled("Undo") and town.budget() == "3 spare + 38 built = 41"
  expect (fans_inside(tab), town.beats()) == before
}

test "by the keys alone, a plaza gets a piece of line to itself, and the bright line comes back" {
  set_time_limit(8m)
  town = visit().pause_at(:village)

  // The walkway that this begins is dropped when the hunt starts.
  town.tab.press_in("Church", "enter")
  town.tab.press("l")
  town.tab.press_in("Orchard", "enter")
  expect town.equation() == "8+9+4=21"
  expect town.remark() == "Your line crosses 21: the flow of 9, plus 6 unused, plus 6 coming back."
  expect town.tab.attribute("Orchard", "aria-description") == "Behind your line"
  expect town.tab.attribute("Pond", "aria-description") == "Beyond your line"
  wait(3s)
  town.look()
  expect town.colors_along((78, 56), (82, 56)).any(is_students_line)
  expect town.colors_along((104, 55), (108, 55)).any(is_students_line)
  expect not town.colors_along((78, 30), (83, 30)).any(is_line)

  town.tab.press("l")
  expect town.equation() == "3+2+4=9" and town.tab.count(css(".marked")) == 3
  town.look()
  expect town.colors_along((78, 30), (83, 30)).any(is_line)
  town.tab.press("l")
  expect town.equation() == "8+4=12"
}

test "the finds are counted, until the widths change by a move, an undo or a fresh start" {
  set_time_limit(8m)
  town = visit().pause_at(:village)
  tab = town.tab
  for to in ["Pond", "Church", "Church"] { tab.press_in("Market to {to}", "+") }
  expect town.equation() == "8+4=12" and tab.texts(css(".ties")) == ["5 lines tie"]
  tab.click("Find the line")
  expect town.remark() == found(1, 5) and tab.count(css(".ties")) == 0
  for (place, count) in [("Market", 2), ("Pond", 3), ("Pond", 3), ("Church", 4), ("Pond", 5)] {
    town.click_on(place)
    expect town.remark() == found(count, 5)
  }

  tab.press_in("Market to Church", "-")
  expect town.remark() == "Your line crosses 12: the flow of 11, plus 1 unused, plus 0 coming back."
  tab.click("Undo")
  expect town.remark() == found(1, 5)
  tab.click("Start over")
  expect town.remark() == "Your line crosses 12: the flow of 9, plus 3 unused, plus 0 coming back."
  expect tab.texts(css(".behind")) == ["Upper", "Lower", "Market", "Pond", "Church"]

  // With nothing to put back, it still doesn't speak of the bright line.
  tab.click("Start over")
  expect town.remark().starts_with("Your line crosses 12")
}

test "the end of an evening takes the place of a hunt's remark, and the finds still stand" {
  set_time_limit(12m)
  town = visit(address: "/#village/Market-Church=5/Market-Pond=3").go_to(:village)
  town.tab.click("Find the line")
  town.click_on("Market")
  expect town.remark() == found(2, 5)
  town.tab.click("Fast")
  expect becomes_true(2m, () => town.remark() != found(2, 5))
  expect town.remark()
    == "Full house! Everyone got in within 7,004 beats. The next crowd is on its way."
  town.click_on("Pond")
  expect town.remark() == found(3, 5)

  town.tab.click("Find the line")
  expect town.remark() == "The hunt is over, and the bright line is back."
  expect town.equation() == "8+4=12" and town.tab.texts(css(".ties")) == ["5 lines tie"]
}

test "a place keeps its cut off tag, and with no way through the line is a narrowest one at 0" {
  set_time_limit(8m)
  town = visit().pause_at(:village)
  for walkway in ["Church to Stadium", "Market to Church"] { town.close(walkway) }
  wait(200ms)
  tag = town.tag_at("Church") else panic("Church has no tag")
  expect town.equation() == "2+4=6" and town.tab.count(css(".ties")) == 0
  town.tab.click("Find the line")
  wait(200ms)
  expect town.tag_at("Church") == tag and tag.ends_with("cut off")
  for place in ["Market", "Church"] {
    town.click_on(place)
    expect (town.equation(), town.remark()) == ("2+4=6", found(1, 1))
  }

  for walkway in ["Lower to Pond", "Market to Pond"] { town.close(walkway) }
  expect (town.equation(), town.flow_badge(), town.remark()) == ("0", ["Flow 0"], found(1, 1))
}

test "a backlog's tag goes in a hunt, and the hunt goes on unspoiled in another town" {
  set_time_limit(8m)
  town = visit().pause_at(:village)
  for _ in 0..3 { town.tab.press_in("Church to Stadium", "-") }
  town.tab.click("Fast")
  wait(6400ms)
  town.tab.press_in("Church to Stadium", "+")
  wait(6400ms)
  expect town.tag_at("Church") == "260 backlog"
  for tags in [0, 1, 0] {
    town.tab.click("Find the line")
    expect town.tags().size == tags
  }

  next = town.go_to(:wrong_way)
  expect next.equation().ends_with("=21") and next.flow_badge() == ["Flow 16"]
  expect next.remark().starts_with("Click or tap a plaza") and next.tab.count(css(".marked")) == 0

  // This is the town's first frame.
  next.tab.set_gpu_drawing(true)
  wait(200ms)
  next.tab.set_gpu_drawing(false)
  expect next.colors_along((25, 12), (33, 12)).any(is_students_line)
  expect not next.colors_along((60, 24.5), (60, 26.5)).any(is_line)

  for place in ["Tower", "Library", "Museum", "Forge", "Brewery"] { next.click_on(place) }

  expect (next.equation(), next.remark()) == ("4+2+3+3+4=16", found(1, 1))
  expect next.tab.count(css(".backward")) == 3
}

test "in a hunt, a refusal and the goal are told as ever" {
  set_time_limit(8m)
  town = visit().pause_at(:village)
  town.tab.click("Find the line")
  for walkway in ["Market to Church", "Market to Church", "Lower to Pond", "Lower to Pond"] {
    town.tab.press_in(walkway, "+")
  }

  expect town.remark() == "There's no spare width. Take some from another walkway."
  town.drag((48, 23.5), (47, 62))
  town.drag((109, 60.5), (79, 63))
  expect town.tab.texts(css(".goal")) == ["Goal 13 met"]
  expect town.remark() == "That's the goal: 13 a beat, on the same budget! {found(1, 7)}"
}

test "in a hunt, an undo that brings the goal back tells only of the line" {
  tab = open_tab(
    "/#village/Upper-Market=7/Market-Church=5/Lower-Pond=6/Pond-Orchard=8/Orchard-Stadium=8"
  )
  for button in ["Find the line", "Start over", "Undo"] { tab.click(button) }
  expect tab.texts(css(".goal, .remark")) == ["Goal 13 met", found(1, 7)]
}

test "starting a hunt stops Show me" {
  tab = open_tab("/")
  for button in ["Show me", "Find the line"] { tab.click(button) }
  wait(1m)
  expect tab.is_visible("Show me") and tab.texts(css(".budget b")) == ["3 spare"]
}

test "Show me goes round the narrowest lines, and moves no width" {
  set_time_limit(8m)
  town = visit()
  tab = town.tab
  tab.press_in("Market to Quay", "+")
  expect town.equation() == "4+2+4+3+2+3=18" and tab.texts(css(".ties")) == ["3 lines tie"]
  tab.click("Find the line")
  for k, sum in ["4+2+4+3+2+3", "4+3+6+2+3", "4+3+7+4", "4+2+4+3+2+3"] {
    tab.click("Show me")
    expect (town.remark(), town.equation()) == ("Narrowest line {k % 3 + 1} of 3.", "{sum}=18")
  }

  wait(3s)
  expect town.budget() == "3 spare + 124 built = 127"

  // Only the line that the student comes back to is a find.
  for _ in 0..2 { tab.press_in("Terrace", "enter") }
  expect town.remark() == found(1, 3)

  tab.click("Find the line")
  tab.press_in("Statue to Arcade", "+")
  expect town.remark()
    == "Still 18 a beat. Statue to Arcade was on a narrowest line, but another is just as narrow."
  expect tab.texts(css(".ties")) == ["2 lines tie"]
  tab.press_in("North to Clock", "+")
  expect town.remark()
    .starts_with("Still 18 a beat. North to Clock wasn't what held the crowd back")
}

test "a hunt goes on when its own town's tab is clicked, and starts anew in another town" {
  tab = open_tab("/")
  for button in ["Find the line", "Show me", "Riverside"] { tab.click(button) }
  expect tab.texts(css(".equation strong")) == ["17"]
  for button in ["Village", "Riverside"] { tab.click(button) }
  expect tab.texts(css(".equation strong")) == ["30"]
}

test "on a phone, taps move plazas, and a drag draws a walkway and moves neither end" {
  set_time_limit(8m)
  town = visit(390, 800, by_touch: true).pause_at(:village)
  town.tab.tap("Find the line")
  for (place, sum) in [("Pond", "8+7=15"), ("Market", "3+7=10"), ("Pond", "3+2+4=9")] {
    town.touch(place, place)
    expect town.equation() == sum
  }

  expect town.remark() == found(1, 1)
  for place in ["Upper", "Stadium"] {
    town.touch(place, place)
    expect town.remark() == stay_put
  }

  expect town.tab.is_disabled("Undo") and town.budget() == "3 spare + 38 built = 41"
  town.touch("Church", "Orchard")
  expect town.tab.texts("Church to Orchard") is [label] and label.ends_with("/1")
  expect town.budget() == "2 spare + 39 built = 41"
  expect town.tab.texts(css(".behind")) == ["Upper", "Lower", "Market"]
}

test "the help explains hunts and ties, and lists the key" {
  tab = open_tab("/")
  tab.click("How to play")
  for words in ["starts or ends a hunt", "5 lines tie", "Find the line, or end the hunt"] {
    expect tab.has_text(css("dialog"), words)
  }
}

// The model has a puzzle that knows nothing of hunts, and the names of the places behind the line.
test "through any run of hunts, sides and moves, the widths are as they'd be without the hunts" {
  set_time_limit(8m)
  var rng = random.new(0)
  town = visit().pause_at(:village)
  tab = town.tab
  var puzzle = Puzzle(:village), past = List<Puzzle>(), behind: Set<Text>? = none
  crowd = (fans_inside(tab), town.beats())
  for _ in 0..80 {
    match rng.below(8) {
      0 => {
        tab.press("l")
        behind = if behind is none { Set.of(["Upper", "Lower"].map(it => Text(it))) } else { none }
      }
      1 => {
        tab.press("ctrl+z")
        if past.pop() is some(earlier) { puzzle = earlier }
      }
      2 | 3 => {
        id = rng.choice(puzzle.open_walkways()) else panic("every walkway is closed")
        (key, from, to) = if rng.chance(0.5) {
          ("+", Holder.spare, Holder.walkway(id))
        } else {
          ("-", Holder.walkway(id), Holder.spare)
        }

        tab.press_in(puzzle.town.walkway_name(id), key)
        before = copy puzzle
        puzzle.move(from, to) catch _ { continue }
        past.push(before)
      }
      else => if edit behind is some(names) {
        name = puzzle.town.sites[2 + rng.below(4)].name
        tab.press_in(name, "enter")
        if names.has(name) { names.swap_remove(name) } else { names.add(name) }
      }
    }

    network = puzzle.flow.network
    expect town.budget() == "{network.spare} spare + {41 - network.spare} built = 41"
    expect tab.is_enabled("Undo") == not past.is_empty()
    names = behind else continue
    expect tab.texts(css(".walkway"))
      == puzzle.open_walkways().map(id => "{puzzle.flow.loads[id]}/{puzzle.width_of(id)}")
    is_behind = puzzle.town.sites.map(site => names.has(site.name))
    sum = network.walkways
      .filter(it => is_behind[it.from] and not is_behind[it.to])
      .sum(it => it.width)
    expect town.total() == sum
    expect tab.texts(css(".equation b")).sum(it => it.to_int() else panic("no width")) == sum
    expect town.flow_badge() == ["Flow {puzzle.flow.total}"]
  }

  wait(400ms)
  expect (fans_inside(tab), town.beats()) == crowd
}
