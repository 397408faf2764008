// The scoreboard's numbers. How it fits the window is in panels.tests.
import test_tabs { css, open_tab, wait }
import ../helpers/visitor { fans_inside, number_in, visit }

with test_tabs

test "the scoreboard adds up the line, and counts the crowd in at that rate" {
  set_time_limit(8m)
  tab = visit().tab
  expect tab.texts(css(".equation > *")).join("") == "4+2+3+3+2+3=17"
  expect tab.texts(css(".walkway.marked")) == ["3", "3", "3", "2", "2", "4"]
  expect tab.count(css(".walkway")) == 26
  expect tab.texts(css(".goal")) == ["Goal 23"]
  expect tab.texts(css(".budget p")) == ["4 spare + 123 built = 127"]
  expect tab.texts(css(".arriving")) == ["17 got in"]

  tab.click("Pause")
  before = fans_inside(tab)
  wait(1s)
  expect fans_inside(tab) == before
  tab.click("Slow")
  wait(2s)
  expect fans_inside(tab) == before + 4 * 17

  tab.click("Village")
  expect tab.texts(css(".equation > *")).join("") == "3+2+4=9"
  expect tab.texts(css(".walkway")) == ["5/8", "4", "2", "3", "6/7", "3/5", "6/9"]
}

test "the scoreboard says why twelve got in, when the bridge has been narrowed to eleven" {
  set_time_limit(8m)
  town = visit().go_to(:one_bridge)
  wait(400ms)
  town.tab.press_in("Quay to Statue", "-")
  wait(2s)
  expect (town.equation(), town.tab.texts(css(".arriving"))[0]) == ("11=11", "12 got in")
  expect town.tab.has_text(css(".attendance"), "from a backlog")
}

test "as the widths go down and up, a backlog is named just while arrivals are over the flow" {
  set_time_limit(8m)
  tab = visit().go_to(:village).tab
  tab.click("Fast")
  var signs = Set<Int>()
  for key in ["-", "+"] {
    for name in ["Lower to Pond", "Market to Church", "Market to Pond"] {
      wait(200ms)
      tab.press_in(name, key)
      for _ in 0..8 {
        wait(200ms)
        excess = number_in(tab, ".arriving") - number_in(tab, ".equation strong")
        expect tab.has_text(css(".attendance"), "from a backlog") == (excess > 0)
        signs.add(excess.clamp(-1, 1))
      }
    }
  }

  expect signs.size == 3
}

test "with the only bridge closed, nothing is marked and those who are cut off are counted" {
  set_time_limit(8m)
  town = visit().go_to(:one_bridge)
  expect town.tab.count(css(".attendance em")) == 0
  town.tab.click("Fast")
  wait(400ms)
  for _ in 0..12 { town.tab.press_in("Quay to Statue", "-") }
  expect town.remark() == "There's no way through to the stadium, so everyone waits."
  expect town.budget() == "18 spare + 77 built = 95"
  expect town.tab.count(css(".walkway.marked")) == 0
  expect town.once_settled() == ("0", "0 got in")
  expect town.tab.texts(css(".attendance em")) is [count] and count.contains("cut off")
}

test "the scoreboard says how many lines tie, only where more than one does" {
  tab = open_tab("/")
  tab.click("The Ring")
  expect tab.count(css(".ties")) == 0
  for _ in 0..2 {
    tab.click("Show me")
    wait(5m)
  }

  expect tab.is_visible("The adviser can't get past 44 a beat from here.")
  expect tab.texts(css(".ties")) == ["1,024 lines tie"]
  tab.click("Village")
  expect tab.count(css(".ties")) == 0
}
