// Playing by the keyboard.
import test_tabs { css, open_tab, wait }
import ../helpers/visitor { visit }

with test_tabs

test "the keyboard can do all that the pointer can" {
  set_time_limit(8m)
  town = visit()
  town.tab.click("One Bridge")
  town.tab.press_in("Quay to Statue", "+")
  expect town.remark() == "That walkway is as wide as one can be."
  town.tab.press_in("Quay to Statue", "-")
  expect town.equation() == "11=11"
  town.tab.press_in("Mill", "enter")
  town.tab.press_in("Chapel", "enter")
  town.tab.press_in("Mill to Chapel", "enter")
  expect town.equation() == "2+11=13"
  town.tab.press("ctrl+z")
  expect town.equation() == "1+11=12"
  town.tab.press("?")
  expect town.tab.is_visible("Why the line matters")
}

test "Escape lets go of a place, = widens a walkway, and Ctrl with a minus is left to the browser" {
  set_time_limit(8m)
  town = visit().pause_at(:village)
  for place in ["Church", "Orchard"] {
    town.tab.press_in(place, "enter")
    expect not town.tab.is_visible("Church to Orchard") and town.tab.is_disabled("Undo")
    town.tab.press("escape")
  }

  town.tab.press_in("Market to Church", "=")
  expect town.total() == 10
  town.tab.press_in("Market to Church", "ctrl+-")
  expect (town.total(), town.budget()) == (10, "2 spare + 39 built = 41")
  town.tab.press("ctrl+z")
  expect town.remark() == "Undone, and the flow is 9 a beat."
}

test "S starts Show me, and a second press stops it after its first move" {
  tab = open_tab("/")
  tab.click("Village")
  tab.press("s")
  expect tab.texts(css(".equation strong, .show-me")) == ["10", "Stop"]
  tab.press("s")
  expect tab.texts(css(".show-me")) == ["Show me"]
  wait(10s)
  expect tab.texts(css(".equation strong, .budget b")) == ["10", "2 spare"]
}
