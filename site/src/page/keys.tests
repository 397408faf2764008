// Playing by the keyboard.
import test_tabs
import ../helpers/visitor { visit }

with test_tabs

test "the keyboard can do all that the pointer can" {
  set_time_limit(8m)
  town = visit()
  town.tab.click("One Bridge")
  town.tab.press_in("Quay to Statue", "+")
  expect town.remark() == "That walkway is as wide as one can be."
  town.tab.press_in("Quay to Statue", "-")
  expect town.equation() == "11=11"
  town.tab.press_in("Mill", "enter")
  town.tab.press_in("Chapel", "enter")
  town.tab.press_in("Mill to Chapel", "enter")
  expect town.equation() == "2+11=13"
  town.tab.press("ctrl+z")
  expect town.equation() == "1+11=12"
  town.tab.press("?")
  expect town.tab.is_visible("Why the line matters")
}
