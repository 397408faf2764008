// Show me, outside a hunt.
import test_tabs { becomes_true, css, open_tab, wait }
import ../helpers/visitor { visit }

with test_tabs

test "Show me plays up to the goal, and gives way to the student" {
  tab = open_tab("/")
  tab.click("Village")
  tab.click("Show me")
  expect tab.texts(css(".equation strong")) == ["10"]
  tab.click("Undo")
  wait(10s)
  expect tab.texts(css(".equation strong")) == ["9"]

  tab.click("Show me")
  expect tab.is_visible("Stop")
  wait(1m)
  expect tab.texts(css(".equation strong, .goal")) == ["13", "Goal 13 met"]
  tab.click("Show me")
  expect tab.is_visible("The adviser can't get past 13 a beat from here.")

  // A town stays as it was left.
  tab.click("Riverside")
  expect tab.texts(css(".equation strong")) == ["17"]
  tab.click("Village")
  expect tab.texts(css(".equation strong")) == ["13"]
}

test "when Show me gives up short of the goal, it says to start over, and that works" {
  set_time_limit(8m)
  town = visit().pause_at(:one_bridge)
  for from in ["Statue", "Chapel"] { town.draw(from, "Mill") }
  for from in ["Statue", "Boathouse"] { town.draw(from, "Wharf") }
  town.tab.click("Show me")
  expect town.remark()
    == "The adviser can't get past 12 a beat from here. Start over, and it can reach the goal."

  for button in ["Start over", "Show me"] { town.tab.click(button) }
  expect becomes_true(2m, () => town.tab.texts(css(".goal")) == ["Goal 18 met"])
}
