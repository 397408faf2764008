// What a click, a tap or a drag does on the words that lie over the town.
import test_tabs { css }
import ../visitor { Visit, number_in, visit }

with test_tabs

fn middle_of(town: Visit, label: Str) -> (F64, F64) {
  box = town.tab.bounding_box(label)
  (box.x + box.width / 2.0, box.y + box.height / 2.0)
}

fn tap_at(town: Visit, at: (F64, F64)) {
  town.tab.finger_down(css("canvas"), at.0, at.1)
  town.tab.finger_up()
}

fn tap_on(town: Visit, label: Str) { tap_at(town, middle_of(town, label)) }

test "in a hunt, a tap on a name moves its plaza, and one on a label widens its walkway" {
  set_time_limit(8m)
  town = visit(390, 800, by_touch: true)
  town.tab.tap("Find the line")
  tap_on(town, "Market")
  expect town.remark() == "Your line crosses 26: the flow of 17, plus 9 unused, plus 0 coming back."
  expect town.budget() == "4 spare + 123 built = 127" and town.tab.is_disabled("Undo")
  tap_on(town, "Market")
  expect number_in(town.tab, ".equation strong") == 30
  tap_on(town, "North")
  expect town.remark() == "The stations stay behind your line, and the stadium beyond it."
  tap_on(town, "Central to Market")
  expect town.tab.texts("Central to Market") is [label] and label.ends_with("/7")
  expect town.budget() == "3 spare + 124 built = 127"
}

test "a walkway is drawn by a drag from one name to another, or by a tap on each" {
  set_time_limit(8m)
  town = visit(390, 800, by_touch: true).pause_at(:village)
  (from, to) = (middle_of(town, "Church"), middle_of(town, "Orchard"))
  town.tab.finger_down(css("canvas"), from.0, from.1)
  town.tab.finger_move(css("canvas"), to.0, to.1)
  town.tab.finger_up()
  expect town.tab.texts("Church to Orchard") == ["0/1"]
  expect (town.equation(), town.budget()) == ("3+2+4=9", "2 spare + 39 built = 41")

  town.tab.tap("Undo")
  expect not town.tab.is_visible("Church to Orchard")
  for name in ["Church", "Orchard"] { tap_on(town, name) }
  expect town.tab.texts("Church to Orchard") == ["0/1"]
}
