// What the toolbar shows. How it fits the window is in panels.tests.
import test_tabs { css }
import ../helpers/visitor { visit }

with test_tabs

test "a large pile shows 14 planks, and an empty one says that there's nothing to spare" {
  set_time_limit(2m)
  town = visit(address: "/#riverside/Quay-Statue=0/Mill-Chapel=0", has_gpu: false)
  expect (town.equation(), town.budget()) == ("2+3=5", "21 spare + 106 built = 127")
  expect town.tab.count(css(".planks i")) == 14
  town.tab.click("The Ring")
  expect town.tab.count(css(".planks i")) == 0
  expect town.tab.texts(css(".planks")) == ["Nothing to spare"]
}
