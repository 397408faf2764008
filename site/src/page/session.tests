// Moves, Undo, Start over, and going from one town to another.
import random
import test_tabs { css, open_tab, wait }
import ../adviser
import ../helpers/colors { is_line }
import ../helpers/visitor { visit }

with test_tabs

// This is README.md's example.
test "in Village, two clicks on Market to Church raise the flow, and a third makes the line leap" {
  set_time_limit(8m)
  town = visit(address: "/#village").go_to(:village)
  expect (town.equation(), town.budget()) == ("3+2+4=9", "3 spare + 38 built = 41")
  expect town.tab.texts("Church to Stadium") == ["3/5"]
  for flow in [10, 11] {
    town.drag((80, 23), (80, 23))
    expect town.remark()
      == "Up to {flow} a beat. The line stays where it is, since nowhere else is narrower."
  }

  town.drag((80, 23), (80, 23))
  expect (town.equation(), town.budget()) == ("5+2+4=11", "0 spare + 41 built = 41")
  expect town.remark()
    == "Still 11 a beat. Another set of walkways is just as narrow, and the line has leapt to it."
  expect town.tab.attribute("Church to Stadium", "aria-description")
    == "Carries 5 of 5, on the line"
}

test "a drag that narrows other walkways down to the same flow is called a leap" {
  set_time_limit(8m)
  town = visit(address: "/#village/Market-Church=4").go_to(:village)
  town.drag((108, 27.5), (80, 23))
  expect town.tab.attribute("Church to Stadium", "aria-description")
    == "Carries 4 of 4, on the line"
  expect town.tab.attribute("Market to Church", "aria-description") == "Carries 4 of 5"
  expect town.remark()
    == "Still 10 a beat. Another set of walkways is just as narrow, and the line has leapt to it."
  expect town.budget() == "2 spare + 39 built = 41" and town.tab.count(css(".ties")) == 0
}

test "moving width makes the line leap, and keeps the budget" {
  set_time_limit(8m)
  town = visit()
  for _ in 0..2 { town.drag((53.5, 39), (53.5, 39)) }
  expect town.equation() == "4+3+6+2+3=18"
  expect town.remark().starts_with("Still 18 a beat.")
  expect town.budget() == "2 spare + 125 built = 127"
  wait(3s)
  town.look()
  expect is_line(town.color(110, 46.5)) and not is_line(town.color(53.5, 39))

  town.drag((85, 15), (116, 14.5))
  expect (town.equation(), town.budget()) == ("5+3+6+2+3=19", "2 spare + 125 built = 127")
  town.drag((85, 15), (85, 28))
  expect town.budget() == "3 spare + 124 built = 127"
  town.tab.click("Undo")
  expect town.budget() == "2 spare + 125 built = 127"

  town.tab.click("Fast")
  wait(5s)
  expect town.tab.texts(css(".arriving")) == ["19 got in"]
  town.tab.click("Start over")
  expect town.equation() == "4+2+3+3+2+3=17"
}

test "the crowd walks on the widths shown, after a move, an undo, a fresh start or another town" {
  set_time_limit(8m)
  town = visit().go_to(:village)
  town.tab.click("Fast")
  for _ in 0..2 { town.tab.press_in("Market to Church", "-") }
  expect town.once_settled() == ("1+2+4=7", "7 got in")
  town.tab.click("Undo")
  expect town.once_settled() == ("2+2+4=8", "8 got in")
  town.tab.click("Start over")
  expect town.once_settled() == ("3+2+4=9", "9 got in")
  town.tab.click("Undo")
  town.tab.click("One Bridge")
  expect town.once_settled() == ("12=12", "12 got in")
  town.tab.click("Village")
  expect town.once_settled() == ("2+2+4=8", "8 got in")
}

test "Start over can still be undone after a look at another town" {
  tab = open_tab("/")
  tab.click("Show me")
  wait(1m)
  for button in ["Start over", "Village", "Riverside"] { tab.click(button) }
  tab.press("ctrl+z")
  expect tab.texts(css(".equation strong")) == ["23"]
}

// The model has a pile of positions for each town, with the current one on top.
test "through any run of moves, undos, fresh starts and towns, each town keeps its own past" {
  set_time_limit(2m)
  var rng = random.new(each(0..6)), lesson = Lesson.riverside
  var piles = Lesson.all.map(it => List.filled(1, Puzzle(it)))
  tab = open_tab("/")
  for _ in 0..60 {
    edit pile = piles[Int(lesson)]
    var next = copy pile[pile.size - 1]
    match rng.below(8) {
      0 => {
        tab.click("Start over")
        if next != Puzzle(lesson) { pile.push(Puzzle(lesson)) }
      }
      1 | 2 => {
        tab.press("ctrl+z")
        pile.truncate(max(pile.size - 1, 1))
      }
      3 | 4 => {
        lesson = Lesson.all[rng.below(Lesson.all.size)]
        tab.click(lesson.title)
      }
      else => {
        moves = adviser.improvement(next) else continue
        for button in ["Show me", "Stop"] { tab.click(button) }
        next.move(moves[0].from, moves[0].to)
        pile.push(next)
      }
    }

    past = piles[Int(lesson)]
    puzzle = past[past.size - 1]
    expect tab.texts(css(".equation b"))
      == puzzle.marked_in_order().map(id => "{puzzle.width_of(id)}")
    expect tab.texts(css(".budget b")) == ["{puzzle.flow.network.spare} spare"]
    expect tab.is_enabled("Undo") == (past.size > 1)

    // An introduction is true only of a town as it began.
    if tab.texts(css(".remark")) == [introduction(lesson)] { expect puzzle == Puzzle(lesson) }
  }
}

test "The Ring doesn't say that it has no width to spare, when it was left with some" {
  set_time_limit(8m)
  town = visit().go_to(:ring)
  town.tab.press_in("Clock to Terrace", "-")
  for title in ["Village", "The Ring"] { town.tab.click(title) }
  expect town.budget() == "1 spare + 87 built = 88"
  expect town.remark() == "This town is as you left it, at 19 a beat."
}
