// How an evening ends, as the page shows it.
import test_tabs { becomes_true, css, wait }
import ../helpers/colors { is_amber, is_red }
import ../helpers/visitor { Visit, fans_inside, visit }

with test_tabs

test "the stadium fills, there are fireworks, and the next evening begins" {
  set_time_limit(8m)
  town = visit()
  town.tab.click("Fast")
  expect becomes_true(40s, () => fans_inside(town.tab) == 80_000)
  expect town.remark().starts_with("Full house!")
  wait(400ms)
  town.look()
  expect town.colors_along((160, 61.5), (170, 61)).any(is_red)
  expect not town.colors_along((22, 11.8), (34, 10)).any(is_amber)

  // The second rocket bursts in green, over the park to the north.
  expect town.colors_along((172, 16), (181, 16)).any(it => it.g > 150 and it.g > it.b + 30)

  wait(15s)
  expect fans_inside(town.tab) == 0
}

// The village without Lower's walkway, just as its evening ends.
fn at_kick_off() -> Visit {
  town = visit().pause_at(:village)
  town.close("Lower to Pond")
  expect town.equation() == "3+2=5"
  town.tab.click("Fast")
  expect becomes_true(2m, () => town.remark().starts_with("Kick-off!"))
  town
}

test "the match starts without those who are cut off, and the next evening has a full house" {
  set_time_limit(12m)
  town = at_kick_off()
  beats = town.beats()
  expect town.remark()
    == "Kick-off! 79,148 got in within {beats} beats, and 852 were cut off. The next crowd is on its way."

  // It's said once, so a later remark stays.
  town.tab.press_in("Upper to Market", "+")
  wait(14s)
  expect town.remark().starts_with("Still 5 a beat.")
  expect (fans_inside(town.tab), town.beats()) == (79_148, beats)
  expect town.tab.texts(css(".attendance em")) == ["852 cut off ·"]
  expect town.tag_at("Lower") == "852 cut off"

  wait(2s)
  expect fans_inside(town.tab) == 0 and town.tab.count(css(".attendance em")) == 0
  expect town.tags().is_empty()
  expect becomes_true(2m, () => town.remark().starts_with("Full house!"))
  expect fans_inside(town.tab) == 80_000
}

test "a way that's opened in the match lets the evening go on, to a new remark and a whole match" {
  set_time_limit(12m)
  town = at_kick_off()
  beats = town.beats()
  wait(12s)

  // In a pause, the evening goes on and ends again without a beat.
  town.tab.click("Pause")
  town.draw("Lower", "Pond")
  wait(400ms)
  town.tab.click("Undo")
  wait(400ms)
  expect town.remark().starts_with("Kick-off! 79,148 got in within {beats} beats")

  town.tab.click("Fast")
  wait(12s)
  town.draw("Lower", "Pond")
  wait(5s)
  expect 79_148 < fans_inside(town.tab) < 80_000 and town.beats() != beats
  expect town.tags().is_empty()
  expect becomes_true(5s, () => town.remark().starts_with("Full house!"))
  wait(14s)
  expect fans_inside(town.tab) == 80_000
  wait(2s)
  expect fans_inside(town.tab) == 0
}
