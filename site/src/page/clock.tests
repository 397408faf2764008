import test_tabs { css, open_tab }

with test_tabs

test "P goes on at whichever pace was paused, whether that was by the key or the button" {
  tab = open_tab("/")
  chosen = each("Slow", "Steady", "Fast")
  tab.click(chosen)
  clicks = each(0..=2)
  if clicks == 0 { tab.press("p") }
  for _ in 0..clicks { tab.click("Pause") }
  for next in ["Pause", chosen, "Pause", chosen] {
    expect tab.name_of(css("[aria-pressed=true]")) == next
    tab.press("p")
  }
}
