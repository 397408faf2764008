import test_tabs { BrowserTab, css, open_tab, wait }
import ../helpers/visitor { Visit, fans_inside, visit }
import ../lessons { introduction }

with test_tabs

const cant_open = "That link can't be opened."

const unusable: List<Text> = [
  "paris",
  "village/Market-Castle=2",
  "village/Market-Pond=two",
  "village/Market-Pond=1/market-pond=3",
  "village/Market-Church=7",
  "village/Market-Church=4.",
  "village/Pond-Market=1",
  "village/%E0%zz",
]

fn town_of(town: Visit) -> Text { town.tab.texts(css("[role=tab][aria-selected=true]"))[0] }

test "a link opens a town with nothing to undo, and opens it again after a reload" {
  set_time_limit(8m)
  address = "/#village/Market-Church=5/Market-Pond=3"
  town = visit(address: address)
  expect (town_of(town), town.equation()) == ("Village", "8+4=12")
  expect town.tab.texts(css(".ties, .arriving")) == ["5 lines tie", "12 got in"]
  expect town.budget() == "0 spare + 41 built = 41"
  expect town.remark() == "Opened from a link, at 12 a beat." and town.tab.is_disabled("Undo")

  town.tab.click("Start over")
  expect (town.total(), town.budget()) == (9, "3 spare + 38 built = 41")
  for button in ["The Ring", "Show me", "How to play", "Close"] { town.tab.click(button) }
  expect town_of(town) == "The Ring" and town.tab.address() == address
  town.tab.reload()
  expect (town_of(town), town.total()) == ("Village", 12)
}

test "capitals and the order of the walkways don't matter, nor a character that has been escaped" {
  tab = open_tab(
    each(
      "/#RING/circus-statue=2/Statue-Stadium=5",
      "/#ring/Statue-Stadium=5/Circus-Statue=2",
      "/#ring/Statue-Stadium%3D5/Circus-Statue%3D2",
    )
  )
  expect tab.texts(css(".budget p, .remark"))
    == ["0 spare + 88 built = 88", "Opened from a link, at 21 a beat."]
}

test "a link draws one walkway and closes another" {
  set_time_limit(8m)
  town = visit(address: "/#one-bridge/Mill-Chapel=3/Wharf-Quay=0")
  expect town.tab.texts("Mill to Chapel") == ["3"]
  expect town.tab.is_visible("Mill to Quay") and not town.tab.is_visible("Wharf to Quay")
  expect (town.equation(), town.budget()) == ("3+12=15", "6 spare + 89 built = 95")
}

test "pasting a link that can't be used changes nothing but the remark" {
  set_time_limit(8m)
  town = visit()
  town.tab.press_in("Market to Quay", "+")
  town.tab.click("Fast")
  wait(1s)
  town.tab.click("Pause")
  crowd = (fans_inside(town.tab), town.beats())
  for ending in unusable {
    for _ in 0..2 { town.tab.press("l") }
    town.paste(ending)
    wait(400ms)
    expect (town.remark(), town_of(town), town.total()) == (cant_open, "Riverside", 18)
    expect (fans_inside(town.tab), town.beats()) == crowd
  }

  town.tab.click("Undo")
  expect town.total() == 17
}

test "loading a link that can't be used gives Riverside as it begins" {
  tab = open_tab("/#{each(unusable)}")
  expect tab.texts(css(".equation strong, .budget p, .remark"))
    == ["17", "4 spare + 123 built = 127", cant_open]
}

test "going Back from a link that was refused opens the one before it again" {
  set_time_limit(8m)
  town = visit(address: "/#village/Market-Church=4")
  town.tab.press_in("Market to Church", "+")
  town.paste("paris")
  expect (town.remark(), town.total()) == (cant_open, 11)
  town.tab.back()
  expect town.remark() == "Opened from a link, at 10 a beat." and town.tab.is_disabled("Undo")
  expect town.budget() == "2 spare + 39 built = 41"
}

test "an empty ending is no link" {
  tab = open_tab("/#")
  expect tab.texts(css(".remark")) == [introduction(:riverside)]
  tab.visit("/#village/Market-Church=4")
  tab.click("Start over")
  tab.visit("/#")
  expect tab.texts(css(".equation strong, .remark")) == ["9", introduction(:village)]
  expect tab.is_enabled("Undo")
}

test "a link that's pasted in a hunt begins a new one" {
  set_time_limit(8m)
  town = visit().pause_at(:village)
  town.tab.press_in("Lower to Pond", "-")
  town.tab.click("Find the line")
  town.click_on("Market")
  town.paste("village/Market-Church=4")
  expect town.tab.texts("Lower to Pond") == ["4/4"] and town.tab.is_disabled("Undo")
  expect town.tab.texts(css(".flow-rate, .budget b")) == ["Flow 10", "2 spare"]
  expect town.equation() == "8+4=12" and town.tab.texts(css(".behind")) == ["Upper", "Lower"]
  expect town.remark().starts_with("Click or tap a plaza") and town.tab.count(css(".marked")) == 0
}

test "a link starts the evening afresh in the town that's open, and leaves none of its tags" {
  set_time_limit(8m)
  town = visit().pause_at(:village)
  fresh = (fans_inside(town.tab), town.beats())
  town.close("Lower to Pond")
  town.tab.click("Fast")
  wait(1s)
  town.tab.click("Pause")
  expect town.tags().size == 1 and town.beats() != fresh.1

  // No frame has come since the paste.
  town.paste("village")
  expect town.tags().is_empty()
  wait(600ms)
  expect (fans_inside(town.tab), town.beats()) == fresh
}

test "a link stops Show me, even if it has the same widths, and one that can't be used doesn't" {
  tab = open_tab("/#village")
  tab.click("Show me")
  tab.visit("/#paris")
  expect tab.is_visible("Stop") and tab.texts(css(".equation strong")) == ["10"]
  tab.visit("/#village/Market-Church=4")
  expect tab.is_visible("Show me")
  wait(1m)
  expect tab.texts(css(".remark")) == ["Opened from a link, at 10 a beat."]
}

test "a link replaces its own town as that was left, and the other towns keep their past" {
  tab = open_tab("/")
  for button in ["Village", "Show me", "Stop", "Riverside", "Show me", "Stop"] { tab.click(button) }
  tab.visit("/#village/Lower-Pond=0")
  expect tab.is_disabled("Undo")
  tab.click("Riverside")
  expect tab.texts(css(".equation strong")) == ["18"] and tab.is_enabled("Undo")
  tab.click("Village")
  expect tab.texts(css(".equation strong")) == ["5"] and tab.is_disabled("Undo")
}

test "a link lets go of a place that's in hand, which the next town may not have" {
  set_time_limit(8m)
  town = visit()
  town.tab.press_in("Terrace", "enter")
  town.paste("village")
  wait(400ms)
  town.draw("Church", "Orchard")
  expect town.tab.is_visible("Church to Orchard") and town.budget() == "2 spare + 39 built = 41"
}

test "pasting the link that's already in the address opens it again" {
  tab = open_tab("/#village/Market-Church=4")
  for button in ["Start over", "Fast"] { tab.click(button) }
  tab.visit("/#village/Market-Church=4")
  expect tab.texts(css(".equation strong")) == ["10"] and tab.is_disabled("Undo")

  // A reload would have changed the pace.
  expect tab.attribute("Fast", "aria-pressed") == "true"
}

// The link that was copied, from its path on.
fn copied_address(tab: BrowserTab) -> Text {
  whole = tab.copied() else panic("nothing was copied")
  (scheme, some(rest)) = whole.cut_text("://") else panic("the link has no scheme")
  (host, some(path)) = rest.cut('/') else panic("the link has no path")
  expect scheme is "http" | "https" and not host.is_empty()
  "/{path}"
}

test "Copy link copies the whole link, leaves the address alone, and opens in another tab" {
  set_time_limit(8m)
  town = visit().pause_at(:village)
  town.tab.press_in("Market to Church", "+")
  town.draw("Church", "Orchard")
  for key in ["+", "-"] { town.tab.press_in("Pond to Orchard", key) }
  town.tab.click("Copy link")
  expect town.remark() == "Link copied." and town.tab.address() == "/"
  address = copied_address(town.tab)
  expect address == "/#village/Market-Church=4/Church-Orchard=1"
  expect town.tab.count(css("dialog")) == 0

  town.tab.click("Wrong Way")
  town.tab.click("Copy link")
  expect copied_address(town.tab) == "/#wrong-way"
  expect open_tab(address).texts(css(".budget b, .remark"))
    == ["1 spare", "Opened from a link, at 10 a beat."]
}

test "a copied link keeps the address's query, and nothing of its old ending or of a hunt" {
  tab = open_tab("/?class=7b#RING/Statue-Stadium=5")
  for button in ["One Bridge", "Find the line", "Copy link"] { tab.click(button) }
  expect copied_address(tab) == "/?class=7b#one-bridge"
  expect tab.attribute("Find the line", "aria-pressed") == "true"
}

data RefusingCopier {}

RefusingCopier is Copier {
  fn write(self, _text: Str) -> Copier.write { :refused }
}

test "a link that the browser won't copy is shown" with Copier = RefusingCopier {} {
  tab = open_tab("/#village")
  for button in ["Show me", "Copy link"] { tab.click(button) }
  expect tab.texts(css(".remark")) == ["This browser wouldn't copy the link."]

  // Show me goes on, with remarks of its own.
  wait(1m)
  shown = tab.value("Link")
  expect shown.starts_with("http") and shown.ends_with("/#village/Market-Church=4")
  expect tab.is_focused("Link")
  tab.click("Close")
  expect tab.count(css("dialog")) == 0 and tab.texts(css(".equation strong")) == ["13"]

  // Once another link has been pasted, the one that's shown would be for the wrong town.
  tab.click("Copy link")
  expect tab.count(css("dialog")) == 1
  tab.visit("/#ring")
  expect tab.count(css("dialog")) == 0
}

test "the help explains links, with one that opens" {
  tab = open_tab("/")
  tab.click("How to play")
  expect tab.has_text(css("dialog"), "Copy link")
  expect open_tab("/{tab.texts(css("dialog code"))[0]}").texts(css(".remark"))
    == ["Opened from a link, at 12 a beat."]
}
