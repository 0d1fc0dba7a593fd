import test_tabs { BrowserTab, css, open_tab }
import ../steps { fill }

with test_tabs

fn answer(tab: BrowserTab) -> List<Text> { tab.texts(css(".answer h2, .reason")) }

test "each wine's limit is set by the claim that it breaks first" {
  tab = open_tab("/")
  tab.click("Tank 6")
  tab.click("What can be added?")

  // 2100/2220 of Tank 6's 408 L is from 2025, and that's 85% of 454.054 L.
  expect answer(tab) == ["Up to 46.054 L", "A milliliter more, and the blend falls short on 2025."]
  expect tab.is_visible("Tank 2 holds 2,050 L, and Tank 6 has room for 2,092 L.")
  expect tab.texts(css(".limit"))[..6] == [
    "Up to 46.054 L", "Up to 37.081 L", "Up to 37.081 L", "Up to 37.081 L", "Not a drop",
    "Any amount",
  ]
  tab.click(css(".candidate strong", text: "Tank 3"))
  expect answer(tab)
    == ["Up to 37.081 L", "A milliliter more, and the blend falls short on Carménère."]
}

test "a wine that fails is told what would mend it" {
  // Barrel 4 has 225 L of Syrah, which may be only 15% of the blend.
  tab = open_tab("/bench?from=1")
  fill(tab, [("Wine to add to", "14"), ("Label to keep", "1")])
  expect answer(tab) == [
    "At least 1,275 L",
    "Barrel 4 falls short on Carménère as it is, and this wine can mend that.",
  ]
  expect tab.is_visible("Tank 1 holds 315 L, and Barrel 4 is full.")
  tab.click(css(".candidate strong", text: "Tank 2"))
  expect answer(tab)[0] == "No amount works"
}
