import test_tabs { BrowserTab, css, open_tab }
import ../sample { tank }
import ../steps { fill }

with test_tabs

fn answer(tab: BrowserTab) -> List<Text> { tab.texts(css(".answer h2, .reason")) }

test "each wine's limit is set by the claim that it breaks first" {
  tab = open_tab("/")
  tab.click("Tank 6")
  tab.click("What can be added?")

  // 2100/2220 of Tank 6's 408 L is from 2025, and that's 85% of 454.054 L.
  expect answer(tab) == ["Up to 46.054 L", "A milliliter more, and the blend falls short on 2025."]
  expect tab.is_visible("Tank 2 holds 2,050 L, and Tank 6 has room for 2,092 L.")
  expect tab.texts(css(".limit"))[..6] == [
    "Up to 46.054 L", "Up to 37.081 L", "Up to 37.081 L", "Up to 37.081 L", "Not a drop",
    "Any amount",
  ]
  tab.click(css(".candidate strong", text: "Tank 3"))
  expect answer(tab)
    == ["Up to 37.081 L", "A milliliter more, and the blend falls short on Carménère."]
}

test "a wine that fails is told what would mend it" {
  // Barrel 4 has 225 L of Syrah, which may be only 15% of the blend.
  tab = open_tab("/bench?from={tank(1)}")
  fill(tab, [("Wine to add to", "Barrel 4"), ("Label to keep", "Estate Carménère")])
  expect answer(tab) == [
    "At least 1,275 L",
    "Barrel 4 falls short on Carménère as it is, and this wine can mend that.",
  ]
  expect tab.is_visible("Tank 1 holds 315 L, and Barrel 4 is full.")
  tab.click(css(".candidate strong", text: "Tank 2"))
  expect answer(tab)[0] == "No amount works"
}

fn drawn(tab: BrowserTab, shape: Str, attribute: Str) -> Text {
  number = tab.attribute(css("figure:nth-child(2) {shape}"), attribute)?.to_float()
  (number else panic("that isn't drawn")).to_fixed(0)
}

test "a trial holds at the limit, and fails a milliliter past it" {
  tab = open_tab("/bench")
  expect tab.value("Liters to try") == "46.054"
  expect tab.texts(css(".share")) == ["93.46%", "85%", "100%"]
  expect tab.texts(css(".verdict")) == ["Holds", "Holds", "Holds"]

  // The dot is on the minimum's line, where the green ends, halfway across the chart.
  expect drawn(tab, "circle", "cy") == drawn(tab, "line", "y1")
  expect drawn(tab, "circle", "cx") == "120" and drawn(tab, ".holds", "width") == "120"

  // The share falls from 94.59% at y 18.57 to 77.17% at y 111.43, which puts 85% at 69.7.
  curve = tab.attribute(css("figure:nth-child(2) polyline"), "points") else ""
  expect curve.contains(" 120.0,69.7 ") and drawn(tab, "line", "y1") == "70"

  fill(tab, [("Liters to try", "46.055")])
  expect tab.texts(css(".verdict")) == ["Holds", "Fails", "Holds"]
  expect tab.texts(css(".by-year li")) == ["2025 84.99%", "2026 15%"]
}

test "nothing, or more than there is, can be tried but not recorded" {
  tab = open_tab("/bench")
  tab.type("Amount to try", "0")
  expect tab.texts(css(".share"))[1] == "94.59%" and tab.is_disabled("Record this transfer")
  fill(tab, [("Liters to try", "2051")])
  expect tab.texts(css(".share"))[1] == "15.69%" and tab.is_disabled("Record this transfer")
}

test "recording the limit leaves a wine that holds, and can take no more" {
  tab = open_tab("/bench")
  tab.click("Record this transfer")
  tab.click("Save")
  expect answer(tab)[0] == "Not a drop"
  expect tab.is_visible("Tank 2 holds 2,003.946 L, and Tank 6 has room for 2,045.946 L.")
  expect tab.texts(css(".verdict")) == ["Holds", "Holds", "Holds"]
  expect tab.is_disabled("Record this transfer")
}
