// No change turns a bottling from Holds to Fails without a warning that names it.
import test_tabs { BrowserTab, css, open_tab }
import ./steps

with test_tabs

const gran_reserva = "Gran Reserva 2025 fails its label, Estate Carménère."

fn warnings(tab: BrowserTab) -> List<Text> {
  tab.texts(css(".toast[data-kind=warning]")).map(text => Text(text.replace("×", "").trim()))
}

fn record_forgotten_transfer(tab: BrowserTab, liters: Str) {
  steps.record(tab, "Transfer", [
    ("Date", "2026-07-01"),
    ("From", "2"),
    ("Into", "6"),
    ("Liters", liters),
  ])
}

// The share of 2025 in the bottling that's on the screen, and its own label's verdict.
fn vintage(tab: BrowserTab) -> List<Text> {
  [tab.texts(css(".by-year li"))[0], tab.texts(css(".labels summary .verdict"))[0]]
}

test "a forgotten transfer that spoils a bottling is saved, with a warning, and can be undone" {
  tab = open_tab("/stops/bottles-40")
  record_forgotten_transfer(tab, "280")
  expect vintage(tab) == ["2025 84%", "Fails"]
  expect tab.has_text(css(".toast[data-kind=success]"), "Saved the transfer of 280 L")
  expect warnings(tab) == [gran_reserva]
  tab.click("Undo")
  expect vintage(tab) == ["2025 94.59%", "Holds"]
}
