import test_tabs { BrowserTab, css, open_tab }
import ../steps { begin_round, begin_topping, open_copy }

with test_tabs

fn entries(tab: BrowserTab) -> List<Text> { tab.texts(css(".round-entries li")) }

fn newest_rows(tab: BrowserTab) -> List<Text> { tab.texts(css("tbody tr:nth-child(-n+2)")) }

test "a round is one row, which opens to list its entries" {
  set_time_limit(120s)
  tab = open_tab("/book")
  begin_round(
    tab,
    "Fill",
    [("From", "Tank 1"), ("Note", "New oak")],
    ["Barrel 2", "Barrel 3", "Barrel 5", "Barrel 7"],
  )
  tab.click("Save")
  expect newest_rows(tab) == [
    "50 Dec 15, 2026 Fill round Tank 1 3 vessels 315 L New oak",
    "49 Nov 17, 2026 Loss Barrel 5 7 L Evaporation",
  ]
  expect entries(tab) == []
  tab.click("Fill round")
  expect entries(tab) == [
    "Transfer of 225 L from Tank 1 to Barrel 2",
    "Transfer of 7 L from Tank 1 to Barrel 5",
    "Transfer of 83 L from Tank 1 to Barrel 7",
  ]
  tab.click("Undo")
  expect entries(tab) == [] and not tab.is_visible("Fill round")
  tab.click("Redo")
  expect tab.is_visible("Fill round")
}

test "a search finds a round by any vessel that's in it, and not by one that it skipped" {
  set_time_limit(120s)
  tab = open_tab("/book")
  begin_round(tab, "Empty", [("Into", "Tank 1")], ["Barrel 2", "Tinaja 1", "Topping keg"])
  tab.click("Save")
  expect newest_rows(tab)[0] == "50 Dec 15, 2026 Emptying round 2 vessels Tank 1 63 L"
  for (search, is_found) in [
    ("Tank 1", true), ("Tinaja 1", true), ("keg", true), ("Barrel 2", false),
  ] {
    tab.type("Search", search)
    expect tab.is_visible("Emptying round") == is_found
  }
}

test "a round is still one row after a reload, and in a copy that's opened again" {
  set_time_limit(120s)
  tab = open_tab("/book")
  begin_topping(tab)
  for control in ["Save", "Top-up round"] { tab.click(control) }
  listed = entries(tab)
  expect listed.size == 12
    and listed[6..8]
      == ["Loss of 1.385 L from Barrel 5", "Top-up of 8.385 L from Tank 2 to Barrel 5"]
  tab.reload()
  tab.click("Top-up round")
  expect entries(tab) == listed

  for control in ["Download", "Start over", "With an empty book", "Replace"] { tab.click(control) }
  open_copy(tab, tab.downloads()[0].body)
  tab.click("Top-up round")
  expect entries(tab) == listed
  expect newest_rows(tab)[0] == "50 Dec 15, 2026 Top-up round Tank 2 6 vessels 17 L"
}
