// A vessel is retired by giving it a last day. Tests begin at 09:00 UTC on March 1, 2027.
import test_tabs { BrowserTab, css, open_tab }
import time { Date }
import ./steps { fill, give_last_day, problem, stored_book }

with test_tabs

fn saved_last_day(tab: BrowserTab, id: Int) -> Date? { stored_book(tab)?.vessel(id)?.last_day }

test "a last day can't be before the vessel's latest entry, or after today" {
  tab = open_tab("/")
  give_last_day(tab, "Barrel 2", "2025-05-01")
  expect problem(tab) == "Its latest entry is on Jun 9, 2026, so its last day can't be before that."
  fill(tab, [("Last day", "2027-03-02")])
  tab.click("Save")
  expect problem(tab) == "Its last day can't be after today." and stored_book(tab) is none
  fill(tab, [("Last day", "2026-06-09")])
  tab.click("Save")
  expect saved_last_day(tab, 12) == Date.of(2026, 6, 9)
}

test "today is the browser's own" {
  (zone, is_saved) = each(("Pacific/Honolulu", false), ("Pacific/Kiritimati", true))
  tab = test_tabs.open_blank_tab()
  tab.set_time_zone(zone)
  tab.visit("/")
  give_last_day(tab, "Barrel 2", "2027-03-01")
  expect (saved_last_day(tab, 12) is not none) == is_saved
}

test "a barrel that holds wine is retired only once that has been accounted for" {
  tab = open_tab("/")
  give_last_day(tab, "Barrel 4", "2026-12-01")
  expect problem(tab) == "It still holds 225 L. Record where that went before you retire it."
  tab.click("Cancel")
  steps.record(tab, "Loss", [("Date", "2026-12-01"), ("From", "14"), ("Liters", "225")])
  give_last_day(tab, "Barrel 4", "2026-12-01")
  for control in ["Book", "Delete entry 50"] { tab.click(control) }
  expect tab.texts(css(".toast[data-kind=error]"))[0]
    .starts_with("That would leave 225 L in Barrel 4, which is retired. Clear its last day first.")
  tab.click("Cellar")
  expect steps.balance(tab) == ["10,720 L", "6,065 L", "4,050 L", "605 L"]
}

test "a new vessel has no last day, and renaming a retired one keeps its own" {
  tab = open_tab("/")
  tab.click("Add a vessel")
  expect not tab.is_visible("Last day")
  tab.click("Cancel")
  give_last_day(tab, "Barrel 2", "2026-06-30")
  tab.click("Edit vessel")
  expect tab.is_visible("Last day")
  fill(tab, [("Name", "Sold barrel")])
  tab.click("Save")
  expect tab.texts(css("h1")) == ["Sold barrel"] and saved_last_day(tab, 12) == Date.of(2026, 6, 30)
}
