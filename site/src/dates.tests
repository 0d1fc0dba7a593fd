// No entry or round is saved with a date after today until the page has asked. Tests begin at 09:00
// UTC on March 1, 2027.
import json
import test_tabs { BrowserTab, css, open_tab, wait }
import ./sample { sample_book, tank }
import ./steps { balance, begin_round, fill, levels, open_copy, problem, stored_book }

with test_tabs

fn question(tab: BrowserTab) -> Text { tab.texts(css("dialog:not(.editor) h2")).join(" ") }

fn decline(tab: BrowserTab) { tab.click(css("dialog:not(.editor) button", text: "Cancel")) }

test "a loss that's dated tomorrow is saved only once that has been accepted" {
  set_time_limit(120s)
  tab = open_tab("/")
  steps.record(tab, "Loss", [("Date", "2027-03-02"), ("From", "Tank 2"), ("Liters", "5")])
  expect question(tab) == "Save this entry for Mar 2, 2027?"
  decline(tab)
  expect ["Date", "From", "Liters"].map(field => tab.value(field))
    == ["2027-03-02", "{tank(2)}", "5"]
  expect balance(tab)[3] == "380 L"
  for control in ["Save", "Save anyway"] { tab.click(control) }
  expect balance(tab)[3] == "385 L"

  for control in ["Book", "Correct entry 50"] { tab.click(control) }
  fill(tab, [("Note", "Lees")])
  tab.click("Save")
  expect question(tab) == "" and tab.has_text(css("tbody tr:first-child"), "Lees")

  steps.record(tab, "Loss", [("From", "Tank 2"), ("Liters", "1")])
  tab.click("Cellar")
  expect balance(tab)[3] == "386 L"
}

// Saves the open form. It has to ask just if `is_asked`, and save nothing before it's answered.
fn expect_saved(tab: BrowserTab, is_asked: Bool) {
  book = stored_book(tab)
  tab.click("Save")
  expect question(tab).starts_with("Save this entry for") == is_asked
  if is_asked {
    tab.press("escape")
    expect stored_book(tab) == book
    for control in ["Save", "Save anyway"] { tab.click(control) }
  }

  expect stored_book(tab) != book and not tab.is_visible("Save")
}

test "any entry asks just when it's given a date after the browser's own today" {
  set_time_limit(240s)
  (zone, today) = each(("Pacific/Honolulu", "2027-02-28"), ("Pacific/Kiritimati", "2027-03-01"))
  wines: List<(Str, Str)> = [("From", "Tank 2"), ("Into", "Tank 6"), ("Liters", "1")]
  (kind, fields) = each(
    ("Pressing", [("Field", "El Bajo"), ("Grape", "Syrah"), wines[1], wines[2]].list()),
    ("Transfer", wines),
    ("Top-up", wines),
    ("Loss", [wines[0], wines[2]].list()),
    ("Bottling", [wines[0], ("Name of the bottling", "Nuevo"), ("Bottles", "1")].list()),
  )
  tab = test_tabs.open_blank_tab()
  tab.set_time_zone(zone)
  tab.visit("/book")
  for control in ["Record", kind] { tab.click(control) }
  var saved_date = "2027-03-02"
  fill(tab, fields + [("Date", saved_date)])
  expect_saved(tab, true)

  for date in ["2027-03-02", "2207-01-08", "2027-03-01", "2027-02-28", "2027-03-01"] {
    tab.click("Correct entry 50")
    fill(tab, [("Date", date), ("Note", "From {saved_date} to {date}")])
    expect_saved(tab, date > today and date != saved_date)
    saved_date = date
  }
}

test "today is the day on which the form is saved, and not the one on which it was opened" {
  tab = open_tab("/")
  for control in ["Record", "Loss"] { tab.click(control) }
  fill(tab, [("Date", "2027-03-02"), ("From", "Tank 2"), ("Liters", "5")])
  wait(16h)
  expect_saved(tab, false)
}

test "a book with a later date opens unasked, but the bench's transfer on that date asks" {
  tab = open_tab("/book")
  saved = json.encode(sample_book()).replace("2026-11-17", "2207-01-08")
  open_copy(tab, saved)
  expect question(tab) == ""
  for control in ["Bench", "Record this transfer", "Save"] { tab.click(control) }
  expect question(tab) == "Save this entry for Jan 8, 2207?"
}

test "an entry that can't be saved is refused before the question, or after it if it has to be" {
  (tab, other) = (open_tab("/"), open_tab("/"))
  steps.record(tab, "Loss", [("Date", "2207-01-08"), ("From", "Tank 5"), ("Liters", "76")])
  expect question(tab) == "" and problem(tab) == "Tank 5 held only 75 L at that time."
  fill(tab, [("Liters", "75")])
  tab.click("Save")
  steps.record(other, "Loss", [("From", "Tank 5"), ("Liters", "30")])
  tab.click("Save anyway")
  expect problem(tab) == "Tank 5 held only 45 L at that time."
}

test "a round whose later date is declined keeps its date and ticks, and can then be accepted" {
  set_time_limit(120s)
  tab = open_tab("/")
  begin_round(tab, "Fill", [("Date", "2207-01-08"), ("From", "Tank 1")], ["Barrel 2", "Barrel 7"])
  tab.click("Save")
  expect question(tab) == "Save this round for Jan 8, 2207?"
  decline(tab)
  expect stored_book(tab) is none and tab.value("Date") == "2207-01-08"
  expect tab.is_checked("Tick Barrel 2") and tab.is_checked("Tick Barrel 7")
  for control in ["Save", "Save anyway"] { tab.click(control) }
  expect levels(tab, ["Tank 1", "Barrel 2", "Barrel 7"]) == ["Empty", "225 L", "90 L"]
}

test "a round that a later entry rules out is refused before the question" {
  set_time_limit(120s)
  tab = open_tab("/")
  steps.record(tab, "Loss", [("Date", "2207-01-09"), ("From", "Tank 1"), ("Liters", "100")])
  tab.click("Save anyway")
  begin_round(tab, "Fill", [("Date", "2207-01-08"), ("From", "Tank 1")], ["Barrel 2"])
  tab.click("Save")
  expect question(tab) == ""
  expect problem(tab)
    == "That would make the loss of 100 L from Tank 1 on Jan 9, 2207 impossible."
      + " Tank 1 would hold only 90 L at that time."
}
