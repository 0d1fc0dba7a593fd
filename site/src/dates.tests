// An entry isn't saved with a date after today until the page has asked. Tests begin at 09:00 UTC
// on March 1, 2027.
import test_tabs { BrowserTab, css, open_tab }
import ./steps { balance, fill }

with test_tabs

fn question(tab: BrowserTab) -> Text { tab.texts(css("dialog:not(.editor) h2")).join(" ") }

fn decline(tab: BrowserTab) { tab.click(css("dialog:not(.editor) button", text: "Cancel")) }

test "a loss that's dated tomorrow is saved only once that has been accepted" {
  set_time_limit(120s)
  tab = open_tab("/")
  steps.record(tab, "Loss", [("Date", "2027-03-02"), ("From", "2"), ("Liters", "5")])
  expect question(tab) == "Save this entry for Mar 2, 2027?"
  decline(tab)
  expect ["Date", "From", "Liters"].map(field => tab.value(field)) == ["2027-03-02", "2", "5"]
  expect balance(tab)[3] == "380 L"
  for control in ["Save", "Save anyway"] { tab.click(control) }
  expect balance(tab)[3] == "385 L"

  for control in ["Book", "Correct entry 50"] { tab.click(control) }
  fill(tab, [("Note", "Lees")])
  tab.click("Save")
  expect question(tab) == "" and tab.has_text(css("tbody tr:first-child"), "Lees")

  steps.record(tab, "Loss", [("From", "2"), ("Liters", "1")])
  tab.click("Cellar")
  expect balance(tab)[3] == "386 L"
}
