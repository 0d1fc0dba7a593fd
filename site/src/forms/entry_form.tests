import test_tabs { css, open_tab }
import ../steps { balance, fill, open_in, problem, record_pressing, sample_balance, successes }

with test_tabs

test "a wine is pressed, blended and bottled, and is still there after a reload" {
  set_time_limit(120s)
  tab = open_tab("/")
  record_pressing(tab, "El Bajo", "carmenere", "Barrel 7", "300")
  steps.record(tab, "Transfer", [("From", "Tank 1"), ("Into", "Barrel 7"), ("Liters", "100")])
  steps.record(tab, "Loss", [("From", "Barrel 7"), ("Liters", "10")])
  steps.record(tab, "Top-up", [("From", "Topping keg"), ("Into", "Barrel 7"), ("Liters", "10")])
  steps.record(tab, "Bottling", [
    ("From", "Barrel 7"),
    ("Name of the bottling", "Joven"),
    ("Bottles", "400"),
  ])
  tab.reload()
  expect balance(tab) == ["11,020 L", "6,280 L", "4,350 L", "390 L"]
  tab.click("Joven")
  expect tab.texts(css(".by-grape li")) == ["Carménère 97.5%", "Syrah 2.5%"]
  expect tab.texts(css(".by-year li")) == ["2027 73.12%", "2025 26.87%"]
}

test "a mistake is explained, and the form keeps what was typed" {
  tab = open_tab("/")
  steps.record(tab, "Transfer", [("From", "Tank 5"), ("Liters", "75.5")])
  expect problem(tab) == "Choose the vessel that it went into."
  for (into, expected) in [
    ("Tank 5", "Choose two different vessels."),
    ("Barrel 2", "Tank 5 held only 75 L at that time."),
  ] {
    fill(tab, [("Into", into)])
    expect problem(tab) == ""
    tab.click("Save")
    expect problem(tab) == expected
  }

  tab.click("As much as possible")
  tab.click("Save")
  expect tab.texts(css(".tank .level"))[4] == "Empty"
    and tab.texts(css(".barrel .level"))[1] == "75 L"
}

test "a backdated loss can't take wine that a later entry used" {
  tab = open_tab("/")
  steps.record(tab, "Loss", [("Date", "2025-07-01"), ("From", "Tank 1"), ("Liters", "316")])
  expect problem(tab)
    == "That would make the transfer of 1,500 L from Tank 1 to Tank 6 on Jun 9, 2026 impossible."
      + " Tank 1 would hold only 1,499 L at that time."
  tab.click("Cancel")
  expect balance(tab) == sample_balance and tab.is_disabled("Undo")
}

test "an entry can be put before others of its day" {
  tab = open_tab("/")
  steps.record(tab, "Top-up", [
    ("Date", "2026-11-17"), ("Order that day", "2"), ("From", "Topping keg"), ("Into", "Barrel 5"),
    ("Liters", "7"),
  ])
  expect problem(tab).starts_with("Barrel 5 was full at that time. If some has evaporated")
  fill(tab, [("Order that day", "3")])
  tab.click("Save")
  expect tab.texts(css(".barrel .level"))[4] == "225 L"
}

test "a form that was abandoned starts afresh, and a double click saves once" {
  tab = open_tab("/")
  tab.click("Record")
  fill(tab, [("Liters", "99")])
  tab.press("escape")
  tab.click("Record")
  expect tab.value("Liters") == ""
  tab.click("Loss")
  fill(tab, [("From", "Tank 1"), ("Liters", "5")])
  tab.double_click("Save")
  tab.visit("/")
  expect balance(tab)[3] == "385 L"
}

test "an entry can be undone and redone" {
  tab = open_tab("/")
  steps.record(tab, "Loss", [("From", "Tank 1"), ("Liters", "5")])
  tab.click("Undo")
  expect balance(tab) == sample_balance
  tab.click("Redo")
  expect balance(tab)[3] == "385 L"
}

test "two tabs can't both draw the same wine, or undo each other's work" {
  (first, second) = (open_tab("/"), open_tab("/"))
  steps.record(first, "Loss", [("From", "Tank 5"), ("Liters", "5")])
  first.click("Record")
  fill(first, [("From", "Tank 5"), ("Into", "Barrel 2"), ("Liters", "70")])
  steps.record(second, "Loss", [("From", "Tank 5"), ("Liters", "30")])
  first.click("Save")
  expect problem(first) == "Tank 5 held only 40 L at that time."
  first.click("Cancel")
  expect first.is_disabled("Undo") and balance(first)[3] == "415 L"
}

test "an entry that the browser has no room for isn't called saved" {
  tab = open_tab("/")
  tab.set_storage_full(true)
  steps.record(tab, "Loss", [("From", "Tank 1"), ("Liters", "5")])
  expect successes(tab) == []
  expect tab.has_text(css("main [role=alert]"), "couldn't save") and balance(tab)[3] == "385 L"

  tab.set_storage_full(false)
  steps.record(tab, "Loss", [("From", "Tank 1"), ("Liters", "1")])
  expect successes(tab) == ["Saved the loss of 1 L from Tank 1."]
  tab.reload()
  expect balance(tab)[3] == "386 L"
}

test "in Chile, a transfer of 225 liters shows as 225, and its last digit can be changed" {
  tab = open_in("es-CL", "/book")
  tab.click("Correct entry 36")
  expect tab.value("Liters") == "225"
  for key in ["end", "backspace", "0"] { tab.press_in(test_tabs.role(:field, "Liters"), key) }
  tab.click("Save")
  tab.click("Cellar")
  expect tab.texts(css(".barrel .level"))[4] == "213 L"
  expect tab.texts(css(".tank .level"))[1] == "2055 L"
}

test "a correction shows its liters with no needless zeros and no thousands mark" {
  (number, figure) = each((31, "1500"), (43, "266.5"))
  tab = open_in("en-US", "/book")
  tab.click("Correct entry {number}")
  expect tab.value("Liters") == figure
}

test "as much as possible is written with no needless zeros, over whatever was typed" {
  tab = open_in("en-US", "/")
  tab.click("Record")
  fill(tab, [("From", "Tank 5"), ("Into", "Barrel 2"), ("Liters", each("", "abc", "75.00"))])
  tab.click("As much as possible")
  expect tab.value("Liters") == "75"
}

test "a bottling whose date is typed again stays ahead of that day's later blend" {
  tab = open_tab("/book")
  steps.record(tab, "Transfer", [
    ("Date", "2026-07-21"), ("From", "Tank 2"), ("Into", "Tank 6"), ("Liters", "275"),
  ])
  tab.click("Correct entry 40")
  fill(tab, [("Date", "2026-07-22"), ("Date", "2026-07-21")])
  tab.click("Save")
  tab.click("Cellar")
  expect tab.texts(css(".bottlings .verdict")) == ["Holds", "Holds", "Fails"]
}

test "a correction that's changed and put back, in any field, leaves the book as it was" {
  set_time_limit(120s)
  vessels: List<(Str, Str)> = [("From", "Tank 3"), ("Into", "Tank 4")]
  (number, own_fields) = each(
    (29, [("Field", "El Bajo"), ("Grape", "Merlot"), ("Harvest year", "2020"), vessels[1]].list()),
    (37, vessels + [("Order that day", "0"), ("Liters", "1")]),
    (
      40,
      [vessels[0], ("Label", "Single-field Cabernet"), ("Size", "magnum"), ("Bottles", "1")].list(),
    ),
    (47, [vessels[0], ("Order that day", "2"), ("Liters", "1")].list()),
    (48, vessels + [("Liters", "1")]),
  )
  tab = open_tab("/book")
  for (label, other) in own_fields + [("Date", "2026-06-09"), ("Date", ""), ("Note", "Racked")] {
    tab.click("Correct entry {number}")
    field = test_tabs.role(:field, label)
    own = tab.value(field)
    fill(tab, [(label, other)])
    tab.type(field, own)
    tab.click("Save")
    expect not tab.is_visible("Save") and tab.is_disabled("Undo")
  }
}

test "the browser asks before it drops entries that couldn't be saved, and at no other time" {
  tab = open_tab("/")
  steps.record(tab, "Loss", [("From", "Tank 1"), ("Liters", "1")])
  tab.reload()
  tab.set_storage_full(true)
  steps.record(tab, "Loss", [("From", "Tank 1"), ("Liters", "5")])
  tab.click("Book")
  expect tab.is_visible("Download") and tab.browser_messages().is_empty()
  tab.reload()
  expect tab.browser_messages() == ["Leave site?"]

  steps.record(tab, "Loss", [("From", "Tank 1"), ("Liters", "5")])
  tab.set_storage_full(false)
  steps.record(tab, "Loss", [("From", "Tank 1"), ("Liters", "5")])
  tab.reload()
  expect tab.browser_messages() == ["Leave site?"]
}
