import test_tabs { BrowserTab, css, open_tab }
import ../sample { barrel, sample_book, tank }
import ../steps {
  balance, begin_round, begin_topping, errors, fill, levels, lines, problem, sample_balance,
  stored_book, successes, warnings,
}

with test_tabs

fn totals(tab: BrowserTab) -> List<Text> { tab.texts(css(".totals dd, .tally")) }

fn lost_labels(tab: BrowserTab) -> List<Text> { tab.texts(css(".lost-labels p")) }

test "a fill shows who gets what, and is saved and undone as one" {
  set_time_limit(120s)
  tab = open_tab("/")
  begin_round(tab, "Fill", [("From", "Tank 1")], ["Barrel 7", "Barrel 2", "Barrel 3", "Barrel 5"])
  expect lines(tab) == [
    "Barrel 2 225 L 0 L 225 L",
    "Barrel 3 0 L 0 L 225 L Skipped: full",
    "Barrel 5 7 L 0 L 225 L",
    "Barrel 7 83 L 0 L 83 L Part filled",
  ]
  expect totals(tab)
    == ["315 L", "0 L", "758 L", "0 L", "3 vessels worked, and 1 skipped. Part filled: Barrel 7."]
  tab.click("Save")
  expect successes(tab) == ["Saved the filling of 3 vessels from Tank 1."]
  expect levels(tab, ["Tank 1", "Barrel 7"]) == ["Empty", "83 L"]
  tab.click("Barrel 5")
  expect tab.texts(css(".by-year li"))[0] == "2026 96.88%"
  for control in ["Undo", "Cellar"] { tab.click(control) }
  expect levels(tab, ["Tank 1"]) == ["315 L"] and tab.is_disabled("Undo")

  begin_round(tab, "Fill", [("From", "Tank 1")], ["Barrel 1", "Barrel 3"])
  tab.click("Save")
  expect problem(tab) == "This round would move no wine between vessels."
}

test "a top-up's total has to cover the room, and be in the main vessel" {
  set_time_limit(120s)
  tab = open_tab("/")
  begin_round(
    tab,
    "Top up",
    [("From", "Tank 2"), ("Total liters used", "6.999")],
    ["Barrel 3", "Barrel 5"],
  )
  tab.click("Save")
  expect problem(tab)
    == "That's less than the room that the book shows in these vessels. Enter at least 7 L."
  fill(tab, [("From", "Topping keg"), ("Total liters used", "19")])
  tab.click("Save")
  expect problem(tab) == "Topping keg held only 18 L at that time, and this round takes 19 L."
  expect balance(tab) == sample_balance
  fill(tab, [("From", "Tank 2"), ("Total liters used", "7")])
  tab.click("Save")
  saved = stored_book(tab) else panic("it has been saved")
  expect saved.entries[49..].map(entry => (entry.work, entry.liters))
    == [(:top_up(tank(2), barrel(5)), 7)]
}

test "the least total is said before any save, and is written as the field would take it" {
  tab = open_tab("/")
  begin_round(tab, "Top up", [("From", "Tank 2"), ("Total liters used", "0")], ["Tank 3"])
  expect tab.has_text(css(".outlook [role=status]"), "Enter at least 1573.5 L.")
}

test "an emptying shares the lees by what each holds, and mustn't overflow the main vessel" {
  set_time_limit(120s)
  tab = open_tab("/")
  barrels: List<Str> = ["Barrel 3", "Barrel 5", "Barrel 8"]
  begin_round(tab, "Empty", [("Into", "Tank 5"), ("Total liters of lees", "10")], barrels)
  tab.click("Save")
  expect problem(tab)
    == "Tank 5 would overflow. It had room for only 925 L, and this round pours in 933 L."
  expect levels(tab, barrels) == ["225 L", "218 L", "500 L"]
  fill(tab, [("Into", "Tank 1")])
  expect lines(tab) == [
    "Barrel 3 222.613 L 2.387 L 0 L",
    "Barrel 5 215.689 L 2.311 L 0 L",
    "Barrel 8 494.698 L 5.302 L 0 L",
  ]
  expect totals(tab) == ["933 L", "10 L", "0 L", "1,248 L", "3 vessels worked."]
  expect lost_labels(tab) == ["Tank 1 would no longer hold Estate Carménère."]
  tab.click("Save")
  expect levels(tab, barrels + ["Tank 1"]) == ["Empty", "Empty", "Empty", "1,248 L"]

  // To rack, the same barrels are filled again.
  begin_round(tab, "Fill", [("From", "Tank 1")], ["Barrel 2"])
  tab.type("Start from an earlier round", "Dec 15, 2026: emptying of 3 vessels into Tank 1")
  tab.click("Save")
  expect levels(tab, barrels + ["Barrel 2", "Tank 1"])
    == ["225 L", "225 L", "500 L", "Empty", "298 L"]
  expect tab.texts(css(".barrel small")).count(text => text == "59.15% Carménère") == 3
  for control in ["Book", "Delete round 50"] { tab.click(control) }
  expect errors(tab)[0].contains("impossible. Barrel 3 would be full")
  expect tab.is_visible("Emptying round")
}

test "a backdated round is refused if a later entry needs its room, and warns once of a bottling" {
  set_time_limit(120s)
  tab = open_tab("/")
  begin_round(tab, "Fill", [("Date", "2026-07-01"), ("From", "Tank 2")], ["Tank 6", "Barrel 1"])
  tab.click("Save")
  expect problem(tab).ends_with("on Oct 6, 2026 impossible. Barrel 1 would be full at that time.")
  expect stored_book(tab) is none
  for control in ["Tick Barrel 1", "Tick Barrel 2"] { tab.click(control) }
  expect lines(tab) == ["Tank 6 280 L 0 L 2,500 L", "Barrel 2 225 L 0 L 225 L"]
  tab.click("Save")
  expect warnings(tab) == ["Gran Reserva 2025 fails its label, Estate Carménère."]
  tab.visit("/stops/bottles-40")
  expect tab.texts(css(".by-year li"))[0] == "2025 84%"

  for control in ["Book", "Correct round 40", "Tick Tank 6", "Save", "Cellar"] {
    tab.click(control)
  }

  expect tab.texts(css(".bottlings .verdict"))[1] == "Holds"
    and levels(tab, ["Tank 2"]) == ["1,825 L"]
  for control in ["Book", "Delete round 40", "Cellar"] { tab.click(control) }
  expect levels(tab, ["Tank 2"]) == ["2,050 L"] and stored_book(tab) == sample_book()
}

test "a round with a later date asks once, and isn't saved if its figures change meanwhile" {
  set_time_limit(120s)
  (tab, other) = (open_tab("/"), open_tab("/"))
  begin_round(tab, "Fill", [("Date", "2027-03-02"), ("From", "Tank 1")], ["Barrel 2", "Barrel 7"])
  tab.click("Save")
  expect tab.is_visible("Save this round for Mar 2, 2027?")
  steps.record(other, "Loss", [("From", "Tank 1"), ("Liters", "15")])
  tab.click("Save anyway")
  expect problem(tab) == "Another tab has changed this round's figures. Check them, and save again."
  expect lines(tab)[1] == "Barrel 7 75 L 0 L 75 L Part filled"
  for control in ["Save", "Save anyway"] { tab.click(control) }
  expect levels(other, ["Tank 1", "Barrel 2", "Barrel 7"]) == ["Empty", "225 L", "75 L"]

  // A correction that leaves the date doesn't ask again.
  for control in ["Book", "Correct round 51", "Tick Barrel 7", "Save"] { tab.click(control) }
  expect levels(other, ["Tank 1"]) == ["75 L"]
}

test "a top-up of all that match a search shares the evaporation by capacity" {
  set_time_limit(120s)
  tab = open_tab("/")
  begin_topping(tab)
  expect lines(tab) == [
    "Barrel 1 1.385 L 1.385 L 225 L",
    "Barrel 2 0 L 0 L 0 L Skipped: empty",
    "Barrel 3 1.385 L 1.385 L 225 L",
    "Barrel 4 1.385 L 1.385 L 225 L",
    "Barrel 5 8.385 L 1.385 L 225 L",
    "Barrel 6 1.384 L 1.384 L 225 L",
    "Barrel 7 0 L 0 L 0 L Skipped: empty",
    "Barrel 8 3.076 L 3.076 L 500 L",
  ]
  expect totals(tab) == ["17 L", "10 L", "1,625 L", "2,033 L", "6 vessels worked, and 2 skipped."]
  tab.click("Save")
  expect tab.texts(css(".barrel .level"))
    == ["225 L", "Empty", "225 L", "225 L", "225 L", "225 L", "Empty", "500 L"]
  expect levels(tab, ["Tank 2"]) == ["2,033 L"] and balance(tab)[3] == "390 L"
  expect tab.texts(css(".barrel small"))[2] == "99.38% Syrah"
}

test "in Chile, a round's liters are read and written as any others are" {
  set_time_limit(120s)
  tab = steps.open_in("es-CL", "/")
  begin_topping(tab)
  expect lines(tab)[7] == "Barrel 8 3.0760 L 3.0760 L 500 L" and totals(tab)[3] == "2033 L"
  fill(tab, [("Total liters used", "2.000")])
  tab.click("Save")
  expect problem(tab) == "2.000 could be two numbers. Write 2000 or 2."
}

test "a search keeps the ticks that it hides, and never ticks the main vessel or saves" {
  set_time_limit(120s)
  tab = open_tab("/")
  begin_round(tab, "Fill", [("From", "Tank 2"), ("Find vessels", " TANK ")], [])
  tab.click("Tick matches")
  fill(tab, [("Find vessels", "tank 1")])
  tab.press_in("Find vessels", "enter")
  expect tab.texts(css(".tick-count")) == ["5 ticked, 4 of them outside this search"]
  tab.click("Untick matches")
  expect tab.texts(css("dialog .line > :first-child")) == ["Tank 3", "Tank 4", "Tank 5", "Tank 6"]
  fill(tab, [("Find vessels", "")])
  tab.click("Untick all")
  expect tab.is_visible("Tick the vessels to work on.") and stored_book(tab) is none
}

test "forty new barrels are filled until the wine runs out, and two Undos bring back the sample" {
  set_time_limit(120s)
  tab = open_tab("/")
  tab.click("Add a vessel")
  fill(tab, [("Name", "Barrel 9"), ("How many", "40"), ("Capacity in liters", "225")])
  tab.click("Save")
  begin_round(tab, "Fill", [("From", "Tank 2"), ("Find vessels", "Barrel")], [])
  tab.click("Tick matches")
  for number in 1..=8 { tab.click("Tick Barrel {number}") }
  expect lines(tab).size == 40 and lines(tab)[39] == "Barrel 48 0 L 0 L 0 L Skipped: no wine left"
  tab.click("Save")
  expect tab.texts(css(".barrel .level"))[8..]
    == List.filled(9, Text("225 L")) + ["25 L"] + List.filled(30, Text("Empty"))
  expect levels(tab, ["Tank 2"]) == ["Empty"]
  for _ in 0..2 { tab.click("Undo") }
  expect stored_book(tab) == sample_book()
}

test "the form names a label that a wine would lose, and the round can still be saved" {
  set_time_limit(120s)
  tab = open_tab("/")
  begin_round(
    tab,
    "Top up",
    [("From", "Tinaja 2"), ("Total liters used", "2")],
    ["Barrel 3", "Barrel 4"],
  )
  expect lost_labels(tab) == ["Barrel 3 would no longer hold Estate Carménère."]
  fill(tab, [("Total liters used", "120")])
  expect lost_labels(tab) == [
    "Barrel 3 would no longer hold Estate Carménère.",
    "Barrel 4 would no longer hold House red.",
  ]
  fill(tab, [("Total liters used", "2")])
  tab.click("Save")
  expect levels(tab, ["Tinaja 2"]) == ["408 L"]
}

test "a label is lost only by the wine that's in the vessel just before the round" {
  set_time_limit(120s)
  tab = open_tab("/")

  // Barrel 2 last held a wine that passed, until June 9.
  begin_round(tab, "Fill", [("From", "Tinaja 2")], ["Barrel 2", "Tank 1"])
  expect lost_labels(tab) == ["Tank 1 would no longer hold Estate Carménère."]
  tab.click("Tick Tank 1")
  expect lost_labels(tab) == [] and lines(tab) == ["Barrel 2 225 L 0 L 225 L"]

  // Tank 6 passes on June 9 only once it has wine.
  for control in ["Tick Barrel 2", "Tick Tank 6"] { tab.click(control) }
  fill(tab, [("Date", "2026-06-09"), ("Order that day", "First")])
  expect lost_labels(tab) == [] and lines(tab) == ["Tank 6 540 L 0 L 540 L Part filled"]
  fill(tab, [("Order that day", "1")])
  expect lost_labels(tab) == ["Tank 6 would no longer hold Estate Carménère."]
}

test "a round's liters outlast other entries and a new note, and any other correction redoes them" {
  set_time_limit(120s)
  tab = open_tab("/")
  begin_topping(tab)
  tab.click("Save")
  steps.record(tab, "Loss", [("Date", "2026-12-01"), ("From", "Barrel 1"), ("Liters", "2")])
  expect levels(tab, ["Barrel 1"]) == ["223 L"] and balance(tab)[3] == "392 L"

  for control in ["Book", "Correct round 51"] { tab.click(control) }
  fill(tab, [("Note", "Monthly")])
  expect tab.value("Total liters used") == "17"
    and lines(tab)[0] == "Barrel 1 1.385 L 1.385 L 223 L"
  tab.click("Save")
  expect tab.has_text(css("tbody tr:first-child"), "Monthly")
  tab.click("Cellar")
  expect levels(tab, ["Barrel 1"]) == ["223 L"] and balance(tab)[3] == "392 L"

  for control in ["Book", "Correct round 51"] { tab.click(control) }
  fill(tab, [("Total liters used", "22")])
  expect lines(tab) == [
    "Barrel 1 3.8 L 1.8 L 225 L",
    "Barrel 3 1.8 L 1.8 L 225 L",
    "Barrel 4 1.8 L 1.8 L 225 L",
    "Barrel 5 8.8 L 1.8 L 225 L",
    "Barrel 6 1.8 L 1.8 L 225 L",
    "Barrel 8 4 L 4 L 500 L",
  ]
  for control in ["Save", "Cellar"] { tab.click(control) }
  expect tab.texts(css(".barrel .level"))
    == ["225 L", "Empty", "225 L", "225 L", "225 L", "225 L", "Empty", "500 L"]
  expect balance(tab)[3] == "395 L"
}

test "an open form follows another tab's entries, and can't undo its change to the round" {
  set_time_limit(120s)
  (tab, other) = (open_tab("/book"), open_tab("/book"))
  begin_round(tab, "Top up", [("From", "Tinaja 2"), ("Total liters used", "2")], ["Barrel 3"])
  steps.record(other, "Loss", [("Date", "2026-12-01"), ("From", "Tinaja 2"), ("Liters", "409")])
  expect tab.is_visible("Tinaja 2 held only 1 L at that time, and this round takes 2 L.")
  other.click("Undo")
  for control in ["Save", "Correct round 50"] { tab.click(control) }

  other.click("Correct round 50")
  fill(other, [("Total liters used", "3")])
  other.click("Save")
  tab.click("Save")
  expect problem(tab) == "Another tab has changed this round. Cancel, and open it again."
  other.click("Delete round 50")
  tab.click("Save")
  expect problem(tab) == "Another tab has deleted this round." and stored_book(tab) == sample_book()
}

test "a round that the browser has no room for isn't called saved" {
  set_time_limit(120s)
  tab = open_tab("/")
  tab.set_storage_full(true)
  begin_round(tab, "Fill", [("From", "Tank 1")], ["Barrel 2"])
  tab.click("Save")
  expect not tab.is_visible("Save") and levels(tab, ["Tank 1", "Barrel 2"]) == ["90 L", "225 L"]
  expect not tab.screen().contains("Saved")
  expect tab.has_text(css("main [role=alert]"), "This browser couldn't save your latest changes.")
}

test "a corrected round keeps its place in its own day, and goes last in any other" {
  set_time_limit(120s)
  tab = open_tab("/book")
  begin_round(
    tab,
    "Fill",
    [("Date", "2026-11-17"), ("Order that day", "First"), ("From", "Tank 1")],
    ["Barrel 2"],
  )
  for control in ["Save", "Correct round 47"] { tab.click(control) }
  fill(tab, [("Date", "2026-10-06"), ("Date", "2026-11-17")])
  for control in ["Save", "Correct round 47"] { tab.click(control) }
  fill(tab, [("Date", "2026-08-11")])
  tab.click("Save")
  expect tab.texts(css("tbody tr:has(.opener)"))
    == ["44 Aug 11, 2026 Fill round Tank 1 Barrel 2 225 L"]
}

test "a round's refusal goes as soon as anything is typed, even a note" {
  tab = open_tab("/")
  for control in ["Round", "Save"] { tab.click(control) }
  expect problem(tab) == "Choose the main vessel."
  fill(tab, [("Note", "N")])
  expect problem(tab) == ""
}

test "lees have to leave at least a milliliter to move" {
  set_time_limit(120s)
  tab = open_tab("/")
  begin_round(tab, "Empty", [("Into", "Tank 1"), ("Total liters of lees", "219")], ["Barrel 5"])
  reason = "Barrel 5 held only 218 L at that time, and its share of the loss would be 219 L."
  expect tab.texts(css(".outlook .alert")) == [reason]
  tab.click("Save")
  expect problem(tab) == reason
  fill(tab, [("Total liters of lees", "218")])
  expect tab.texts(css(".outlook .alert")) == ["This round would move no wine between vessels."]
  fill(tab, [("Total liters of lees", "217.999")])
  tab.click("Save")
  expect levels(tab, ["Tank 1", "Barrel 5"]) == ["315.001 L", "Empty"]
  expect balance(tab)[3] == "597.999 L"
}
