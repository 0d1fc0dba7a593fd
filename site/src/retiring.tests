// A vessel is retired by giving it a last day. Tests begin at 09:00 UTC on March 1, 2027.
import random
import test_tabs { BrowserTab, css, open_tab }
import time { Date }
import ./rules/entry { Work }
import ./sample { barrel, sample_book, tank }
import ./steps {
  begin_round, errors, fill, give_last_day, levels, lines, open_copy, problem, stored_book,
}

with test_tabs

fn saved_last_day(tab: BrowserTab, id: Int) -> Date? { stored_book(tab)?.vessel(id)?.last_day }

test "a last day can't be before the vessel's latest entry, or after today" {
  tab = open_tab("/")
  give_last_day(tab, "Barrel 2", "2025-05-01")
  expect problem(tab) == "Its latest entry is on Jun 9, 2026, so its last day can't be before that."
  fill(tab, [("Last day", "2027-03-02")])
  tab.click("Save")
  expect problem(tab) == "Its last day can't be after today." and stored_book(tab) is none
  fill(tab, [("Last day", "2026-06-09")])
  tab.click("Save")
  expect saved_last_day(tab, barrel(2)) == Date.of(2026, 6, 9)
}

test "today is the browser's own" {
  (zone, is_saved) = each(("Pacific/Honolulu", false), ("Pacific/Kiritimati", true))
  tab = test_tabs.open_blank_tab()
  tab.set_time_zone(zone)
  tab.visit("/")
  give_last_day(tab, "Barrel 2", "2027-03-01")
  expect (saved_last_day(tab, barrel(2)) is not none) == is_saved
}

test "a barrel that holds wine is retired only once that has been accounted for" {
  tab = open_tab("/")
  give_last_day(tab, "Barrel 4", "2026-12-01")
  expect problem(tab) == "It still holds 225 L. Record where that went before you retire it."
  tab.click("Cancel")
  steps.record(tab, "Loss", [("Date", "2026-12-01"), ("From", "Barrel 4"), ("Liters", "225")])
  give_last_day(tab, "Barrel 4", "2026-12-01")
  for control in ["Book", "Delete entry 50"] { tab.click(control) }
  expect errors(tab)
    == ["That would leave 225 L in Barrel 4, which is retired. Clear its last day first."]
  tab.click("Cellar")
  expect steps.balance(tab) == ["10,720 L", "6,065 L", "4,050 L", "605 L"]
}

test "a new vessel has no last day, and renaming a retired one keeps its own" {
  tab = open_tab("/")
  tab.click("Add a vessel")
  expect not tab.is_visible("Last day")
  tab.click("Cancel")
  give_last_day(tab, "Barrel 2", "2026-06-30")
  tab.click("Edit vessel")
  expect tab.is_visible("Last day")
  fill(tab, [("Name", "Sold barrel")])
  tab.click("Save")
  expect tab.texts(css("h1")) == ["Sold barrel"]
    and saved_last_day(tab, barrel(2)) == Date.of(2026, 6, 30)
}

fn shown(tab: BrowserTab) -> List<Text> { tab.texts(css(".vessels strong")) }

fn shown_on(tab: BrowserTab, day: Str) -> List<Text> {
  tab.visit("/?day={day}")
  shown(tab)
}

// Opens the list of retired vessels, and reads it.
fn open_retired(tab: BrowserTab) -> List<Text> {
  expect not tab.is_visible(css(".retired li"))
  tab.click(css(".retired summary"))
  tab.texts(css(".retired li > div"))
}

test "a retired barrel moves to the list and keeps its past, and one Undo brings it back" {
  set_time_limit(120s)
  tab = open_tab("/")
  give_last_day(tab, "Barrel 2", "2026-06-30")
  tab.click("Cellar")
  expect shown(tab).size == 16 and not shown(tab).has("Barrel 2")
  expect open_retired(tab) == ["Barrel 2 Last day Jun 30, 2026"]
  expect steps.balance(tab) == steps.sample_balance
  for (position, day, is_shown) in [("17", "Jun 16, 2026", true), ("18", "Jul 21, 2026", false)] {
    tab.type("Day", position)
    expect tab.texts(css(".timeline strong")) == [day] and shown(tab).has("Barrel 2") == is_shown
  }

  tab.click("Gran Reserva 2025")
  expect tab.texts(css(".labels summary"))[0] == "Estate Carménère Holds"
  tab.click("List the flows")
  expect tab.texts(css(".flows li")).any(flow => flow.ends_with("from Barrel 2 to Tank 6"))
  tab.click("Book")
  expect tab.texts(css("tbody tr")).any(row => row.starts_with("33 ") and row.contains("Barrel 2"))

  for control in ["Undo", "Cellar"] { tab.click(control) }
  expect shown(tab).size == 17 and tab.count(css(".retired")) == 0 and tab.is_disabled("Undo")
}

test "Cellar shows a vessel on its last day, and not after" {
  tab = open_tab("/")
  give_last_day(tab, "Barrel 2", "2026-06-09")
  for (day, is_shown) in [("2026-06-09", true), ("2026-06-10", false), ("2026-06-16", false)] {
    expect shown_on(tab, day).has("Barrel 2") == is_shown
  }
}

test "Cellar opens without a vessel whose last day is after the book's last entry" {
  tab = open_tab("/")
  give_last_day(tab, "Barrel 7", "2026-12-01")
  tab.click("Cellar")
  expect not shown(tab).has("Barrel 7") and shown_on(tab, "2026-10-06").has("Barrel 7")
}

test "a retired barrel keeps its name, outlasts a reload and a copy, and returns to its place" {
  set_time_limit(120s)
  tab = open_tab("/")
  give_last_day(tab, "Barrel 2", "2026-06-30")
  for control in ["Cellar", "Add a vessel"] { tab.click(control) }
  fill(tab, [("Name", "Barrel 2")])
  tab.click("Save")
  expect problem(tab) == "Another vessel has that name."
  tab.reload()
  expect shown(tab).size == 16 and open_retired(tab) == ["Barrel 2 Last day Jun 30, 2026"]

  for control in ["Book", "Download"] { tab.click(control) }
  other = open_tab("/book", browser: "laptop")
  open_copy(other, tab.downloads()[0].body)
  other.click("Cellar")
  expect shown(other).size == 16 and open_retired(other) == ["Barrel 2 Last day Jun 30, 2026"]

  other.click("Edit Barrel 2")
  fill(other, [("Last day", "")])
  other.click("Save")
  expect other.texts(css(".barrel strong"))[..3] == ["Barrel 1", "Barrel 2", "Barrel 3"]
  expect other.count(css(".retired")) == 0 and stored_book(other) == sample_book()
}

test "an open form can't undo another tab's retiring of its vessel, or bringing it back" {
  set_time_limit(120s)
  (tab, other) = (open_tab("/"), open_tab("/"))
  changed = "Another tab has changed this vessel. Cancel, and open it again."
  tab.click("Add a vessel")
  fill(tab, [("Name", "El Huevo")])
  for control in ["Save", "El Huevo"] { tab.click(control) }
  other.click("El Huevo")
  fill(other, [("Last day", "2026-12-01")])
  other.click("Save")
  tab.click("Save")
  expect problem(tab) == changed

  tab.click("Cancel")
  expect open_retired(tab) == ["El Huevo Last day Dec 1, 2026"] and tab.is_disabled("Undo")
  tab.click("Edit El Huevo")
  other.click("Undo")
  tab.click("Save")
  expect problem(tab) == changed and shown(other).has("El Huevo")
}

test "a cellar whose vessels are all retired says so, and an unused one can still be removed" {
  tab = open_tab("/")
  for control in ["start your own book", "Replace", "Add a vessel"] { tab.click(control) }
  fill(tab, [("Name", "El Huevo")])
  for control in ["Save", "El Huevo"] { tab.click(control) }
  fill(tab, [("Last day", "2027-03-01")])
  tab.click("Save")
  expect tab.texts(css("main .empty")) == ["Every vessel has been retired."]
  expect open_retired(tab) == ["El Huevo Last day Mar 1, 2027"]
  for control in ["Edit El Huevo", "Remove"] { tab.click(control) }
  expect stored_book(tab)?.vessels.size == 0 and tab.count(css(".retired")) == 0
}

fn offers(tab: BrowserTab, name: Str) -> Int {
  tab.texts(css("dialog option")).count(option => option.starts_with("{name} ("))
}

test "an entry's form offers a vessel up to its last day, and says why it can't be used later" {
  set_time_limit(120s)
  tab = open_tab("/")
  give_last_day(tab, "Barrel 7", "2026-12-01")
  book = stored_book(tab)
  tab.click("Record")
  fill(tab, [("Date", "2026-12-01"), ("From", "Tank 2"), ("Into", "Barrel 7"), ("Liters", "10")])
  expect offers(tab, "Barrel 7") == 2
  fill(tab, [("Date", "2026-12-02")])
  expect offers(tab, "Barrel 7") == 0 and offers(tab, "Barrel 8") == 2 and tab.value("Into") == ""
  tab.click("Save")
  expect problem(tab) == "Barrel 7 is retired, so it can't be used after its last day, Dec 1, 2026."

  fill(tab, [("Date", "2026-12-01")])
  expect tab.value("Into") == "{barrel(7)}"
  tab.click("Save")
  expect problem(tab)
    == "That would leave 10 L in Barrel 7, which is retired. Clear its last day first."
  expect stored_book(tab) == book
}

test "an old entry of a retired vessel can still be corrected" {
  tab = open_tab("/")
  give_last_day(tab, "Barrel 2", "2026-06-09")
  for control in ["Book", "Correct entry 33"] { tab.click(control) }
  expect tab.value("From") == "{barrel(2)}"
  fill(tab, [("Note", "Then sold")])
  tab.click("Save")
  expect stored_book(tab)?.entry(33)?.note == "Then sold"
}

test "an entry isn't saved into a vessel that another tab has retired meanwhile" {
  (tab, other) = (open_tab("/"), open_tab("/"))
  tab.click("Record")
  fill(tab, [("From", "Tank 2"), ("Into", "Barrel 7"), ("Liters", "10")])
  give_last_day(other, "Barrel 7", "2026-12-01")
  tab.click("Save")
  expect problem(tab).starts_with("Barrel 7 is retired") and stored_book(tab)?.entries.size == 49
}

fn tick_status(tab: BrowserTab) -> List<Text> { tab.texts(css(".tick-count, .left-out")) }

test "a fill of all that match, or of all, leaves out a barrel that's retired by then" {
  set_time_limit(120s)
  tab = open_tab("/")
  give_last_day(tab, "Barrel 2", "2026-06-30")
  tab.click("Cellar")
  begin_round(tab, "Fill", [("From", "Tank 2")], [])
  tab.click("Tick all")
  expect tick_status(tab) == ["15 ticked"] and offers(tab, "Barrel 2") == 0
  tab.click("Untick all")
  fill(tab, [("Find vessels", "Barrel")])
  tab.click("Tick matches")
  expect tick_status(tab) == ["7 ticked"] and not tab.is_visible("Tick Barrel 2")
  expect lines(tab).filter(line => not line.ends_with("Skipped: full"))
    == ["Barrel 5 7 L 0 L 225 L", "Barrel 7 500 L 0 L 500 L"]
  tab.click("Save")
  expect levels(tab, ["Tank 2", "Barrel 5", "Barrel 7"]) == ["1,543 L", "225 L", "500 L"]
}

test "an earlier round's ticks leave out a barrel that's retired since, and that round keeps it" {
  set_time_limit(120s)
  tab = open_tab("/")
  begin_round(tab, "Empty", [("Date", "2026-12-10"), ("Into", "Tank 1")], ["Barrel 3", "Barrel 4"])
  tab.click("Save")
  give_last_day(tab, "Barrel 4", "2026-12-10")
  tab.click("Cellar")
  begin_round(tab, "Fill", [("From", "Tank 1")], [])
  tab.type("Start from an earlier round", "Dec 10, 2026: emptying of 2 vessels into Tank 1")
  expect tick_status(tab) == ["1 ticked"] and lines(tab) == ["Barrel 3 225 L 0 L 225 L"]
  tab.click("Save")
  expect levels(tab, ["Tank 1"]) == ["540 L"]

  for control in ["Book", "Correct round 50"] { tab.click(control) }
  expect tab.is_checked("Tick Barrel 4")
  fill(tab, [("Note", "For sale")])
  tab.click("Save")
  book = stored_book(tab) else panic("it has been saved")
  expect book.entries.filter(entry => entry.note == "For sale").map(entry => entry.work)
    == [Work.transfer(barrel(3), tank(1)), :transfer(barrel(4), tank(1))]

  // A day later, the round would leave Barrel 4 full.
  tab.click("Correct round 50")
  fill(tab, [("Date", "2026-12-11")])
  tab.click("Save")
  expect problem(tab).starts_with("That would leave 225 L in Barrel 4") and stored_book(tab) == book
}

test "a round that's moved past a last day leaves out that tick, or refuses that main vessel" {
  set_time_limit(120s)
  tab = open_tab("/")
  give_last_day(tab, "Barrel 7", "2026-12-01")
  begin_round(tab, "Fill", [("Date", "2026-12-01"), ("From", "Tank 2")], ["Barrel 5", "Barrel 7"])
  expect tick_status(tab) == ["2 ticked"] and lines(tab).size == 2
  fill(tab, [("Date", "2026-12-02")])
  expect tick_status(tab) == ["1 ticked", "Left out, as retired by then: Barrel 7."]
  expect lines(tab) == ["Barrel 5 7 L 0 L 225 L"]
  tab.click("Untick all")
  fill(tab, [("Date", "2026-12-01")])
  expect tick_status(tab) == ["0 ticked"]

  tab.click(css("dialog button", text: "Empty"))
  tab.click("Tick Barrel 5")
  fill(tab, [("Into", "Barrel 7"), ("Date", "2026-12-02")])
  reason = "Barrel 7 is retired, so it can't be used after its last day, Dec 1, 2026."
  expect tab.texts(css(".outlook .alert")) == [reason]
  tab.click("Save")
  expect problem(tab) == reason and stored_book(tab)?.entries.size == 49
}

fn leftovers(tab: BrowserTab) -> List<Text> { tab.texts(css(".outlook .danger p")) }

test "a round that would leave wine in a retired barrel says so at once, until that's unticked" {
  set_time_limit(120s)
  tab = open_tab("/")
  give_last_day(tab, "Barrel 2", "2026-12-15")
  book = stored_book(tab)
  tab.click("Cellar")
  begin_round(tab, "Fill", [("From", "Tank 2"), ("Find vessels", "Barrel")], [])
  tab.click("Tick matches")
  reason = "That would leave 225 L in Barrel 2, whose last day is Dec 15, 2026."
    + " Leave it out of this round, or clear its last day."
  expect leftovers(tab) == [reason]
  tab.click("Save")
  expect problem(tab) == reason and stored_book(tab) == book

  tab.click("Tick Barrel 2")
  expect leftovers(tab) == []
  tab.click("Save")
  expect levels(tab, ["Tank 2", "Barrel 5", "Barrel 7"]) == ["1,543 L", "225 L", "500 L"]
}

test "a round's form names each retired barrel beside its lines, and Save names the first" {
  set_time_limit(120s)
  tab = open_tab("/")
  give_last_day(tab, "Barrel 2", "2026-12-15")
  give_last_day(tab, "Barrel 7", "2026-12-20")
  tab.click("Cellar")
  begin_round(tab, "Fill", [("From", "Tank 2")], ["Barrel 2", "Barrel 5", "Barrel 7"])
  expect lines(tab)
    == ["Barrel 2 225 L 0 L 225 L", "Barrel 5 7 L 0 L 225 L", "Barrel 7 500 L 0 L 500 L"]
  remedy = "Leave it out of this round, or clear its last day."
  first = "That would leave 225 L in Barrel 2, whose last day is Dec 15, 2026. {remedy}"
  second = "That would leave 500 L in Barrel 7, whose last day is Dec 20, 2026. {remedy}"
  expect leftovers(tab) == [first, second]
  tab.click("Save")
  expect problem(tab) == first
  for control in ["Tick Barrel 2", "Tick Barrel 7", "Save"] { tab.click(control) }
  expect levels(tab, ["Tank 2"]) == ["2,043 L"]
}

test "a round's form says nothing of a retired barrel that a later entry empties" {
  set_time_limit(120s)
  tab = open_tab("/")
  begin_round(tab, "Fill", [("From", "Tank 2")], ["Barrel 2"])
  tab.click("Save")
  steps.record(tab, "Loss", [("Date", "2026-12-15"), ("From", "Barrel 2"), ("Liters", "225")])
  give_last_day(tab, "Barrel 2", "2026-12-15")
  for control in ["Book", "Correct round 50", "Tick Barrel 5"] { tab.click(control) }
  expect leftovers(tab) == [] and lines(tab).size == 2
  tab.click("Save")
  expect stored_book(tab)?.entries.size == 52
}

test "a correction that no longer empties a retired barrel says so at once" {
  set_time_limit(120s)
  tab = open_tab("/")
  begin_round(tab, "Empty", [("Into", "Tank 1")], ["Barrel 3", "Barrel 4"])
  tab.click("Save")
  give_last_day(tab, "Barrel 4", "2026-12-20")
  for control in ["Book", "Correct round 50"] { tab.click(control) }
  expect leftovers(tab) == []
  tab.click("Tick Barrel 4")
  expect leftovers(tab) == [
    "That would leave 225 L in Barrel 4, whose last day is Dec 20, 2026."
      + " Have this round empty it, or clear its last day.",
  ]
}

test "with no later entry, a round is refused just when its form has already said why" {
  set_time_limit(240s)
  var rng = random.new(1), refused = 0, saved = 0
  tab = open_tab("/")
  begin_round(tab, "Empty", [("Into", "Tank 1")], ["Barrel 3", "Barrel 4"])
  tab.click("Save")
  for name in ["Barrel 2", "Barrel 4", "Barrel 7"] { give_last_day(tab, name, "2026-12-16") }
  tab.click("Book")
  book = stored_book(tab)
  for _ in 0..24 {
    if rng.below(3) == 0 {
      tab.click("Correct round 50")
    } else {
      (job, field) = if rng.below(2) == 0 { ("Fill", "From") } else { ("Empty", "Into") }
      main = ["Tank 1", "Tank 2", "Barrel 7"][rng.below(3)]
      begin_round(tab, job, [(field, main)], ["Barrel 5"])
    }

    for name in ["Barrel 2", "Barrel 3", "Barrel 4", "Barrel 6"] {
      if rng.below(3) == 0 { tab.click("Tick {name}") }
    }

    fill(tab, [("Date", "2026-12-{15 + rng.below(3)}"), ("Note", "Drawn")])
    said = tab.texts(css(".outlook .danger, .outlook .empty")).join(" ")
    tab.click("Save")
    if stored_book(tab) == book {
      expect not problem(tab).is_empty() and said.contains(problem(tab))
      refused += 1
      tab.click("Cancel")
    } else {
      expect said == ""
      saved += 1
      tab.click("Undo")
    }
  }

  expect refused >= 4 and saved >= 4
}
