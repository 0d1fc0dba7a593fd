// No change turns a bottling from Holds to Fails without a warning that names it.
import json
import random
import test_tabs { BrowserTab, css, open_tab, wait }
import ./rules/book { Book }
import ./rules/entry { Bottling, Entry, Work }
import ./rules/history { History }
import ./rules/units { Percent }
import ./sample { sample_book, tank }
import ./steps { fill, plant_book, stored_book, successes, warnings }

with test_tabs

const gran_reserva = "Gran Reserva 2025 fails its label, Estate Carménère."

fn record_forgotten_transfer(tab: BrowserTab, liters: Str) {
  steps.record(tab, "Transfer", [
    ("Date", "2026-07-01"),
    ("From", "Tank 2"),
    ("Into", "Tank 6"),
    ("Liters", liters),
  ])
}

// The share of 2025 in the bottling that's on the screen, and its own label's verdict.
fn vintage(tab: BrowserTab) -> List<Text> {
  [tab.texts(css(".by-year li"))[0], tab.texts(css(".labels summary .verdict"))[0]]
}

test "a forgotten transfer that spoils a bottling is saved, with a warning, and can be undone" {
  tab = open_tab("/stops/bottles-40")
  record_forgotten_transfer(tab, "280")
  expect vintage(tab) == ["2025 84%", "Fails"]
  expect successes(tab) == ["Saved the transfer of 280 L from Tank 2 to Tank 6."]
  expect warnings(tab) == [gran_reserva]
  tab.click("Undo")
  expect vintage(tab) == ["2025 94.59%", "Holds"]
}

test "a transfer that leaves 85.02% gives no warning, and deleting an entry after it does" {
  tab = open_tab("/stops/bottles-40")
  record_forgotten_transfer(tab, "250")
  expect vintage(tab) == ["2025 85.02%", "Holds"] and warnings(tab) == []
  tab.click("Book")
  tab.click("Delete entry 33")
  expect warnings(tab) == [gran_reserva]
  tab.back()
  expect vintage(tab) == ["2025 83.51%", "Fails"]
}

test "a corrected pressing names each bottling that it spoils, with its label" {
  tab = open_tab("/book")
  tab.click("Next page")
  tab.click("Correct entry 2")
  fill(tab, [("Field", "El Bajo"), ("Harvest year", "2024")])
  tab.click("Save")
  expect warnings(tab) == ["Tinto del Patio 2025 fails its label, House red. {gran_reserva}"]
  tab.visit("/stops/bottles-24")
  expect vintage(tab) == ["2025 60%", "Fails"]
  tab.visit("/stops/bottles-40")
  expect tab.is_visible("99.48% of the wine, and needs 100%")
}

fn raise_vintage_claim(tab: BrowserTab, percent: Str) {
  tab.click("Edit Estate Carménère")
  fill(tab, [("Percent for claim 2", percent)])
  tab.click("Save")
}

test "raising a claim warns when its bottling begins to fail, and not again" {
  tab = open_tab("/labels")
  raise_vintage_claim(tab, "95")
  expect warnings(tab) == [gran_reserva]
  wait(20s)
  raise_vintage_claim(tab, "96")
  expect warnings(tab) == []
}

test "saving a bottling that fails warns once, whether or not it held before" {
  (number, field, expected) = each(
    (40, ("Label", "House red"), "Gran Reserva 2025 fails its label, House red."),
    (44, ("Note", "Checked"), "Cerro Alto 2025 fails its label, Single-field Cabernet."),
    (44, ("Note", ""), "Cerro Alto 2025 fails its label, Single-field Cabernet."),
  )
  tab = open_tab("/book")
  tab.click("Correct entry {number}")
  fill(tab, [field])
  tab.click("Save")
  expect warnings(tab) == [expected]
}

test "a new bottling that fails is named along with a later one that it spoils" {
  // With less in Tank 6, the 2026 wine that comes next makes up more of it.
  tab = open_tab("/")
  record_forgotten_transfer(tab, "250")
  steps.record(tab, "Bottling", [
    ("Date", "2026-06-20"),
    ("From", "Tank 6"),
    ("Name of the bottling", "Muestra"),
    ("Label", "House red"),
    ("Bottles", "100"),
  ])
  expect warnings(tab) == ["Muestra fails its label, House red. {gran_reserva}"]
}

test "Undo, Redo and replacing the book give no warning, though a bottling then fails" {
  tab = open_tab("/labels")
  tab.click("Edit Single-field Cabernet")
  fill(tab, [("Percent for claim 2", "80")])
  tab.click("Save")
  tab.click("Undo")
  expect tab.texts(css(".verdict")) == ["Holds", "Fails", "Holds"] and warnings(tab) == []
  tab.click("Redo")

  raise_vintage_claim(tab, "95")
  wait(20s)
  for control in ["Undo", "Redo"] { tab.click(control) }
  expect tab.texts(css(".verdict")) == ["Fails", "Holds", "Holds"] and warnings(tab) == []

  for control in ["Book", "Start over", "With the sample estate", "Replace", "Labels"] {
    tab.click(control)
  }

  expect tab.texts(css(".verdict")) == ["Holds", "Fails", "Holds"] and warnings(tab) == []
}

test "a change is compared with the book that another tab has just saved" {
  // The other tab either mends Cerro Alto, which the change then spoils, or spoils Gran Reserva.
  (at, minimum, expected) = each(
    (1, Percent(84.99), "Cerro Alto 2025 fails its label, Single-field Cabernet."),
    (0, Percent(95), ""),
  )
  var book = sample_book(), label = copy sample_book().labels[at]
  label.claims[1].minimum = minimum
  book.put_label(label)

  tab = open_tab("/book")
  tab.click("Correct entry 43")
  fill(tab, [("Liters", "270")])
  plant_book(tab, book, is_heard: false)
  tab.click("Save")
  expect not tab.is_visible("Save") and warnings(tab).join(" ") == expected
}

test "a change that the browser has no room for still warns" {
  tab = open_tab("/")
  tab.set_storage_full(true)
  record_forgotten_transfer(tab, "280")
  expect warnings(tab) == [gran_reserva]
}

test "a warning of forty bottlings fits a phone" {
  set_time_limit(120s)
  var book = sample_book()
  for id in 100..140 {
    work = Work.bottling(tank(6), Bottling { name: "Partida {id}", size: :standard, label_id: 1 })
    book.put_entry(Entry { ..sample_book().entries[48], id, liters: 1.5, work }, 0)
  }

  tab = open_tab("/labels")
  plant_book(tab, book)
  tab.resize(390, 800)
  raise_vintage_claim(tab, "95")
  wait(1s)
  expect every id in 100..140 { warnings(tab)[0].contains("Partida {id} fails") }
  box = tab.bounding_box(css(".toast"))
  expect box.y >= 0.0 and box.y + box.height <= 800.0
}

// Each bottling's warning, and whether its label holds.
fn verdicts_in(book: Book) -> Map<Text, Bool> {
  var verdicts = Map<Text, Bool>()
  for stop in History.of(book).stops {
    if stop.place is :bottles(bottling) and book.label(bottling.label_id) is some(label) {
      verdicts["{bottling.name} fails its label, {label.name}."] =
        label.holds_for(stop.latest().blend)
    }
  }

  verdicts
}

// The sample, with each claim at just the share that its bottling has.
fn narrow_book() -> Book {
  var book = sample_book()
  for stop in History.of(sample_book()).stops {
    :bottles(bottling) = stop.place else continue
    var label = book.label(bottling.label_id) else continue
    for edit stated in label.claims {
      stated.minimum = stop.latest().blend.share(stated.fruit).percent()
    }

    book.put_label(label)
  }

  book
}

type Change = record | correct | delete | relabel

// Many of these are refused, and many leave every verdict as it was.
fn try_change(tab: BrowserTab, change: Change, book: Book, edit rng: random.Rng) {
  entries = book.entries.filter(entry => entry.work is not :bottling(_, _))
  entry = entries[rng.below(entries.size)]
  number = 1 + (book.entries.find(entry) else panic("it's one of them"))
  match change {
    :record => steps.record(tab, "Pressing", [
      ("Date", "{entry.date}"),
      ("Field", "El Bajo"),
      ("Grape", "Merlot"),
      ("Into", "Tank {1 + rng.below(6)}"),
      ("Liters", "5"),
    ])
    :correct => {
      tab.type("Search", "{entry.date}")
      tab.click("Correct entry {number}")
      fill(tab, [("Liters", "{entry.liters - 1}")])
      if entry.work is :pressing(_, _) { fill(tab, [("Grape", "Merlot")]) }
      tab.click("Save")
    }
    :delete => {
      tab.type("Search", "{entry.date}")
      tab.click("Delete entry {number}")
    }
    :relabel => {
      tab.click("Edit {book.labels[rng.below(book.labels.size)].name}")
      fill(tab, [("Percent for claim {1 + rng.below(2)}", "{80 + rng.below(21)}")])
      tab.click("Save")
    }
  }

  if tab.is_visible("Cancel") { tab.click("Cancel") }
}

test "any change warns of just the bottlings that it turns from Holds to Fails, each once" {
  set_time_limit(240s)
  change = each(Change.all)
  tab = open_tab(if change == :relabel { "/labels" } else { "/book" })
  var rng = random.new(1), spoiled_count = 0
  for step in 0..24 {
    if step % 4 == 0 { plant_book(tab, narrow_book()) }

    book = stored_book(tab) else panic("it has been stored")
    before = verdicts_in(book)
    try_change(tab, change, book, edit rng)
    after = verdicts_in(stored_book(tab) else panic("it has been stored"))

    spoiled = after.keys().filter(warning => before[warning] and not after[warning])
    expect warnings(tab).join(" ") == spoiled.join(" ")
    spoiled_count += spoiled.size
    wait(20s)
  }

  // Otherwise these steps would show little.
  expect spoiled_count >= 3
}
