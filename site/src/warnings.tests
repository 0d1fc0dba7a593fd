// No change turns a bottling from Holds to Fails without a warning that names it.
import json
import random
import test_tabs { BrowserTab, css, open_tab, wait }
import ./rules/book { Book }
import ./rules/history { History }
import ./sample { sample_book }
import ./steps { fill, stored_book }

with test_tabs

const gran_reserva = "Gran Reserva 2025 fails its label, Estate Carménère."

fn warnings(tab: BrowserTab) -> List<Text> {
  tab.texts(css(".toast[data-kind=warning]")).map(text => Text(text.replace("×", "").trim()))
}

fn record_forgotten_transfer(tab: BrowserTab, liters: Str) {
  steps.record(tab, "Transfer", [
    ("Date", "2026-07-01"),
    ("From", "2"),
    ("Into", "6"),
    ("Liters", liters),
  ])
}

// The share of 2025 in the bottling that's on the screen, and its own label's verdict.
fn vintage(tab: BrowserTab) -> List<Text> {
  [tab.texts(css(".by-year li"))[0], tab.texts(css(".labels summary .verdict"))[0]]
}

test "a forgotten transfer that spoils a bottling is saved, with a warning, and can be undone" {
  tab = open_tab("/stops/bottles-40")
  record_forgotten_transfer(tab, "280")
  expect vintage(tab) == ["2025 84%", "Fails"]
  expect tab.has_text(css(".toast[data-kind=success]"), "Saved the transfer of 280 L")
  expect warnings(tab) == [gran_reserva]
  tab.click("Undo")
  expect vintage(tab) == ["2025 94.59%", "Holds"]
}

// Each bottling's warning, and whether its label holds.
fn verdicts_in(book: Book) -> Map<Text, Bool> {
  var verdicts = Map<Text, Bool>()
  for stop in History.of(book).stops {
    if stop.place is :bottles(bottling) and book.label(bottling.label_id) is some(label) {
      verdicts["{bottling.name} fails its label, {label.name}."] =
        label.holds_for(stop.latest().blend)
    }
  }

  verdicts
}

// The sample, with each claim at just the share that its bottling has.
fn narrow_book() -> Book {
  var book = sample_book()
  for stop in History.of(sample_book()).stops {
    :bottles(bottling) = stop.place else continue
    var label = book.label(bottling.label_id) else continue
    for edit stated in label.claims {
      stated.minimum = stop.latest().blend.share(stated.fruit).percent()
    }

    book.put_label(label)
  }

  book
}

type Change = record | correct | delete | relabel

// Many of these are refused, and many leave every verdict as it was.
fn try_change(tab: BrowserTab, change: Change, book: Book, edit rng: random.Rng) {
  var entries = book.entries.filter(entry => entry.work is not :bottling(_, _))
  entry = entries[rng.below(entries.size)]
  number = 1 + (book.entries.find(entry) else panic("it's one of them"))
  match change {
    :record => steps.record(tab, "Pressing", [
      ("Date", "{entry.date}"),
      ("Field", "El Bajo"),
      ("Grape", "Merlot"),
      ("Into", "{1 + rng.below(6)}"),
      ("Liters", "5"),
    ])
    :correct => {
      tab.type("Search", "{entry.date}")
      tab.click("Correct entry {number}")
      fill(tab, [("Liters", "{entry.liters - 1}")])
      tab.click("Save")
    }
    :delete => {
      tab.type("Search", "{entry.date}")
      tab.click("Delete entry {number}")
    }
    :relabel => {
      tab.click("Edit {book.labels[rng.below(book.labels.size)].name}")
      fill(tab, [("Percent for claim {1 + rng.below(2)}", "{80 + rng.below(21)}")])
      tab.click("Save")
    }
  }

  if tab.is_visible("Cancel") { tab.click("Cancel") }
}

test "any change warns of just the bottlings that it turns from Holds to Fails, each once" {
  set_time_limit(240s)
  change = each(Change.all)
  tab = open_tab(if change == :relabel { "/labels" } else { "/book" })
  var rng = random.new(1), spoiled_count = 0
  for step in 0..24 {
    if step % 4 == 0 {
      tab.store(:unsent, "cellar-book", json.encode(narrow_book()))
    }

    book = stored_book(tab) else panic("it has been stored")
    before = verdicts_in(book)
    try_change(tab, change, book, edit rng)
    after = verdicts_in(stored_book(tab) else panic("it has been stored"))

    spoiled = after.keys().filter(warning => before[warning] and not after[warning])
    expect warnings(tab).join(" ") == spoiled.join(" ")
    spoiled_count += spoiled.size
    wait(20s)
  }

  expect spoiled_count >= 3
}
