import json
import test_tabs { css, open_tab }
import ../sample { sample_book }
import ../steps { balance, fill, sample_balance }

with test_tabs

test "the newest entry comes first, and a correction reaches the bottles" {
  tab = open_tab("/book")
  expect tab.texts(css("tbody tr:nth-child(2) > *"))[..6]
    == ["48", "Nov 17, 2026", "Top-up", "Tank 4", "Barrel 3", "9 L"]
  tab.click("Correct entry 43")
  fill(tab, [("Liters", "266.47")])
  tab.click("Save")
  tab.click("Cellar")
  expect tab.texts(css(".bottlings .verdict")) == ["Holds", "Holds", "Holds"]
}

test "an entry can be deleted unless a later one needs it" {
  tab = open_tab("/book")
  tab.click("Delete entry 27")
  expect tab.has_text(css(".toast"), "on Oct 6, 2026 impossible. Tinaja 2 would be empty")
  tab.click("Delete entry 49")
  tab.click("Cellar")
  expect balance(tab) == ["10,720 L", "6,297 L", "4,050 L", "373 L"]
}

test "a downloaded book can be opened again, and a damaged one can't" {
  tab = open_tab("/book")
  tab.click("Download")
  copied = tab.downloads()[0].body
  tab.click("Start over")
  tab.click("With an empty book")
  tab.click("Replace")
  expect tab.is_visible("Nothing has been recorded yet.")

  tab.add_file("short.json", "application/json", copied.replace("1900", "19"))
  tab.type(css("input[type=file]"), "short.json")
  expect tab.has_text(css(".toast"), "its entries don't add up")

  tab.add_file("good.json", "application/json", copied)
  tab.type(css("input[type=file]"), "good.json")
  tab.click("Replace")
  tab.click("Cellar")
  expect balance(tab) == sample_balance
}

test "the saved book can be downloaded at an address of its own, which Book gives" {
  tab = open_tab("/book")
  tab.click("Delete entry 49")
  tab.click("Download")
  expect tab.attribute(css("main hgroup a"), "href") == "/download"
  tab.visit("/download")
  tab.click("Download")
  saved = tab.stored(:unsent, "cellar-book") else panic("a change has been saved")
  expect tab.downloads().map(file => file.body.utf8_lossy()) == [saved, saved]

  tab.add_file("sample.json", "application/json", json.encode(sample_book()).bytes)
  tab.reload()
  tab.click("Open a copy")
  tab.type(css("input[type=file]"), "sample.json")
  for control in ["Replace", "Cellar"] { tab.click(control) }
  expect balance(tab) == sample_balance
}

test "an empty book leads from a first vessel to a first pressing" {
  tab = open_tab("/")
  tab.click("start your own book")
  tab.click("Cancel")
  expect balance(tab) == sample_balance
  tab.click("start your own book")
  tab.click("Replace")
  expect balance(tab) == ["0 L", "0 L", "0 L", "0 L"] and tab.is_disabled("Record")
  tab.click("Add a vessel")
  fill(tab, [("Name", "La Primera")])
  tab.click("Save")
  steps.record(tab, "Pressing", [
    ("Field", "El Bajo"),
    ("Grape", "Cinsault"),
    ("Into", "La Primera (0 of 225 L)"),
    ("Liters", "200"),
  ])
  expect tab.texts(css(".vessels small")) == ["100% Cinsault"]
}

test "a saved book that can't be read isn't passed over in silence" {
  tab = open_tab("/")
  tab.store(:unsent, "cellar-book", "\{broken")
  tab.reload()
  expect tab.has_text(css("main [role=alert]"), "couldn't be read")
}

test "a file that spells a grape in two ways opens with one grape" {
  tab = open_tab("/book")
  tab.click("Download")
  (entries, labels) = (tab.downloads()[0].body.utf8() else panic("it's JSON")).cut_text(`"labels"`)
  respelled = (labels else panic("it has labels")).replace("Carménère", "CARMENERE")
  tab.add_file("edited.json", "application/json", entries + `"labels"` + respelled)
  tab.type(css("input[type=file]"), "edited.json")
  tab.click("Replace")
  tab.click("Cellar")
  expect tab.texts(css(".bottlings .verdict")) == ["Holds", "Holds", "Fails"]
}

test "a saved book that can't be read can be downloaded, even once another has been saved" {
  tab = open_tab("/book")
  expect not tab.is_visible("Download the damaged book")
  tab.store(:unsent, "cellar-book", "\{broken")
  tab.reload()
  tab.click("Download the damaged book")
  tab.click("Delete entry 49")
  tab.reload()
  tab.click("Download the damaged book")
  expect tab.downloads().map(file => file.body.utf8_lossy()) == ["\{broken", "\{broken"]
}

test "every damaged book comes back letter for letter, whatever has been saved over it" {
  set_time_limit(120s)
  saved = json.encode(sample_book())
  damaged: List<Text> = [
    saved.first_bytes(saved.size / 2),
    saved.replace("1900", "19"),
    saved.replace(`"id":48`, `"id":49`),
    saved.replace("tinaja", "amphora"),
  ]
  tab = open_tab("/book")
  for at, text in damaged {
    tab.store(:unsent, "cellar-book", text)
    if at % 2 == 0 { tab.reload() }
    steps.record(tab, "Loss", [("From", "2"), ("Liters", "1")])
    tab.click("Download the damaged book")
    files = tab.downloads()
    expect files[files.size - at - 1..].map(file => file.body.utf8_lossy()) == damaged[..=at]
  }
}

test "some other program's JSON isn't taken for an empty book" {
  tab = open_tab("/book")
  tab.click("Open a copy")
  tab.add_file("settings.json", "application/json", `{"theme":"dark"}`.bytes)
  tab.type(css("input[type=file]"), "settings.json")
  expect not tab.is_visible("Replace")
  expect tab.has_text(css(".toast"), "That file isn't a cellar book")
}

test "a book that was saved with two spellings of a grape is judged as one grape at once" {
  tab = open_tab("/")
  saved = json.encode(sample_book()).replace(`["Carménère"]`, `["CARMENERE"]`)
  tab.store(:unsent, "cellar-book", saved)
  tab.reload()
  expect tab.texts(css(".bottlings .verdict")) == ["Holds", "Holds", "Fails"]
}

type WayIn = reload | other_tab | file | undo

test "however a book reaches the page, its spellings change nothing that the cellar shows" {
  set_time_limit(120s)
  way = each(WayIn.all)
  (spelled, respelled) = each(
    (`["Carménère"]`, `["carmenere"]`),
    (`"Los Boldos","Cerro`, `"LOS BOLDOS","Cerro`),
    (`"Carménère","year":2026`, `"Carmenere","year":2026`),
  )
  saved = json.encode(sample_book()).replace(spelled, respelled)
  expect saved.contains(respelled)
  tab = open_tab("/")
  shown = css(".legend li, .vessels small, .bottlings small, .verdict")
  expected = tab.texts(shown)

  tab.click("Book")
  if way != :file { tab.store(:unsent, "cellar-book", saved) }
  match way {
    :reload => tab.reload()
    :other_tab => {}
    :file => {
      tab.add_file("copy.json", "application/json", saved.bytes)
      tab.type(css("input[type=file]"), "copy.json")
      tab.click("Replace")
    }
    :undo => for control in ["Delete entry 49", "Undo"] { tab.click(control) }
  }

  tab.click("Cellar")
  expect tab.texts(shown) == expected
}
