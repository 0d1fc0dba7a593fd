import json
import test_tabs { css, open_tab }
import ../sample { sample_book }
import ../steps {
  balance, errors, fill, open_copy, pick_copy, plant_text, record_pressing, sample_balance,
  stored_text,
}

with test_tabs

test "the newest entry comes first, and a correction reaches the bottles" {
  tab = open_tab("/book")
  expect tab.texts(css("tbody tr:nth-child(2) > *"))[..6]
    == ["48", "Nov 17, 2026", "Top-up", "Tank 4", "Barrel 3", "9 L"]
  tab.click("Correct entry 43")
  fill(tab, [("Liters", "266.47")])
  tab.click("Save")
  tab.click("Cellar")
  expect tab.texts(css(".bottlings .verdict")) == ["Holds", "Holds", "Holds"]
}

test "an entry can be deleted unless a later one needs it" {
  tab = open_tab("/book")
  tab.click("Delete entry 27")
  expect errors(tab)[0].contains("on Oct 6, 2026 impossible. Tinaja 2 would be empty")
  tab.click("Delete entry 49")
  tab.click("Cellar")
  expect balance(tab) == ["10,720 L", "6,297 L", "4,050 L", "373 L"]
}

test "a downloaded book can be opened again, and a damaged one can't" {
  tab = open_tab("/book")
  tab.click("Download")
  copied = tab.downloads()[0].body
  tab.click("Start over")
  tab.click("With an empty book")
  tab.click("Replace")
  expect tab.is_visible("Nothing has been recorded yet.")

  pick_copy(tab, copied.replace("1900", "19"))
  expect errors(tab)[0].contains("its entries don't add up")

  open_copy(tab, copied)
  tab.click("Cellar")
  expect balance(tab) == sample_balance
}

test "the saved book can be downloaded at an address of its own, which Book gives" {
  tab = open_tab("/book")
  tab.click("Delete entry 49")
  tab.click("Download")
  expect tab.attribute(css("main hgroup a"), "href") == "/download"
  tab.visit("/download")
  tab.click("Download")
  saved = stored_text(tab) else panic("a change has been saved")
  expect tab.downloads().map(file => file.body.utf8_lossy()) == [saved, saved]

  tab.reload()
  open_copy(tab, json.encode(sample_book()))
  tab.click("Cellar")
  expect balance(tab) == sample_balance
}

test "an empty book leads from a first vessel to a first pressing" {
  tab = open_tab("/")
  tab.click("start your own book")
  tab.click("Cancel")
  expect balance(tab) == sample_balance
  tab.click("start your own book")
  tab.click("Replace")
  expect balance(tab) == ["0 L", "0 L", "0 L", "0 L"] and tab.is_disabled("Record")
  tab.click("Add a vessel")
  fill(tab, [("Name", "La Primera")])
  tab.click("Save")
  record_pressing(tab, "El Bajo", "Cinsault", "La Primera (0 of 225 L)", "200")
  expect tab.texts(css(".vessels small")) == ["100% Cinsault"]
}

test "a saved book that can't be read isn't passed over in silence" {
  tab = open_tab("/")
  plant_text(tab, "\{broken")
  tab.reload()
  expect tab.has_text(css("main [role=alert]"), "couldn't be read")
}

test "a file that spells a grape in two ways opens with one grape" {
  tab = open_tab("/book")
  tab.click("Download")
  (entries, labels) = (tab.downloads()[0].body.utf8() else panic("it's JSON")).cut_text(`"labels"`)
  respelled = (labels else panic("it has labels")).replace("Carménère", "CARMENERE")
  open_copy(tab, entries + `"labels"` + respelled)
  tab.click("Cellar")
  expect tab.texts(css(".bottlings .verdict")) == ["Holds", "Holds", "Fails"]
}

test "a saved book that can't be read can be downloaded, even once another has been saved" {
  tab = open_tab("/book")
  expect not tab.is_visible("Download the damaged book")
  plant_text(tab, "\{broken")
  tab.reload()
  tab.click("Download the damaged book")
  tab.click("Delete entry 49")
  tab.reload()
  tab.click("Download the damaged book")
  expect tab.downloads().map(file => file.body.utf8_lossy()) == ["\{broken", "\{broken"]
}

test "every damaged book comes back letter for letter, whatever has been saved over it" {
  set_time_limit(120s)
  saved = json.encode(sample_book())
  damaged: List<Text> = [
    saved.first_bytes(saved.size / 2),
    saved.replace("1900", "19"),
    saved.replace(`"id":48`, `"id":49`),
    saved.replace("tinaja", "amphora"),
  ]
  tab = open_tab("/book")
  for at, text in damaged {
    plant_text(tab, text)
    if at % 2 == 0 { tab.reload() }
    steps.record(tab, "Loss", [("From", "Tank 2"), ("Liters", "1")])
    tab.click("Download the damaged book")
    files = tab.downloads()
    expect files[files.size - at - 1..].map(file => file.body.utf8_lossy()) == damaged[..=at]
  }
}

test "some other program's JSON isn't taken for an empty book" {
  tab = open_tab("/book")
  pick_copy(tab, `{"theme":"dark"}`)
  expect not tab.is_visible("Replace")
  expect errors(tab)[0].contains("That file isn't a cellar book")
}

test "a book that was saved with two spellings of a grape is judged as one grape at once" {
  tab = open_tab("/")
  saved = json.encode(sample_book()).replace(`["Carménère"]`, `["CARMENERE"]`)
  plant_text(tab, saved)
  tab.reload()
  expect tab.texts(css(".bottlings .verdict")) == ["Holds", "Holds", "Fails"]
}

type WayIn = reload | other_tab | file | undo

test "however a book reaches the page, its spellings change nothing that the cellar shows" {
  set_time_limit(120s)
  way = each(WayIn.all)
  (spelled, respelled) = each(
    (`["Carménère"]`, `["carmenere"]`),
    (`"Los Boldos","Cerro`, `"LOS BOLDOS","Cerro`),
    (`"Carménère","year":2026`, `"Carmenere","year":2026`),
  )
  saved = json.encode(sample_book()).replace(spelled, respelled)
  expect saved.contains(respelled)
  tab = open_tab("/")
  shown = css(".legend li, .vessels small, .bottlings small, .verdict")
  expected = tab.texts(shown)

  tab.click("Book")
  if way != :file { plant_text(tab, saved) }
  match way {
    :reload => tab.reload()
    :other_tab => {}
    :file => open_copy(tab, saved)
    :undo => for control in ["Delete entry 49", "Undo"] { tab.click(control) }
  }

  tab.click("Cellar")
  expect tab.texts(shown) == expected
}
