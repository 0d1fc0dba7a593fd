// Names that differ by n and ñ are different names, in every form.
import json
import test_tabs { BrowserTab, css, open_tab }
import ./sample { sample_book }
import ./steps { begin_label, fill, plant_text, problem, record_pressing }

with test_tabs

fn mixture(tab: BrowserTab) -> List<Text> { tab.texts(css(".by-field li, .by-grape li")) }

test "La Peña and La Pena are two fields, and a claim counts only the one that it names" {
  set_time_limit(120s)
  tab = open_tab("/")
  record_pressing(tab, "La Peña", "Syrah", "Barrel 7", "300")
  record_pressing(tab, "La Pena", "syrah", "Barrel 7", "100")
  tab.click("Barrel 7")
  expect mixture(tab) == ["Syrah 100%", "La Peña 75%", "La Pena 25%"]
  tab.reload()
  expect mixture(tab) == ["Syrah 100%", "La Peña 75%", "La Pena 25%"]

  tab.click("Labels")
  begin_label(tab, "Peña", :field, "La Peña,")
  tab.click("Save")
  tab.click("Cellar")
  tab.click("Barrel 7")
  expect tab.texts(css(".labels details[open] .name, .labels details[open] summary .verdict"))
    == ["Peña", "Fails"]

  record_pressing(tab, "LA PEÑA", "Syrah", "Barrel 7", "100")
  expect mixture(tab) == ["Syrah 100%", "La Peña 80%", "La Pena 20%"]
}

test "correcting n to ñ, or back, changes only that pressing" {
  tab = open_tab("/book")
  tab.type("Search", "elvira")
  for (typed, saved) in [("Dona Elvira", "Dona Elvira"), ("don\u{303}a elvira", "Doña Elvira")] {
    tab.click("Correct entry 27")
    fill(tab, [("Field", typed)])
    tab.click("Save")
    expect tab.texts(css("tbody a")).filter(name => name.contains("Elvira"))
      == ["{saved} País 2026", "Doña Elvira Carignan 2025"]
  }
}

test "two vessels may differ by just an ñ, however that's written" {
  tab = open_tab("/")
  for name in ["La Cuña", "La Cuna", "LA CUN\u{303}A"] {
    tab.click("Add a vessel")
    fill(tab, [("Name", name)])
    tab.click("Save")
  }

  expect problem(tab) == "Another vessel has that name."
  expect tab.texts(css(".barrel strong"))[8..] == ["La Cuña", "La Cuna"]
}

test "a claim gets the name that's typed in full, whichever key ends it" {
  set_time_limit(120s)
  key = each("enter", "tab")
  tab = open_tab("/labels")
  record_pressing(tab, "La Pena", "Syrah", "Barrel 7", "100")
  record_pressing(tab, "La Peña", "Syrah", "Barrel 7", "100")
  names: List<Text> = ["La Peña", "La Pena", "Doña Elvira", "Dona Elvira"]
  for name in names {
    begin_label(tab, name, :field, name)
    tab.press_in("Names for claim 1", key)
    tab.click("Save")
    expect tab.texts(css(".paper p")).last() == "at least 85% {name}"
  }
}

test "a search without the ñ still offers the name that has it" {
  tab = open_tab("/labels")
  begin_label(tab, "New", :field, "Dona")
  expect tab.texts(css("[role=option] span:not(.as-typed)")) == ["Doña Elvira"]
  expect not tab.is_visible(css(".as-typed"))
  tab.reload()
  tab.click("Record")
  tab.click("Pressing")
  fill(tab, [("Field", "Dona")])
  expect tab.texts(css("[role=option]")) == ["Doña Elvira"]
}

test "a saved book that spells a name with both n and ñ opens with two names" {
  tab = open_tab("/")
  saved = json.encode(sample_book()).replace(`2026,"field":"Doña`, `2026,"field":"Dona`)
  plant_text(tab, saved)
  tab.visit("/stops/lot-45")
  expect tab.texts(css(".by-field li")) == ["Dona Elvira 57.77%", "Doña Elvira 42.22%"]
}
