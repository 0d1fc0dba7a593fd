// Names that differ by n and ñ are different names, in every form.
import test_tabs { BrowserTab, css, open_tab }
import ./steps { fill }

with test_tabs

fn press_into_barrel_7(tab: BrowserTab, field: Str, grape: Str, liters: Str) {
  steps.record(tab, "Pressing", [
    ("Field", field),
    ("Grape", grape),
    ("Into", "17"),
    ("Liters", liters),
  ])
}

fn mixture(tab: BrowserTab) -> List<Text> { tab.texts(css(".by-field li, .by-grape li")) }

test "La Peña and La Pena are two fields, and a claim counts only the one that it names" {
  set_time_limit(120s)
  tab = open_tab("/")
  press_into_barrel_7(tab, "La Peña", "Syrah", "300")
  press_into_barrel_7(tab, "La Pena", "syrah", "100")
  tab.click("Barrel 7")
  expect mixture(tab) == ["Syrah 100%", "La Peña 75%", "La Pena 25%"]
  tab.reload()
  expect mixture(tab) == ["Syrah 100%", "La Peña 75%", "La Pena 25%"]

  tab.click("Labels")
  tab.click("Add a label")
  fill(tab, [("Name", "Peña"), ("Subject of claim 1", "field"), ("Names for claim 1", "La Peña,")])
  tab.click("Save")
  tab.click("Cellar")
  tab.click("Barrel 7")
  expect tab.texts(css(".labels details[open] .name, .labels details[open] summary .verdict"))
    == ["Peña", "Fails"]

  press_into_barrel_7(tab, "LA PEÑA", "Syrah", "100")
  expect mixture(tab) == ["Syrah 100%", "La Peña 80%", "La Pena 20%"]
}
