import test_tabs { css, open_tab }
import ../steps { begin_label, fill, problem, record_pressing, warnings }

with test_tabs

test "the verdicts follow the percentages that she sets" {
  tab = open_tab("/labels")
  expect tab.texts(css(".verdict")) == ["Holds", "Fails", "Holds"]
  expect tab.texts(css("article:nth-of-type(1) .eligible a")) == ["Tank 6", "Tank 1", "Barrel 3"]
  expect tab.texts(css("article:nth-of-type(2) .eligible a")) == []
  tab.click("Edit Single-field Cabernet")
  fill(tab, [("Percent for claim 2", "84.99")])
  tab.click("Save")
  expect tab.texts(css(".verdict")) == ["Holds", "Holds", "Holds"]
  expect tab.texts(css("article:nth-of-type(2) .eligible a")) == ["Tank 3"]
}

test "a new label is checked, adds up the grapes that it names, and can be removed" {
  tab = open_tab("/labels")
  begin_label(tab, "Old vines", :grape, "")
  fill(tab, [("Percent for claim 1", "")])
  tab.click("Save")
  expect problem(tab) == "A claim needs at least one grape."
  fill(tab, [("Names for claim 1", "pais,carignan,")])
  tab.click("Save")
  expect problem(tab) == "Give each claim a percentage."
  fill(tab, [("Percent for claim 1", "100")])
  tab.click("Add a claim")
  fill(tab, [("Subject of claim 2", "year"), ("Names for claim 2", "26,")])
  tab.click("Save")
  expect problem(tab) == "Write each year in full, as in 2025."
  tab.click("Remove claim 2")
  tab.click("Save")
  expect tab.texts(css("article:nth-of-type(4) .eligible a"))
    == ["Tinaja 2", "Barrel 1", "Tinaja 1"]
  tab.click("Edit Old vines")
  tab.click("Remove")
  expect tab.count(css("article")) == 3
}

test "a label that's on bottles can't be removed" {
  tab = open_tab("/labels")
  tab.click("Edit House red")
  tab.click("Remove")
  expect problem(tab) == "A bottling has this label, so it can't be removed."
}

test "bottling a wine under a label that it fails is recorded, with a warning" {
  tab = open_tab("/labels")
  steps.record(tab, "Bottling", [
    ("From", "Tank 2"),
    ("Name of the bottling", "Nuevo"),
    ("Label", "Estate Carménère"),
    ("Bottles", "12"),
  ])
  expect warnings(tab) == ["Nuevo fails its label, Estate Carménère."]
  expect tab.texts(css("article:nth-of-type(1) .verdict")) == ["Holds", "Fails"]
}

test "a new label that spells a grape in two ways has one grape" {
  tab = open_tab("/labels")
  begin_label(tab, "Varietal", :grape, "Sémillon,SEMILLON,")
  tab.click("Add a claim")
  fill(tab, [("Names for claim 2", "semillon,")])
  tab.click("Save")
  record_pressing(tab, "El Bajo", "Semillon", "Barrel 7", "300")
  expect tab.texts(css("article:nth-of-type(4) .eligible a")) == ["Barrel 7"]
  expect tab.texts(css("article:nth-of-type(4) .paper p"))
    == ["at least 85% Sémillon", "at least 85% Sémillon"]
}

test "a field's name that's pasted with a zero-width space is the same field" {
  tab = open_tab("/labels")
  steps.record(tab, "Pressing", [
    ("Field", "El Espino\u{200b}"), ("Grape", "Carménère"), ("Harvest year", "2025"),
    ("Into", "Tank 1"), ("Liters", "10"),
  ])
  expect tab.texts(css("article:nth-of-type(1) .eligible a")) == ["Tank 6", "Tank 1", "Barrel 3"]
}
