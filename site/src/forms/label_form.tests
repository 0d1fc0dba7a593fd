import test_tabs { BrowserTab, css, open_tab, role }
import ../steps { fill }

with test_tabs

const names_field = "Names for claim 1"

fn press_merlot(tab: BrowserTab, field: Str, into: Str) {
  steps.record(tab, "Pressing", [
    ("Field", field),
    ("Grape", "Merlot"),
    ("Into", into),
    ("Liters", "150"),
  ])
}

fn begin_label(tab: BrowserTab, facet: Facet, typed: Str) {
  tab.click("Add a label")
  fill(tab, [("Name", "New"), ("Subject of claim 1", facet.name), (names_field, typed)])
}

// Returns the claim that the new label's card then shows.
fn save_label(tab: BrowserTab) -> Text? {
  tab.click("Save")
  tab.texts(css(".paper p")).last()
}

test "Enter claims Cuartel 1, though Cuartel 12 was pressed first" {
  set_time_limit(120s)
  typed = each("Cuartel 1", "cuartel 1")
  tab = open_tab("/labels")
  press_merlot(tab, "Cuartel 12", "17")
  press_merlot(tab, "Cuartel 1", "12")
  begin_label(tab, :field, typed)
  tab.press("enter")
  expect save_label(tab) == "at least 85% Cuartel 1"

  for (name, from) in [("Uno", "12"), ("Doce", "17")] {
    steps.record(tab, "Bottling", [
      ("From", from),
      ("Name of the bottling", name),
      ("Label", "New"),
      ("Bottles", "200"),
    ])
  }

  expect tab.texts(css("article:nth-of-type(4) .verdict")) == ["Holds", "Fails"]
  expect tab.texts(css(".toast[data-kind=warning]")) == ["Doce fails its label, New."]
}

test "Enter claims Cuartel 1 before any has been pressed" {
  tab = open_tab("/labels")
  press_merlot(tab, "Cuartel 12", "17")
  begin_label(tab, :field, "Cuartel 1")
  tab.press("enter")
  expect save_label(tab) == "at least 85% Cuartel 1"
}

test "Enter alone doesn't take the name that's offered" {
  tab = open_tab("/labels")
  begin_label(tab, :grape, "Sauvignon")
  expect tab.is_visible(role(:option, "Cabernet Sauvignon"))
  tab.press("enter")
  expect save_label(tab) == "at least 85% Sauvignon"
  expect tab.texts(css("article:nth-of-type(4) .eligible a")) == []
}

test "an offered name is taken by a click, or by an arrow key and Enter" {
  arrow = each("", "down", "up")
  tab = open_tab("/labels")
  begin_label(tab, :grape, "Sauvignon")
  if arrow.is_empty() {
    tab.click(role(:option, "Cabernet Sauvignon"))
  } else {
    tab.press(arrow)
    tab.press("enter")
  }

  expect save_label(tab) == "at least 85% Cabernet Sauvignon"
}

test "Enter after the last comma claims nothing more" {
  tab = open_tab("/labels")
  begin_label(tab, :grape, "pais,carignan,")
  tab.press("enter")
  expect save_label(tab) == "at least 85% País + Carignan"
}
