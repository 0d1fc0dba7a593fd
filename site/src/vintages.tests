// A pressing's harvest year, when its date is corrected.
import random
import test_tabs { BrowserTab, css, open_tab, role }
import ./steps { fill, warnings }

with test_tabs

// Presses wine on April 20, 2025, bottles it as Prueba, and opens the pressing to be corrected.
fn begin_correction(harvest_year: Str) -> BrowserTab {
  tab = open_tab("/")
  tab.click("Add a vessel")
  fill(tab, [("Name", "Barrel 9")])
  tab.click("Save")
  steps.record(tab, "Pressing", [
    ("Date", "2025-04-20"), ("Field", "El Espino"), ("Grape", "Carménère"),
    ("Harvest year", harvest_year), ("Into", "Barrel 9 (0 of 225 L)"), ("Liters", "150"),
  ])
  tab.click("Book")
  steps.record(tab, "Bottling", [
    ("Date", "2026-12-01"), ("From", "Barrel 9 (150 of 225 L)"), ("Name of the bottling", "Prueba"),
    ("Label", "Estate Carménère"), ("Bottles", "200"),
  ])
  tab.type("Search", "Pressing Barrel 9 150")
  tab.click(css("tbody [aria-label^=Correct]"))
  tab
}

fn shown_year(tab: BrowserTab) -> Text { tab.value(role(:field, "Harvest year")) }

// Its mixture by year, and its verdict.
fn prueba(tab: BrowserTab) -> List<Text> {
  tab.click("Cellar")
  verdict = tab.texts(css(".bottlings li:last-child .verdict"))
  tab.click("Prueba")
  tab.texts(css(".by-year li")) + verdict
}

test "a pressing that's moved to the next year takes that vintage, and its bottling is warned of" {
  set_time_limit(120s)
  tab = begin_correction("")
  expect shown_year(tab) == "2025" and warnings(tab) == []
  fill(tab, [("Date", "2026-04-20")])
  expect shown_year(tab) == "2026"
  tab.click("Save")
  expect warnings(tab) == ["Prueba fails its label, Estate Carménère."]
  expect prueba(tab) == ["2026 100%", "Fails"]
}

test "a harvest year that's typed during the correction stays" {
  set_time_limit(120s)
  tab = begin_correction("")
  fill(tab, [("Date", "2026-04-20"), ("Harvest year", "2025")])
  tab.click("Save")
  expect prueba(tab) == ["2025 100%", "Holds"]
}

test "a harvest year that differed from its date's stays" {
  set_time_limit(120s)
  tab = begin_correction("2024")
  fill(tab, [("Date", "2026-04-20")])
  expect shown_year(tab) == "2024"
  tab.click("Save")
  expect prueba(tab) == ["2024 100%", "Fails"]
}

test "a harvest year that isn't a number isn't saved" {
  set_time_limit(120s)
  tab = begin_correction("")
  saved = steps.stored_book(tab)
  fill(tab, [("Date", "2026-04-20"), ("Harvest year", "2o25")])
  tab.click("Save")
  expect shown_year(tab) == "2o25" and steps.stored_book(tab) == saved
  expect steps.problem(tab).starts_with("Enter the harvest year in full.")
}

test "through any corrections, the year that's shown and saved is the one that was meant" {
  set_time_limit(240s)
  var rng = random.new(each(1, 2))
  tab = begin_correction("")
  var date_year = 2025, harvest_year = 2025
  for _ in 0..16 {
    var own_year: Int? = if harvest_year == date_year { none } else { harvest_year }
    var is_blank = false
    for _ in 0..rng.below(5) {
      match rng.below(6) {
        0 => {
          (own_year, is_blank) = (date_year - rng.below(2), false)
          fill(tab, [("Harvest year", "{own_year else 0}")])
        }
        1 => {
          (own_year, is_blank) = (none, true)
          fill(tab, [("Harvest year", "")])
        }
        2 => for kind in ["Loss", "Pressing"] { tab.click(css("dialog button", text: kind)) }
        else => {
          // A harvest can't be after its pressing.
          date_year = max(2021 + rng.below(6), own_year else 0)
          fill(tab, [("Date", ""), ("Date", "{date_year}-04-{10 + rng.below(9)}")])
        }
      }

      expect shown_year(tab) == if is_blank { "" } else { "{own_year else date_year}" }
    }

    harvest_year = own_year else date_year
    tab.click("Save")
    expect tab.texts(css("tbody a")) == ["El Espino Carménère {harvest_year}", "Barrel 9"]
    tab.click(css("tbody [aria-label^=Correct]"))
  }
}
