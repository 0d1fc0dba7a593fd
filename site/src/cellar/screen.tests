import json
import test_tabs { BrowserTab, css, open_tab, wait }
import ../rules/drawn_books { DrawnBook, ModelWine, origins }
import ../rules/helpers { april }
import ../rules/origin { Facet }
import ../rules/units { Hundredths, Liters }
import ../steps { balance, open_copy }

with test_tabs

test "the cellar accounts for every liter, and shows what each vessel holds" {
  tab = open_tab("/")
  expect balance(tab) == ["10,720 L", "6,290 L", "4,050 L", "380 L"]
  expect tab.texts(css(".tank .level"))
    == ["315 L", "2,050 L", "426.5 L", "924.5 L", "75 L", "408 L"]
  expect tab.texts(css(".barrel .level"))[..2] == ["225 L", "Empty"]
  expect tab.texts(css(".barrel small"))[0] == "57.77% País"
  tab.click("Field")
  expect tab.texts(css(".barrel small"))[0] == "100% Doña Elvira"
}

test "a vessel is drawn as full as it is" {
  // On its first day, Tank 5 has 820 of 1,000 liters, in a drawing that's 80 deep.
  tab = open_tab("/?day=2025-03-28")
  depth = (tab.attribute(css("li.tank rect"), "height") else "").to_float() else 0.0
  expect (depth - 65.6).abs() < 0.001
}

test "the slider and the replay show earlier days" {
  tab = open_tab("/")
  tab.type("Day", "10")
  expect tab.texts(css(".bottlings h2")) == ["Tinto del Patio 2025"]
  tab.type("Day", "5")
  expect tab.texts(css(".timeline strong")) == ["May 20, 2025"]
  expect balance(tab) == ["5,830 L", "5,615 L", "0 L", "215 L"]
  tab.click("Replay")
  wait(1s)
  tab.click("Stop")
  wait(5s)
  expect balance(tab) == ["1,380 L", "1,380 L", "0 L", "0 L"]
}

fn milliliters(shown: Str) -> Int? {
  if shown == "Empty" { return 0 }
  Liters.read(shown.replace(",", "").replace(" L", ""))?.units
}

// Reads back the lists by grape, year and field, whose lines are like "El Alto 12.5%".
fn expect_mixture(tab: BrowserTab, expected: ModelWine) {
  for facet in Facet.all {
    shown = Map.of(tab.texts(css(".by-{facet.name} li")), line => {
      (name, percent) = line.cut_last(' ')
      figure = (percent else "").replace("<0.01", "0").replace("%", "")
      ("{name}", Hundredths.read(figure)?.units else panic("{line} has no share"))
    })

    for name in origins.map(origin => origin.name_by(facet)) {
      expect shown.get(name) == expected.hundredths(facet, name)
    }
  }
}

test "on any day of a busy book, the cellar and each wine's screen show the plain model's figures" {
  set_time_limit(240s)
  DrawnBook { book, models } = DrawnBook.of(1)
  tab = open_tab("/book")
  open_copy(tab, json.encode(book))
  for day in april(1).through(book.entries[book.entries.size - 1].date) {
    done = book.entries.filter(entry => entry.date <= day)
    wines = models[done.size].wines
    tab.visit("/?day={day}")
    expect tab.texts(css(".level")).filter_map(shown => milliliters(shown))
      == wines.map(wine => wine.milliliters)
    expect milliliters(balance(tab)[1]) == wines.sum(wine => wine.milliliters)
    expect tab.count(css(".bottlings li")) == done.count(entry => entry.work is :bottling(_, _))

    vessel = day.day % wines.size
    if wines[vessel].milliliters == 0 { continue }
    tab.click("Tank {vessel}")
    expect_mixture(tab, wines[vessel])
  }

  for at, entry in book.entries {
    if entry.work is not :bottling(_, _) { continue }
    tab.visit("/stops/bottles-{entry.id}")
    expect_mixture(tab, models[at + 1].moved)
  }
}
