// Where a comma marks decimals, the page writes liters as a field there would take them.
import json
import test_tabs { BrowserTab, css }
import unicode
import ./forms/figure { Figure, Notation }
import ./rules/book { Book }
import ./rules/entry { Entry, Vessel }
import ./rules/units { Liters }
import ./sample { sample_book, tank }
import ./steps { balance, fill, open_in, plant_book }

with test_tabs

test "in Chile, the bench's limit can be typed just as it's shown" {
  tab = open_in("es-CL", "/bench")
  expect tab.texts(css(".answer h2, .supplies"))
    == ["Up to 46.0540 L", "Tank 2 holds 2050 L, and Tank 6 has room for 2092 L."]
  expect tab.value("Liters to try") == "46.0540"
  fill(tab, [("Liters to try", ""), ("Liters to try", "46.0540")])
  expect tab.texts(css(".verdict")) == ["Holds", "Holds", "Holds"]
  for control in ["Record this transfer", "Save", "Cellar"] { tab.click(control) }
  levels = tab.texts(css(".tank .level"))
  expect (levels[5], levels[1]) == ("454.0540 L", "2003.946 L")
}

test "in Chile, liters and bottles have no thousands mark" {
  tab = open_in("es-CL", "/")
  expect balance(tab) == ["10720 L", "6290 L", "4050 L", "380 L"]
  expect tab.texts(css(".tank .level"))[2] == "426.5 L"
  expect tab.texts(css(".bottlings small"))[1] == "2400 bottles of 750 mL · 92.72% Carménère"
  tab.click("Gran Reserva 2025")
  expect tab.is_visible("2400 bottles of 750 mL, filled on Jul 21, 2026")
  tab.click("List the flows")
  expect tab.is_visible("1216.2 L from Tank 1 to Tank 6")
}

test "a browser that has a decimal comma gets plain figures, whatever its language" {
  (language, limit) = each(("de-DE", "46.0540"), ("fr-FR", "46.054"), ("en-ZA", "46.054"))
  tab = open_in(language, "/bench")
  expect tab.texts(css(".answer h2, .supplies"))
    == ["Up to {limit} L", "Tank 2 holds 2050 L, and Tank 6 has room for 2092 L."]
}

test "in English, liters and bottles keep their thousands mark" {
  tab = open_in("en-US", "/")
  expect balance(tab)[0] == "10,720 L"
  expect tab.texts(css(".bottlings small"))[1] == "2,400 bottles of 750 mL · 92.72% Carménère"
}

// The sample, with three decimals in some of its entries, levels and capacities.
fn awkward_book() -> Book {
  var book = sample_book()
  last = sample_book().entries[48]
  book.put_entry(Entry { ..last, id: 50, work: :transfer(tank(2), tank(6)), liters: 12.345 }, 3)
  book.put_vessel(Vessel { ..sample_book().vessels[4], capacity: 999.999 })
  book
}

test "in Chile, the book's search finds a volume as it's shown" {
  tab = open_in("es-CL", "/book")
  plant_book(tab, awkward_book())
  tab.type("Search", "12.3450")
  expect tab.texts(css("tbody tr"))
    == ["50 Nov 17, 2026 Transfer Tank 2 Tank 6 12.3450 L Evaporation"]
}

// Every figure on the screen, whatever it counts, with those in lists, tips and a slider's label.
fn figures(tab: BrowserTab) -> List<Text> {
  var texts: List<Text> = [tab.screen()] + tab.texts(css("option, svg text"))
  for (selector, name) in [
    (".amount [type=range]", "aria-valuetext"),
    ("dialog [inputmode=decimal]", "placeholder"),
    (".river:nth-of-type(1)", "data-tip"),
  ] {
    if tab.count(css(selector)) == 1 { texts.push(tab.attribute(css(selector), name) else "") }
  }

  unicode
    .split_where(texts.join(" "), char => char is not '0'..='9' | ',' | '.')
    .map(run => Text(unicode.trim_where(run, char => char is ',' | '.')))
    .filter(figure => not figure.is_empty())
}

// A step with no text is a click.
const tours: List<(Text, List<(Text, Text)>)> = [
  ("/", [("Tank 5", ""), ("Edit vessel", ""), ("Capacity in liters", "1.1250"), ("Save", "")]),
  (
    "/",
    [
      ("Add a vessel", ""), ("Kind", "tank"), ("Name", "Vat"), ("Capacity in liters", "0"),
      ("Save", ""),
    ],
  ),
  ("/?day=2026-06-09", [("Tank 6", ""), ("List the flows", "")]),
  ("/stops/bottles-40", [("List the flows", "")]),
  ("/stops/harvest-4", []),
  ("/map", [("List the flows", "")]),
  (
    "/labels",
    [
      ("Record", ""),
      ("From", "Tank 6"),
      ("Into", "Tank 5"),
      ("As much as possible", ""),
      ("Save", ""),
    ],
  ),
  (
    "/labels",
    [("Record", ""), ("From", "Tank 2"), ("Into", "Tank 5"), ("Liters", "1000"), ("Save", "")],
  ),
  ("/bench", [("Amount to try", "33"), ("Record this transfer", ""), ("Save", "")]),
  (
    "/bench",
    [("Liters to try", "1500"), ("Liters to try", "100000001"), ("Wine to add to", "Barrel 4")],
  ),
  (
    "/book",
    [("Delete entry 29", ""), ("Delete entry 50", ""), ("Undo", ""), ("Correct entry 50", "")],
  ),
  (
    "/book",
    [
      ("Round", ""),
      ("Empty", ""),
      ("Tick Tank 2", ""),
      ("Into", "Tank 5"),
      ("Into", "Tank 1"),
      ("Total liters of lees", "1.1250"),
      ("Save", ""),
      ("Emptying round", ""),
      ("Correct round 51", ""),
    ],
  ),
]

test "on every screen, a figure that's typed as it's shown is the number that English shows" {
  set_time_limit(240s)
  (language, notation) = each(("es-CL", Notation.chilean), ("fr-FR", Notation.french))
  (address, steps) = each(tours)
  tabs = ["en-US", language].map(tag => {
    tab = test_tabs.open_blank_tab(browser: tag)
    tab.set_language(tag)
    tab.visit(address)
    plant_book(tab, awkward_book())
    tab
  })

  for at in 0..=steps.size {
    meant = figures(tabs[0]).map(figure => Liters.read(figure.replace(",", "")))
    shown = figures(tabs[1])
    expect shown.size == meant.size
    for nth, figure in shown {
      // The one figure that's too large for a field is one that the test typed.
      if figure == "100000001" { continue }
      expect (figure, Figure.typed(figure, notation).amount()?.units) == (figure, meant[nth]?.units)
    }

    (target, text) = steps.get(at) else break
    for tab in tabs {
      if text.is_empty() { tab.click(target) } else { fill(tab, [(target, text)]) }
    }
  }
}
