import test_tabs { css, open_tab }

with test_tabs

test "a bottling shows its mixture by grape, year and field" {
  tab = open_tab("/")
  expect tab.texts(css(".bottlings .verdict")) == ["Holds", "Holds", "Fails"]
  tab.click("Gran Reserva 2025")
  expect tab.is_visible("2,400 bottles of 750 mL, filled on Jul 21, 2026")

  // Of the blend's 2,220 L, 150 were Cabernet, 11.5 were Syrah top-ups and 120 were from 2026.
  expect tab.texts(css(".by-grape li"))
    == ["Carménère 92.72%", "Cabernet Sauvignon 6.75%", "Syrah 0.51%"]
  expect tab.texts(css(".by-year li")) == ["2025 94.59%", "2026 5.4%"]

  // Los Boldos gave 700/2600 of the 1,938.5 L that came from Tank 1.
  expect tab.texts(css(".by-field li"))
    == ["El Espino 69.21%", "Los Boldos 23.5%", "Cerro Alto 6.75%", "La Ladera 0.51%"]
}

test "a vintage of 84.9986% fails a claim of 85%" {
  tab = open_tab("/")
  tab.click("Cerro Alto 2025")
  expect tab.texts(css("details[open] .verdict")) == ["Fails", "Holds", "Fails", "Holds"]
  expect tab.texts(css("details[open] .failing small")) == ["84.99% of the wine, and needs 85%"]
}

test "bottles can be followed back to a field, and that field forward to everywhere it went" {
  tab = open_tab("/")
  tab.click("Tinto del Patio 2025")
  for name in ["Tank 4", "Tinaja 1", "Doña Elvira Carignan 2025"] {
    tab.click(css(".diary a", text: name))
  }

  expect tab.is_visible("560 L pressed on Mar 21, 2025")
  expect tab.texts(css(".whereabouts li div"))
    == ["Tinto del Patio 2025 (bottled)", "Barrel 1", "Tinaja 1"]
  expect tab.texts(css(".whereabouts .number")) == ["420 L", "95 L", "45 L"]
}

test "a vessel that's picked on an earlier day shows its wine as it was then" {
  tab = open_tab("/?day=2025-10-14")
  tab.click("Barrel 3")
  expect tab.texts(css(".by-grape li")) == ["Carménère 97.11%", "Syrah 2.88%"]
  expect tab.texts(css("details[open] small"))[0] == "97.11% of the wine, and needs 85%"
  tab.click("Show the latest")
  expect tab.texts(css(".by-grape li"))
    == ["Carménère 93.22%", "Cabernet Sauvignon 4%", "Syrah 2.77%"]
  expect tab.texts(css(".diary .number")) == ["+225 L", "−6.5 L", "+6.5 L", "−9 L", "+9 L"]
  expect tab.texts(css(".diary .what"))[..3]
    == ["From Tank 1", "Lost", "Topped up from Topping keg"]
  expect tab.texts(css(".whereabouts .number")) == ["225 L", "15.5 L"]
}

test "a lot that more was poured into leads on to the new one" {
  tab = open_tab("/stops/lot-3")
  tab.click("Show the new lot")
  expect tab.is_visible("Holds 426.5 L of 2,000 L, in a lot begun on Aug 11, 2026")
  expect tab.texts(css(".diary .number")) == ["+1,010 L", "+500 L", "+266.5 L", "−1,350 L"]
}

test "a link to a wine that has gone says so" {
  expect open_tab("/stops/lot-999").is_visible("That wine isn't in the book")
}

test "the bars and gauges are drawn to their shares" {
  // The Tinto is 420 L of Carignan and 360 of Syrah in 900, and its label asks for 75% of the two.
  tab = open_tab("/stops/bottles-24")
  gauge = "details[open] .claim:nth-of-type(1)"
  for (selector, percent) in [
    (".by-grape .bar .tone-0", "46.66"),
    ("{gauge} .filled", "86.66"),
    ("{gauge} .notch", "75%"),
  ] {
    expect (tab.attribute(css(selector), "style") else "").contains(percent)
  }
}
