import test_tabs { css, open_tab }

with test_tabs

test "a bottling's map has just its own sources, with the liters that each gave" {
  tab = open_tab("/")
  tab.click("Tinto del Patio 2025")
  expect tab.texts(css(".map .name")) == [
    "Doña Elvira 2025",
    "Tinaja 1",
    "La Ladera 2025",
    "Tank 5",
    "Cerro Alto 2025",
    "Tank 3",
    "Tank 4",
    "Tinto del Patio 2025",
  ]
  expect tab.texts(css(".map .detail")).map(text => Text(text.cut(' ').0))
    == ["420", "420", "360", "360", "120", "120", "900", "900"]
  expect tab.count(css(".river")) == 7
  expect tab.count(css(`.river[data-tip="360 L from Tank 5 to Tank 4"] .tone-1`)) == 1
  expect tab.count(css(".river path")) == 9
}

test "a vessel's wine can be followed one way at a time" {
  tab = open_tab("/")
  tab.click("Barrel 2")
  tab.click("On to the bottles")

  // 1,800 of Tank 6's 2,220 liters were bottled, and so that much of this barrel's 225.
  expect tab.texts(css(".map .detail"))
    == ["230.5 L · Jun 3, 2025", "225 L · Jun 9, 2026", "182.4 L · in bottles"]
  tab.click("Back to the vines")
  expect tab.texts(css(".map .name")) == [
    "La Ladera 2025", "Tank 5", "El Espino 2025", "Tank 1", "Los Boldos 2025", "Barrel 2",
    "Topping keg",
  ]
}

test "a stop on the whole map opens, and keeps the chosen colors" {
  tab = open_tab("/map")
  tab.click("Year")
  keg = css(".map .name", text: "Topping keg")

  // Asking for its size moves the test to a real browser, where the stop has to be drawn.
  expect tab.bounding_box(keg).width > 0.0
  tab.click(keg)
  expect tab.texts(css("h1")) == ["Topping keg"]
  expect tab.texts(css(".map [aria-current] .name")) == ["Topping keg"]
  expect tab.attribute("Year", "aria-pressed") == "true"
}

test "top-ups can be left off the map, along with where they came from" {
  tab = open_tab("/stops/lot-10")
  tab.click("Back to the vines")
  tab.click("Follow top-ups")
  expect tab.texts(css(".map .name")) == ["El Espino 2025", "Tank 1", "Los Boldos 2025", "Barrel 2"]
}

test "the liters in a river can be found with only a keyboard" {
  // Of the 225 L that Barrel 2 gave Tank 6, 1800/2220 were bottled. The diaries give only the 225.
  tab = open_tab("/stops/bottles-40")
  expect tab.count(css(`.river[data-tip="182.4 L from Barrel 2 to Tank 6"]`)) == 1
  tab.press_in("List the flows", "enter")
  expect tab.is_visible("182.4 L from Barrel 2 to Tank 6")
}

test "on every screen, what a tooltip says is on a control or can be opened with a key" {
  set_time_limit(120s)
  tab = open_tab(
    each("/", "/map", "/stops/lot-4", "/stops/harvest-2", "/bench", "/labels", "/book")
  )
  expect tab.count(css("[data-tip]:not(a[href], button, .river)")) == 0
  tips = List.filled_by(tab.count(css(".river")), at => {
    tab.attribute(css(".river:nth-of-type({at + 1})"), "data-tip") else panic("a river has a tip")
  })

  if not tips.is_empty() { tab.press_in("List the flows", "enter") }
  expect tab.texts(css(".flows li")) == tips
}
