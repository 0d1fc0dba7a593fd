// The example in README.md, step for step.
import test_tabs { css, open_tab }
import ./steps { fill, levels, successes, warnings }

test "the example runs exactly as it's shown" with test_tabs {
  set_time_limit(120s)
  tab = open_tab("/")
  steps.record(tab, "Transfer", [
    ("Date", "2026-12-01"), ("From", "Tank 2"), ("Into", "Tank 6"), ("Liters", "20"),
  ])
  expect successes(tab) == ["Saved the transfer of 20 L from Tank 2 to Tank 6."]
  expect levels(tab, ["Tank 6"]) == ["428 L"]

  steps.record(tab, "Bottling", [
    ("Date", "2026-12-02"),
    ("From", "Tank 6"),
    ("Name of the bottling", "Reserva Chica"),
    ("Label", "Estate Carménère"),
    ("Bottles", "200"),
  ])
  expect levels(tab, ["Tank 6"]) == ["278 L"] and warnings(tab) == []

  tab.click("Reserva Chica")
  expect tab.texts(css(".by-field li"))
    == ["El Espino 70.65%", "Los Boldos 22.41%", "Cerro Alto 6.44%", "La Ladera 0.49%"]
  tab.click("List the flows")
  expect tab.is_visible("33.6 L from Los Boldos Carménère 2025 to Tank 1")

  expect tab.texts(css(".labels details[open] summary, details[open] .claim"))[..3] == [
    "Estate Carménère Holds",
    "Carménère Holds 93.06% of the wine, and needs 85%",
    "2025 Holds 90.17% of the wine, and needs 85%",
  ]

  for control in ["Cellar", "Tank 6", "What can be added?"] { tab.click(control) }
  expect tab.texts(css(".answer hgroup > *"))[..3] == [
    "Tank 2 into Tank 6, as Estate Carménère",
    "Up to 16.922 L",
    "A milliliter more, and the blend falls short on 2025.",
  ]
  fill(tab, [("Liters to try", "17")])
  expect tab.texts(css(".share, .verdict"))[2..4] == ["84.97%", "Fails"]
}
