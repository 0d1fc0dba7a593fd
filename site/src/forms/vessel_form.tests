import test_tabs { css, open_tab }
import ../steps { fill, problem }

with test_tabs

test "a new vessel needs a name of its own, and can be removed until it's used" {
  tab = open_tab("/")
  tab.click("Add a vessel")
  tab.click("Save")
  expect problem(tab) == "Name the vessel."
  fill(tab, [("Name", "tank  1")])
  tab.click("Save")
  expect problem(tab) == "Another vessel has that name."
  fill(tab, [("Name", "El Huevo"), ("Kind", "tank")])
  tab.click("Save")
  expect tab.texts(css(".tank strong")).last() == "El Huevo"
  tab.click("El Huevo")
  expect tab.value("Capacity in liters").to_float() == 5000.0
  tab.click("Remove")
  expect tab.texts(css(".tank strong")).last() == "Tank 6"
}

test "a vessel in use can be renamed, but not shrunk below what it has held" {
  tab = open_tab("/")
  tab.click("Tank 5")
  tab.click("Edit vessel")
  expect not tab.is_visible("Remove")
  fill(tab, [("Name", "El Chico"), ("Capacity in liters", "819")])
  tab.click("Save")
  expect problem(tab)
    .ends_with("on Mar 28, 2025 impossible. Tank 5 would have room for only 819 L.")
  fill(tab, [("Capacity in liters", "820")])
  tab.click("Save")
  expect tab.texts(css("h1")) == ["El Chico"]
  expect tab.is_visible("Holds 75 L of 820 L, in a lot begun on Mar 28, 2025")
}

test "a barrel can be topped up from its own screen" {
  tab = open_tab("/")
  tab.click("Barrel 5")
  tab.click("Work on this wine")
  tab.click("Top-up")
  fill(tab, [("From", "Topping keg")])
  tab.click("As much as possible")
  tab.click("Save")
  expect tab.texts(css(".by-grape li")) == ["Carménère 96.88%", "Syrah 3.11%"]
}

test "a capacity is shown with no needless zeros" {
  tab = open_tab("/")
  tab.click("Barrel 4")
  tab.click("Edit vessel")
  expect tab.value("Capacity in liters") == "225"
}

test "a capacity that isn't an amount is refused, and isn't taken for a blank one" {
  tab = open_tab("/")
  tab.click("Add a vessel")
  for (text, expected) in [
    ("1,500", "1,500 could be two numbers. Write 1500 or 1.5."),
    ("0", "Enter from 0.001 to 100,000,000 liters."),
  ] {
    fill(tab, [("Name", "El Huevo"), ("Capacity in liters", text)])
    tab.click("Save")
    expect problem(tab) == expected
  }
}

test "several vessels are added together or not at all, and one Undo removes them" {
  tab = open_tab("/")
  tab.click("Add a vessel")
  for (name, count, expected) in [
    ("Barrel 8", "40", "Another vessel has the name Barrel 8, so none was added."),
    ("tinaja 0", "2", "Another vessel has the name tinaja 1, so none was added."),
    ("Barrel", "40", "To add several, end the name in a number, as in Barrel 9 or B-09."),
    ("Barrel 9", "201", "Enter a count from 1 to 200."),
    ("Barrel 9", "", "Enter a count from 1 to 200."),
  ] {
    fill(tab, [("Name", name), ("How many", count)])
    tab.click("Save")
    expect problem(tab) == expected and tab.count(css(".vessels li")) == 17
  }

  fill(tab, [("How many", "40"), ("Capacity in liters", "228")])
  tab.click("Save")
  expect tab.texts(css(".barrel strong")) == List.filled_by(48, at => "Barrel {at + 1}")
  tab.click("Barrel 48")
  expect tab.value("Capacity in liters") == "228" and not tab.is_visible("How many")
  for control in ["Cancel", "Undo"] { tab.click(control) }
  expect tab.count(css(".vessels li")) == 17 and tab.is_disabled("Undo")
}

test "a vessel's refusal stays while its name is typed" {
  tab = open_tab("/")
  for control in ["Add a vessel", "Save"] { tab.click(control) }
  fill(tab, [("Name", "El Huevo")])
  expect problem(tab) == "Name the vessel."
}
