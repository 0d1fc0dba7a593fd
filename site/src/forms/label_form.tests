import json
import random
import test_tabs { BrowserTab, css, open_tab, role }
import ../rules/names { rename }
import ../sample { sample_book }
import ../steps {
  begin_label, fill, open_copy, plant_book, problem, record_pressing, stored_text, warnings,
}

with test_tabs

const names_field = "Names for claim 1"

// Returns the claim that the new label's card then shows.
fn save_label(tab: BrowserTab) -> Text? {
  tab.click("Save")
  tab.texts(css(".paper p")).last()
}

test "Enter claims Cuartel 1, though Cuartel 12 was pressed first" {
  set_time_limit(120s)
  typed = each("Cuartel 1", "cuartel 1")
  tab = open_tab("/labels")
  record_pressing(tab, "Cuartel 12", "Merlot", "Barrel 7", "150")
  record_pressing(tab, "Cuartel 1", "Merlot", "Barrel 2", "150")
  begin_label(tab, "New", :field, typed)
  tab.press("enter")
  expect save_label(tab) == "at least 85% Cuartel 1"

  for (name, from) in [("Uno", "Barrel 2"), ("Doce", "Barrel 7")] {
    steps.record(tab, "Bottling", [
      ("From", from),
      ("Name of the bottling", name),
      ("Label", "New"),
      ("Bottles", "200"),
    ])
  }

  expect tab.texts(css("article:nth-of-type(4) .verdict")) == ["Holds", "Fails"]
  expect warnings(tab) == ["Doce fails its label, New."]
}

test "Enter claims Cuartel 1 before any has been pressed" {
  tab = open_tab("/labels")
  record_pressing(tab, "Cuartel 12", "Merlot", "Barrel 7", "150")
  begin_label(tab, "New", :field, "Cuartel 1")
  tab.press("enter")
  expect save_label(tab) == "at least 85% Cuartel 1"
}

test "Enter alone doesn't take the name that's offered" {
  tab = open_tab("/labels")
  begin_label(tab, "New", :grape, "Sauvignon")
  expect tab.is_visible(role(:option, "Cabernet Sauvignon"))
  tab.press("enter")
  expect save_label(tab) == "at least 85% Sauvignon"
  expect tab.texts(css("article:nth-of-type(4) .eligible a")) == []
}

test "an offered name is taken by a click, or by an arrow key and Enter" {
  arrow = each("", "down", "up")
  tab = open_tab("/labels")
  begin_label(tab, "New", :grape, "Sauvignon")
  if arrow.is_empty() {
    tab.click(role(:option, "Cabernet Sauvignon"))
  } else {
    tab.press(arrow)
    tab.press("enter")
  }

  expect save_label(tab) == "at least 85% Cabernet Sauvignon"
}

test "Enter after the last comma claims nothing more" {
  tab = open_tab("/labels")
  begin_label(tab, "New", :grape, "pais,carignan,")
  tab.press("enter")
  expect save_label(tab) == "at least 85% País + Carignan"
}

test "a label's refusal stays while its name is typed" {
  tab = open_tab("/labels")
  begin_label(tab, "", :grape, "")
  tab.click("Save")
  fill(tab, [("Name", "New")])
  expect problem(tab) == "Name the label."
}

test "a pressing refuses a new name that a label would split, and keeps what was typed" {
  (facet, name) = each(
    (Facet.field, "Cuartel 3, norte"),
    (:field, "Cuartel 3; norte"),
    (:grape, "Merlot, Malbec"),
  )
  tab = open_tab("/")
  steps.record(tab, "Pressing", [
    ("Field", "Cuartel 3"),
    ("Grape", "Merlot"),
    ("Into", "Barrel 2"),
    ("Liters", "150"),
    (facet.title, name),
  ])
  expect problem(tab)
    == "A new {facet.name}'s name can't have a comma or a semicolon,"
      + " since those separate the names in a label."
  expect tab.value(role(:field, facet.title)) == name and steps.stored_book(tab) is none
}

test "a name that the book has with a comma can still be pressed, corrected and chosen" {
  set_time_limit(120s)
  tab = open_tab("/book")
  saved = json.encode(sample_book()).replace("Doña Elvira", "Cuartel 3, norte")
  open_copy(tab, saved)
  expect stored_text(tab) == saved

  tab.type("Search", "norte")
  tab.click("Correct entry 27")
  fill(tab, [("Note", "Old vines")])
  tab.click("Save")
  expect tab.is_visible(css("td", text: "Old vines"))
  record_pressing(tab, "cuartel 3, Norte", "Merlot", "Barrel 2", "150")
  expect tab.is_visible("Cuartel 3, norte Merlot 2027")

  tab.click("Labels")
  begin_label(tab, "New", :field, "Cuartel 3")
  tab.click(role(:option, "Cuartel 3, norte"))
  expect save_label(tab) == "at least 85% Cuartel 3, norte"
  expect tab.texts(css("article:nth-of-type(4) .eligible a"))
    == ["Tinaja 2", "Barrel 1", "Barrel 2", "Tinaja 1"]
}

// Most of these are part of another.
const fields: List<Text> = ["Cuartel 12", "Cuartel 1", "La Peña Alta", "La Peña", "La Pena"]

// What's typed, and the name that it stands for, in the book's spelling if it has one.
const typings: List<(Text, Text)> = [
  ("Cuartel 1", "Cuartel 1"),
  (" CUARTEL  1 ", "Cuartel 1"),
  ("cuartel 12", "Cuartel 12"),
  ("Cuartel", "Cuartel"),
  ("la peña", "La Peña"),
  ("La Pena", "La Pena"),
  ("alta", "alta"),
  ("El Bajo", "El Bajo"),
]

fn open_with_fields() -> BrowserTab {
  var book = sample_book()
  for at, name in known_names(sample_book(), :field) { rename(edit book, :field, name, fields[at]) }
  tab = open_tab("/labels")
  plant_book(tab, book)
  tab
}

type Ending = enter | tab | comma | comma_and_enter | reopened | pointer_and_enter | click | arrows

// Ends a name that has been typed. Returns the offer that was chosen in its place, if one was.
fn end_name(tab: BrowserTab, typed: Str, ending: Ending, edit rng: random.Rng) -> Text? {
  offered = fields.filter(name => tab.is_visible(role(:option, name)))
  at = rng.below(max(offered.size, 1))
  match ending {
    :tab => tab.press("tab")
    :comma | :comma_and_enter | :reopened => {
      fill(tab, [(names_field, "{typed},")])
      if ending == :reopened { tab.press("backspace") }
      has_list = fields.any(name => tab.is_visible(role(:option, name)))

      // With nothing typed and no list, Enter would save the label.
      if ending == :reopened or (ending == :comma_and_enter and has_list) { tab.press("enter") }
    }
    :pointer_and_enter if not offered.is_empty() => {
      tab.hover(role(:option, offered[at]))
      tab.press("enter")
    }
    :click if not offered.is_empty() => {
      tab.click(role(:option, offered[at]))
      return offered[at]
    }
    :arrows if not offered.is_empty() => {
      for _ in 0..=at { tab.press("down") }
      tab.press("enter")
      return offered[at]
    }
    else => tab.press("enter")
  }

  none
}

test "a label claims just the names that were typed or chosen, however each is ended" {
  set_time_limit(240s)
  var rng = random.new(each(1, 2))
  tab = open_with_fields()
  for _ in 0..10 {
    var wanted = Set<Text>()
    begin_label(tab, "New", :field, "")
    for _ in 0..=rng.below(4) {
      (typed, name) = typings[rng.below(typings.size)]
      fill(tab, [(names_field, typed)])
      _ = wanted.add(
        end_name(tab, typed, Ending.all[rng.below(Ending.all.size)], edit rng) else name
      )
    }

    expect save_label(tab) == "at least 85% {wanted.keys().join(" + ")}"
    tab.click("Undo")
  }
}

test "any name that a pressing saves can be typed in a label, which that wine then passes" {
  set_time_limit(240s)
  facet = each(Facet.grape, :field)
  tab = open_tab("/labels")
  var refused = ""
  for mark in "!\"#$%&'()*+,-./:;<=>?@[\\]^_`\{|}~\t，·–".chars {
    name = "{mark}Lote{mark} 3{mark}"
    steps.record(tab, "Pressing", [
      ("Field", "El Bajo"),
      ("Grape", "Merlot"),
      ("Into", "Barrel 2"),
      ("Liters", "150"),
      (facet.title, name),
    ])
    if tab.is_visible("Cancel") {
      refused.push_char(mark)
      tab.click("Cancel")
      continue
    }

    // The book has a space in place of a tab.
    begin_label(tab, "New", facet, name.replace("\t", " "))
    tab.press(if facet == :grape { "enter" } else { "tab" })
    tab.click("Save")
    expect tab.texts(css("article:nth-of-type(4) .eligible a")) == ["Barrel 2"]
    for _ in 0..2 { tab.click("Undo") }
  }

  expect refused == ",;"
}
