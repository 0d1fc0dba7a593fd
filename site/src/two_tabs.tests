// Neither of two tabs undoes the other's work.
import json
import random
import test_tabs { BrowserTab, css, open_tab }
import ./rules/book { Book }
import ./rules/entry { Entry, Vessel }
import ./rules/label { Label }
import ./rules/names { rename }
import ./sample { sample_book, tank }
import ./steps { balance, begin_label, fill, plant_book, problem, stored_book, successes }

with test_tabs

test "a note that's added in one tab doesn't undo the liters that another has corrected" {
  (first, second) = (open_tab("/book"), open_tab("/book"))
  first.click("Correct entry 43")
  fill(first, [("Note", "Checked")])
  second.click("Correct entry 43")
  fill(second, [("Liters", "266.47")])
  second.click("Save")
  first.click("Save")
  second.click("Cellar")
  expect second.texts(css(".bottlings .verdict")) == ["Holds", "Holds", "Holds"]
  expect problem(first) == "Another tab has changed this entry. Cancel, and open it again."
  expect first.value("Note") == "Checked"
}

// Barrel 4 is the tenth vessel, and House red is the third label.
table Form | address: Str    | button: Str {
  pressing | "/book"         | "Correct entry 29"
  transfer | "/book"         | "Correct entry 37"
  vessel   | "/stops/lot-13" | "Edit vessel"
  label    | "/labels"       | "Edit House red"
}

type Change = respell | correct | delete | delete_earlier | resize | raise_minimum

fn changed_book(change: Change) -> Book {
  var book = sample_book()
  match change {
    :respell => rename(edit book, :grape, "Carménère", "Carmenere")
    :correct => book.put_entry(Entry { ..sample_book().entries[36], liters: 140 }, 1)
    :delete => book.remove_entry(37)
    :delete_earlier => {
      for id in [49, 36] { book.remove_entry(id) }
    }
    :resize => book.put_vessel(Vessel { ..sample_book().vessels[9], capacity: 300 })
    :raise_minimum => {
      var label = copy sample_book().labels[2]
      label.claims[0].minimum = 90
      book.put_label(label)
    }
  }

  book
}

table touches(change: Change, form: Form) -> Bool {
  :respell            | :pressing => true
  :correct or :delete | :transfer => true
  :resize             | :vessel   => true
  :raise_minimum      | :label    => true
  _                   | _         => false
}

test "whatever another tab does while a form is open, saving it untouched changes nothing" {
  set_time_limit(240s)
  (form, change) = (each(Form.all), each(Change.all))
  tab = open_tab(form.address)
  tab.click(form.button)
  plant_book(tab, changed_book(change))
  tab.click("Save")
  expect stored_book(tab) == changed_book(change)

  // It's only refused if the other tab changed the very thing that it shows.
  expect tab.is_visible("Save") == touches(change, form)
  expect problem(tab).starts_with("Another tab") == touches(change, form)
}

test "a bottling isn't saved under a label that another tab has removed" {
  (first, second) = (open_tab("/labels"), open_tab("/labels"))
  begin_label(second, "Varietal", :grape, "Syrah,")
  second.click("Save")
  first.click("Record")
  first.click(css("dialog button", text: "Bottling"))
  fill(first, [
    ("From", "Tank 2"),
    ("Name of the bottling", "Nuevo"),
    ("Bottles", "12"),
    ("Label", "Varietal"),
  ])
  second.click("Edit Varietal")
  second.click("Remove")
  first.click("Save")
  expect problem(first) == "Its label has been removed. Choose another, or none."
  fill(first, [("Label", "None yet")])
  first.click("Save")
  expect successes(first) == ["Saved the bottling of 9 L from Tank 2."]
}

test "undoing an entry that couldn't be saved doesn't erase another tab's" {
  (first, second) = (open_tab("/"), open_tab("/"))
  first.set_storage_full(true)
  steps.record(first, "Loss", [("From", "Tank 2"), ("Liters", "5")])
  first.set_storage_full(false)
  steps.record(second, "Loss", [("From", "Tank 4"), ("Liters", "100")])
  first.click("Undo")
  second.reload()
  expect balance(second)[3] == "480 L"
}

type Step = record | undo | redo | reload

fn saved_losses(tab: BrowserTab, tank_number: Int) -> List<Entry> {
  book = stored_book(tab) else sample_book()
  book.entries.filter(entry => entry.work == :loss(tank(tank_number)))
}

test "no step in one tab adds or removes the other's saved entries, even as storage fills up" {
  set_time_limit(240s)
  var rng = random.new(each(1, 2, 3, 4))
  tabs: List<BrowserTab> = [open_tab("/labels"), open_tab("/labels")]
  tanks = [2, 4]
  for _ in 0..25 {
    own = rng.below(2)
    (tab, others_tank) = (tabs[own], tanks[1 - own])
    others = saved_losses(tab, others_tank)
    tab.set_storage_full(rng.below(3) == 0)
    match [Step.record, :record, :undo, :undo, :redo, :reload][rng.below(6)] {
      :record => steps.record(tab, "Loss", [("From", "Tank {tanks[own]}"), ("Liters", "1")])
      :undo => if tab.is_enabled("Undo") { tab.click("Undo") }
      :redo => if tab.is_enabled("Redo") { tab.click("Redo") }
      :reload => tab.reload()
    }

    expect saved_losses(tab, others_tank) == others
  }
}
