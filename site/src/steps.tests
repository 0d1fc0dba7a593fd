// Steps and questions that the page tests share.
import json
import random
import test_tabs { BrowserTab, css }
import ./rules/book { Book }
import ./rules/origin { Facet }
import ./rules/units { Liters }

// The sample's liters: pressed, in vessels, bottled and lost.
pub const sample_balance: List<Text> = ["10,720 L", "6,290 L", "4,050 L", "380 L"]

pub fn open_in(language: Str, address: Str) -> BrowserTab {
  tab = test_tabs.open_blank_tab()
  tab.set_language(language)
  tab.visit(address)
  tab
}

pub fn balance(tab: BrowserTab) -> List<Text> { tab.texts(css(".balance dd")) }

pub fn problem(tab: BrowserTab) -> Text { tab.texts(css("form [role=alert]")).join(" ") }

// The messages of one kind that are showing, each without its button.
fn toasts(tab: BrowserTab, kind: Str) -> List<Text> {
  tab.texts(css(".toast[data-kind={kind}]")).map(text => Text(text.replace("×", "").trim()))
}

pub fn successes(tab: BrowserTab) -> List<Text> { toasts(tab, "success") }
pub fn warnings(tab: BrowserTab) -> List<Text> { toasts(tab, "warning") }
pub fn errors(tab: BrowserTab) -> List<Text> { toasts(tab, "error") }

// This isn't taken from store.stet, so the tests fail if the page stops looking where books are.
const book_key = "cellar-book"

pub fn stored_text(tab: BrowserTab) -> Text? { tab.stored(:unsent, book_key) }

pub fn stored_book(tab: BrowserTab) -> Book? { json.try_decode<Book>(try stored_text(tab)) }

// Saves a book as another tab would.
pub fn plant_book(tab: BrowserTab, book: Book, is_heard: Bool = true) {
  plant_text(tab, json.encode(book), is_heard: is_heard)
}

pub fn plant_text(tab: BrowserTab, text: Str, is_heard: Bool = true) {
  tab.store(:unsent, book_key, text, is_heard: is_heard)
}

// Picks a file for "Open a copy", and leaves any question about it unanswered.
pub fn pick_copy(tab: BrowserTab, contents: [u8]) {
  tab.click("Open a copy")
  tab.add_file("copy.json", "application/json", contents)
  tab.type(css("input[type=file]"), "copy.json")
}

pub fn open_copy(tab: BrowserTab, contents: [u8]) {
  pick_copy(tab, contents)
  tab.click("Replace")
}

const vessel_fields: List<Text> = ["From", "Into", "Wine to add to"]

// A vessel is chosen by its name.
pub fn fill(tab: BrowserTab, fields: [(Str, Str)]) {
  for (label, text) in fields {
    typed: Text = if vessel_fields.has(label) { option_for(tab, text) } else { text }
    tab.type(test_tabs.role(:field, label), typed)
  }
}

// A vessel's option may go on to give its liters. A form's options come after the screen's.
fn option_for(tab: BrowserTab, name: Str) -> Text {
  tab.texts(css("option")).last_where(option => option == name or option.starts_with("{name} ("))
    else panic("{name} isn't offered")
}

pub fn record(tab: BrowserTab, kind: Str, fields: [(Str, Str)]) {
  tab.click("Record")
  tab.click(css("dialog button", text: kind))
  fill(tab, fields)
  tab.click("Save")
}

pub fn record_pressing(tab: BrowserTab, field: Str, grape: Str, into: Str, liters: Str) {
  record(tab, "Pressing", [("Field", field), ("Grape", grape), ("Into", into), ("Liters", liters)])
}

// Opens the form for a new label, types its first claim's names, and leaves it unsaved.
pub fn begin_label(tab: BrowserTab, name: Str, facet: Facet, typed: Str) {
  tab.click("Add a label")
  fill(tab, [("Name", name), ("Subject of claim 1", facet.name), ("Names for claim 1", typed)])
}

// Has up to eight whole digits and three decimals, and each length is as likely as the others.
pub fn any_liters(edit rng: random.Rng) -> Liters {
  whole = rng.below(10.pow(rng.below(9)))
  step = 10.pow(rng.below(4))
  Liters.units(whole * 1000 + rng.below(1000) / step * step)
}

// Opens the form for a round on December 15, 2026, and leaves it unsaved.
pub fn begin_round(tab: BrowserTab, job: Str, fields: [(Str, Str)], ticks: [Str]) {
  tab.click("Round")
  tab.click(css("dialog button", text: job))
  fill(tab, [("Date", "2026-12-15")])
  fill(tab, fields)
  for name in ticks { tab.click("Tick {name}") }
}

// The sample's barrels, topped up with 17 L from Tank 2.
pub fn begin_topping(tab: BrowserTab) {
  begin_round(
    tab,
    "Top up",
    [("From", "Tank 2"), ("Total liters used", "17"), ("Find vessels", "Barrel")],
    [],
  )
  tab.click("Tick matches")
}

// What a round's form shows for each ticked vessel.
pub fn lines(tab: BrowserTab) -> List<Text> { tab.texts(css("dialog .line")) }

// What the cellar's screen shows that each of these vessels holds.
pub fn levels(tab: BrowserTab, names: [Str]) -> List<Text> {
  (shown_names, shown) = (tab.texts(css(".vessels strong")), tab.texts(css(".vessels .level")))
  names.map(name => shown[shown_names.find(name) else panic("there's no {name}")])
}

// Saves a last day for a vessel that has held wine, by way of Cellar and the vessel's own screen.
pub fn give_last_day(tab: BrowserTab, name: Str, last_day: Str) {
  for control in ["Cellar", name, "Edit vessel"] { tab.click(control) }
  fill(tab, [("Last day", last_day)])
  tab.click("Save")
}
