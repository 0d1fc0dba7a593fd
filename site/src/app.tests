import random
import test_tabs { BrowserTab, css, open_blank_tab, open_tab }
import ./rules/units { Liters }
import ./steps { any_liters, balance, fill, open_in, sample_balance, stored_text }

with test_tabs

test "every screen fits a phone" {
  set_time_limit(120s)
  tab = open_tab("/")
  tab.resize(390, 800)
  for link in ["Tank 6", "Map", "Bench", "Labels", "Book", "Cellar"] {
    tab.click(link)
    expect not tab.overflows_horizontally(css("html"))
  }

  tab.click("Record")
  expect not tab.overflows_horizontally(css("dialog .segmented"))
  tab.click("Cancel")
  steps.begin_topping(tab)
  expect not tab.overflows_horizontally(css("dialog"))
  for control in ["Save", "Book", "Top-up round"] { tab.click(control) }
  expect not tab.overflows_horizontally(css("html"))
}

test "every screen of an empty book says what's missing" {
  tab = open_tab("/")
  tab.click("start your own book")
  tab.click("Replace")
  for link in ["Map", "Bench", "Labels", "Cellar"] {
    tab.click(link)
    expect tab.is_visible(css("main .empty"))
  }

  tab.click("Undo")
  expect balance(tab) == sample_balance
}

test "an address that has nothing says so, and leads back to the cellar" {
  tab = open_tab("/nowhere")
  expect tab.texts(css("h1")) == ["There's nothing at this address."]
  tab.click("Back to the cellar")
  expect tab.texts(css("h1")) == ["The cellar"]
}

test "in Chile, a comma marks decimals, and 1.500 isn't taken for a liter and a half" {
  tab = open_blank_tab()
  tab.set_language("es-CL")
  tab.visit("/")
  steps.record(tab, "Loss", [("From", "Tank 2"), ("Liters", "1.500")])
  expect tab.is_visible("Save")
  expect steps.problem(tab) == "1.500 could be two numbers. Write 1500 or 1.5."
  steps.fill(tab, [("Liters", "2,5")])
  tab.click("Save")
  expect balance(tab)[3] == "382.5 L"
}

// Reads a figure that the page filled in, which has to be as short as a field would take it.
fn filled_in(tab: BrowserTab, language: Str, field: Str) -> Liters? {
  figure = tab.value(field)
  (whole, decimals) = figure.cut('.')
  expect whole.parse_digits(10).map(number => "{number}") == whole
  liters = try Liters.read(figure)
  if language == "es-CL" and 1 <= liters < 1000 and liters.units % 10 != 0 {
    expect figure == "{liters}0"
  } else if decimals is some(digits) {
    expect not digits.is_empty() and not digits.ends_with("0")
  }

  liters
}

fn expect_kept(tab: BrowserTab, language: Str, field: Str, liters: Liters) {
  book = stored_text(tab)
  expect book is not none and filled_in(tab, language, field) == liters
  tab.click("Save")
  expect not tab.is_visible("Save") and stored_text(tab) == book
}

test "each form writes any liters plainly, and saves them exactly if they're left alone" {
  set_time_limit(240s)
  (language, seed) = each(("es-CL", 1), ("en-US", 2))
  tab = open_in(language, "/")
  var rng = random.new(seed)
  edges: List<Liters> = [0.001, 1.125, 999.999, 100_000_000]
  for liters in List.filled_by(8, _ => max(any_liters(edit rng), 0.001)) + edges {
    tab.click("Add a vessel")
    fill(tab, [("Name", "Vat"), ("Capacity in liters", "{liters}0")])
    tab.click("Save")
    tab.click("Vat")
    expect_kept(tab, language, "Capacity in liters", liters)

    steps.record(tab, "Pressing", [("Field", "El Bajo"), ("Grape", "Syrah")])
    fill(tab, [("Into", "Vat")])
    tab.click("As much as possible")
    expect filled_in(tab, language, "Liters") == liters
    tab.click("Save")

    tab.click("Book")
    tab.click("Correct entry 50")
    expect_kept(tab, language, "Liters", liters)
    for control in ["Undo", "Undo", "Cellar"] { tab.click(control) }
  }
}

test "the bench writes what it offers plainly, for each wine and all along its slider" {
  set_time_limit(120s)
  tab = open_in("es-CL", "/bench")
  for wine in tab.texts(css(".candidate strong")).reversed() {
    tab.click(css(".candidate strong", text: wine))
    expect filled_in(tab, "es-CL", "Liters to try") is not none and tab.count(css(".verdict")) == 3
  }

  // For Tank 2, the slider reaches twice the limit of 46.054 L.
  for percent in 0..=100 {
    tab.type("Amount to try", "{percent}")
    expect filled_in(tab, "es-CL", "Liters to try")
      == Liters.units((92_108 * percent).ceil_div(100))
  }
}

test "random use breaks nothing" {
  set_time_limit(180s)
  open_tab(each("/", "/bench", "/labels", "/book")).run_random_steps(40)
}
