import test_tabs { css, open_blank_tab, open_tab }
import ./steps { balance, sample_balance }

with test_tabs

test "every screen fits a phone" {
  set_time_limit(120s)
  tab = open_tab("/")
  tab.resize(390, 800)
  for link in ["Tank 6", "Map", "Bench", "Labels", "Book", "Cellar"] {
    tab.click(link)
    expect not tab.overflows_horizontally(css("html"))
  }

  tab.click("Record")
  expect not tab.overflows_horizontally(css("dialog .segmented"))
}

test "every screen of an empty book says what's missing" {
  tab = open_tab("/")
  tab.click("start your own book")
  tab.click("Replace")
  for link in ["Map", "Bench", "Labels", "Cellar"] {
    tab.click(link)
    expect tab.is_visible(css("main .empty"))
  }

  tab.click("Undo")
  expect balance(tab) == sample_balance
}

test "in Chile, a comma marks decimals, and 1.500 isn't taken for a liter and a half" {
  tab = open_blank_tab()
  tab.set_language("es-CL")
  tab.visit("/")
  steps.record(tab, "Loss", [("From", "2"), ("Liters", "1.500")])
  expect tab.is_visible("Save")
  steps.fill(tab, [("Liters", "2,5")])
  tab.click("Save")
  expect balance(tab)[3] == "382.5 L"
}

test "random use breaks nothing" {
  set_time_limit(180s)
  open_tab(each("/", "/bench", "/labels", "/book")).run_random_steps(40)
}
