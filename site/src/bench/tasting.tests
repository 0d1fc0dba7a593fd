import test_tabs { BrowserTab, css }
import ../steps { fill, open_in }

with test_tabs

// The bench opens on Tank 2 into Tank 6, as Estate Carménère.

fn claims(tab: BrowserTab) -> Text { tab.texts(css(".share, .verdict")).join(" ") }

fn advice(tab: BrowserTab) -> Text { tab.texts(css(".answer [role=alert]")).join(" ") }

fn expect_only_limits(tab: BrowserTab) {
  expect claims(tab) == ""
  expect tab.count(css(".mixture, .answer h3, figure circle")) == 0
  expect advice(tab).contains("Write ") and tab.is_disabled("Record this transfer")
  expect tab.texts(css(".answer h2, figcaption small"))
    == ["Up to 46.054 L", "Any amount", "Up to 46.054 L", "Any amount"]
}

test "in Chile, 56.054 gets no verdict, and 56,5 fails" {
  tab = open_in("es-CL", "/bench")
  fill(tab, [("Liters to try", "56.054")])
  expect_only_limits(tab)
  fill(tab, [("Liters to try", "56,5")])
  expect advice(tab) == "" and claims(tab) == "93.61% Holds 83.08% Fails 100% Holds"
}

test "in English, what isn't an amount gets no verdict, and 1500 fails" {
  tab = open_in("en-US", "/bench")
  for text in ["1,500", "-3", "abc", ""] {
    fill(tab, [("Liters to try", text)])
    expect_only_limits(tab)
    fill(tab, [("Liters to try", "1500")])
    expect advice(tab) == "" and claims(tab) == "98.44% Holds 20.22% Fails 100% Holds"
  }
}

test "a typed 0 shows the wine as it is" {
  tab = open_in(each("en-US", "es-CL"), "/bench")
  fill(tab, [("Liters to try", "0")])
  expect claims(tab) == "92.72% Holds 94.59% Holds 100% Holds"
  expect advice(tab) == "" and tab.is_disabled("Record this transfer")
}
