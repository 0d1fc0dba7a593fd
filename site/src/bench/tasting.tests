import random
import test_tabs { BrowserTab, css }
import ../rules/units { Hundredths, Liters }
import ../steps { any_liters, fill, open_in }

with test_tabs

// The bench opens on Tank 2 into Tank 6, as Estate Carménère.

fn claims(tab: BrowserTab) -> Text { tab.texts(css(".share, .verdict")).join(" ") }

fn advice(tab: BrowserTab) -> Text { tab.texts(css(".answer [role=alert]")).join(" ") }

fn expect_only_limits(tab: BrowserTab, language: Str) {
  limit = if language == "es-CL" { "Up to 46.0540 L" } else { "Up to 46.054 L" }
  expect claims(tab) == ""
  expect tab.count(css(".mixture, .answer h3, figure circle")) == 0
  expect advice(tab).contains("Write ") and tab.is_disabled("Record this transfer")
  expect tab.texts(css(".answer h2, figcaption small"))
    == [limit, "Any amount", limit, "Any amount"]
}

test "in Chile, 56.054 gets no verdict, and 56,5 fails" {
  tab = open_in("es-CL", "/bench")
  fill(tab, [("Liters to try", "56.054")])
  expect_only_limits(tab, "es-CL")
  fill(tab, [("Liters to try", "56,5")])
  expect advice(tab) == "" and claims(tab) == "93.61% Holds 83.08% Fails 100% Holds"
}

test "in English, what isn't an amount gets no verdict, and 1500 fails" {
  tab = open_in("en-US", "/bench")
  for text in ["1,500", "-3", "abc", ""] {
    fill(tab, [("Liters to try", text)])
    expect_only_limits(tab, "en-US")
    fill(tab, [("Liters to try", "1500")])
    expect advice(tab) == "" and claims(tab) == "98.44% Holds 20.22% Fails 100% Holds"
  }
}

test "a typed 0 shows the wine as it is" {
  tab = open_in(each("en-US", "es-CL"), "/bench")
  fill(tab, [("Liters to try", "0")])
  expect claims(tab) == "92.72% Holds 94.59% Holds 100% Holds"
  expect advice(tab) == "" and tab.is_disabled("Record this transfer")
}

const not_amounts: List<Text> = [
  "", " ", "abc", "-3", "1,500", "46,054", "5 L", "1.2.3", "0.0001", "100000001",
]

type Step = type_amount | type_other | slide | press_enter | leave

fn take_any_step(tab: BrowserTab, edit rng: random.Rng) {
  match Step.all[rng.below(Step.all.size)] {
    // With a fourth decimal, no figure could be two numbers.
    :type_amount => tab.type("Liters to try", "{any_liters(edit rng)}0")
    :type_other => tab.type("Liters to try", not_amounts[rng.below(not_amounts.size)])
    :slide => tab.type("Amount to try", "{rng.below(101)}")
    :press_enter => tab.press_in("Liters to try", "enter")
    :leave => tab.focus("Label to keep")
  }
}

// Tank 6 has 408 L, of which 2100/2220 is from 2025, and Tank 2 has none from that year.
fn expect_verdict_for(tab: BrowserTab, added: Liters) {
  hundredths = 10_000 * 408_000 * 2100 / (2220 * (408_000 + added.units))
  shown = tab.texts(css(".share"))[1].replace("<0.01", "0").replace("%", "")
  expect Hundredths.read(shown) == Hundredths.units(hundredths)
  expect tab.texts(css(".verdict"))[1] == if hundredths >= 8500 { "Holds" } else { "Fails" }
  expect advice(tab) == "" and tab.is_enabled("Record this transfer") == (0 < added <= 2050)
}

test "a verdict is always for the amount that the field shows" {
  set_time_limit(240s)
  (language, seed) = each(("es-CL", 1), ("en-US", 2))
  tab = open_in(language, "/bench")
  var rng = random.new(seed)
  for _ in 0..150 {
    take_any_step(tab, edit rng)
    shown = tab.value("Liters to try")
    if not_amounts.has(shown) {
      expect_only_limits(tab, language)
    } else {
      expect_verdict_for(tab, Liters.read(shown) else panic("no step writes {shown}"))
    }
  }
}

test "the bench and its slider write no needless zeros" {
  tab = open_in("en-US", "/bench")
  tab.click(css(".candidate strong", text: "Tank 1"))
  expect tab.value("Liters to try") == "315"
  tab.type("Amount to try", "50")
  expect tab.value("Liters to try") == "157.5"
  tab.type("Amount to try", "0")
  expect tab.value("Liters to try") == "0"
}

test "in Chile, the 46.0540 that the bench offers is recorded exactly" {
  tab = open_in("es-CL", "/bench")
  tab.click("Record this transfer")
  expect tab.value("Liters") == "46.0540"
  tab.click("Save")
  expect claims(tab) == "93.46% Holds 85% Holds 100% Holds"
  tab.click("Cellar")
  levels = tab.texts(css(".tank .level"))
  expect (levels[1], levels[5]) == ("2003.946 L", "454.0540 L")
}

test "in Chile, a typed 46.054 is refused, though the bench offered that amount" {
  tab = open_in("es-CL", "/bench")
  fill(tab, [("Liters to try", "46"), ("Liters to try", "46.054")])
  expect_only_limits(tab, "es-CL")
  expect advice(tab) == "46.054 could be two numbers. Write 46054 or 46.0540."
}
