// Where a comma marks decimals, the page writes liters as a field there would take them.
import test_tabs { css }
import ./steps { balance, fill, open_in }

with test_tabs

test "in Chile, the bench's limit can be typed just as it's shown" {
  tab = open_in("es-CL", "/bench")
  expect tab.texts(css(".answer h2, .supplies"))
    == ["Up to 46.0540 L", "Tank 2 holds 2050 L, and Tank 6 has room for 2092 L."]
  expect tab.value("Liters to try") == "46.0540"
  fill(tab, [("Liters to try", ""), ("Liters to try", "46.0540")])
  expect tab.texts(css(".verdict")) == ["Holds", "Holds", "Holds"]
  for control in ["Record this transfer", "Save", "Cellar"] { tab.click(control) }
  levels = tab.texts(css(".tank .level"))
  expect (levels[5], levels[1]) == ("454.0540 L", "2003.946 L")
}

test "in Chile, liters and bottles have no thousands mark" {
  tab = open_in("es-CL", "/")
  expect balance(tab) == ["10720 L", "6290 L", "4050 L", "380 L"]
  expect tab.texts(css(".tank .level"))[2] == "426.5 L"
  expect tab.texts(css(".bottlings small"))[1] == "2400 bottles of 750 mL · 92.72% Carménère"
  tab.click("Gran Reserva 2025")
  expect tab.is_visible("2400 bottles of 750 mL, filled on Jul 21, 2026")
  tab.click("List the flows")
  expect tab.is_visible("1216.2 L from Tank 1 to Tank 6")
}

test "in English, they have one" {
  tab = open_in("en-US", "/")
  expect balance(tab)[0] == "10,720 L"
  expect tab.texts(css(".bottlings small"))[1] == "2,400 bottles of 750 mL · 92.72% Carménère"
}
