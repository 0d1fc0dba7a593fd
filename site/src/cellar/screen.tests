import test_tabs { css, open_tab, wait }

with test_tabs

test "the cellar accounts for every liter, and shows what each vessel holds" {
  tab = open_tab("/")
  expect tab.texts(css(".balance dd")) == ["10,720 L", "6,290 L", "4,050 L", "380 L"]
  expect tab.texts(css(".tank .level"))
    == ["315 L", "2,050 L", "426.5 L", "924.5 L", "75 L", "408 L"]
  expect tab.texts(css(".barrel .level"))[..2] == ["225 L", "Empty"]
  expect tab.texts(css(".barrel small"))[0] == "57.77% País"
  tab.click("Field")
  expect tab.texts(css(".barrel small"))[0] == "100% Doña Elvira"
}

test "a vessel is drawn as full as it is" {
  // On its first day, Tank 5 has 820 of 1,000 liters, in a drawing that's 80 deep.
  tab = open_tab("/?day=2025-03-28")
  depth = (tab.attribute(css("li.tank rect"), "height") else "").to_float() else 0.0
  expect (depth - 65.6).abs() < 0.001
}

test "the slider and the replay show earlier days" {
  tab = open_tab("/")
  tab.type("Day", "10")
  expect tab.texts(css(".bottlings h2")) == ["Tinto del Patio 2025"]
  tab.type("Day", "5")
  expect tab.texts(css(".timeline strong")) == ["May 20, 2025"]
  expect tab.texts(css(".balance dd")) == ["5,830 L", "5,615 L", "0 L", "215 L"]
  tab.click("Replay")
  wait(1s)
  tab.click("Stop")
  wait(5s)
  expect tab.texts(css(".balance dd")) == ["1,380 L", "1,380 L", "0 L", "0 L"]
}
