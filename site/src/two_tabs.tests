// Neither of two tabs undoes the other's work.
import test_tabs { css, open_tab }
import ./steps { fill, problem }

with test_tabs

test "a note that's added in one tab doesn't undo the liters that another has corrected" {
  (first, second) = (open_tab("/book"), open_tab("/book"))
  first.click("Correct entry 43")
  fill(first, [("Note", "Checked")])
  second.click("Correct entry 43")
  fill(second, [("Liters", "266.47")])
  second.click("Save")
  first.click("Save")
  second.click("Cellar")
  expect second.texts(css(".bottlings .verdict")) == ["Holds", "Holds", "Holds"]
  expect problem(first) == "Another tab has changed this entry. Cancel, and open it again."
  expect first.value("Note") == "Checked"
}
