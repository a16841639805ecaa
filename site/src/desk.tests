import test_tabs { css, open_tab }
import ./helpers { cell, check_table, headline_of, open_example, shown }

with test_tabs

test "Undo and Redo go between tables of different sizes" {
  tab = open_tab("/")
  check_table(tab, "x,1\n1,1")
  open_example(tab, "Blanks that hold")
  tab.click(cell(6, 4))
  tab.click("Undo")
  expect shown(tab, ".inspector h2") == "Row 1, Column 1"
  tab.click("Undo")
  tab.click(cell(10, 5))
  tab.click("Redo")
  expect shown(tab, ".inspector h2") == "Row 1, Column 1"
}

test "a smaller table doesn't keep the last one's selection" {
  tab = open_tab("/")
  tab.click(cell(10, 5))
  open_example(tab, "Blanks that hold")
  expect headline_of(tab) == "Yes. The totals give away none of the 9 blanks."
  expect tab.has_text(css(".verdict"), "This verdict covers this table alone.")

  // The tightest blank is selected. Wineries have 22 to share, and every other line has more.
  expect shown(tab, ".inspector h2") == "Manitoba, Wineries"
}
