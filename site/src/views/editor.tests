import test_tabs { css, open_tab }
import ../helpers { open_pasted, shown, square, square_bounds }

with test_tabs

test "a table is previewed in the editor, and then analyzed" {
  tab = open_tab("/")
  tab.click("Paste a table")
  expect tab.is_disabled("Check the blanks")
  tab.type("Table", square.replace("10", "1.5"))
  expect tab.has_text(css(".preview"), "The cell for Yukon, Total says “1.5”.")
  expect tab.is_disabled("Check the blanks")
  tab.type("Table", square)
  expect shown(tab, ".preview") == "Found 2 rows and 2 columns, their totals, and 4 blanks."
  tab.click("Check the blanks")
  expect shown(tab, ".blank") == square_bounds and tab.count(css("dialog")) == 0
}

test "leaving the editor keeps the table that was open" {
  tab = open_tab("/")
  tab.click("Edit")
  tab.type("Table", square)
  tab.press("escape")
  tab.click("Discard")
  expect tab.count(css(".blank")) == 14
  tab.click("Paste a table")
  expect tab.value("Table") == ""
}

test "Escape doesn't throw away what was typed in the editor" {
  tab = open_tab("/")
  tab.click("Paste a table")
  tab.type("Table", square)
  tab.press("escape")
  tab.click("Keep editing")
  expect tab.value("Table") == square
}

test "each way out of the editor asks first, just when something was typed" {
  set_time_limit(120s)
  (has_typed, way_out) = (each(true, false), each("escape", "Cancel"))
  tab = open_tab("/")
  tab.click("Edit")
  if has_typed { tab.type("Table", square) }
  if way_out == "escape" { tab.press(way_out) } else { tab.click(way_out) }
  expect tab.is_visible("Keep editing") == has_typed
  expect tab.count(css("textarea")) == Int(has_typed)
}

test "a refusal says what's wrong, and where" {
  (table, refusal) = each(
    (
      "Geo,A,Total / P,,1 / Total,1,1",
      "The cell for P, A is empty. Write 0 for none, or x for a blank.",
    ),
    (
      "Geo,A,Total / P,1 / Total,1,1",
      "The row that begins “P” has 2 cells, but the first row has 3.",
    ),
    (
      "Geo,A,Total / Food [31],1,1 / Goods [31-33],1,1 / Total,2,2",
      "The rows “Food [31]” and “Goods [31-33]” both have the code 31. Give each its own.",
    ),
  )
  tab = open_pasted(table)
  expect shown(tab, ".preview") == refusal and tab.is_disabled("Check the blanks")
}
