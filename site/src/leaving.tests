import test_tabs { css, open_tab }
import ./helpers { check_table, open_example, square }

with test_tabs

test "a reload asks first, just when something was made on the page" {
  set_time_limit(120s)
  work = each("none", "typing", "a typed table", "a blank", "a blank in an earlier table")
  tab = open_tab("/")
  open_example(tab, "Totals that are blank too")
  tab.click("Undo")
  if work == "typing" {
    tab.click("Edit")
    tab.type("Table", square)
  }

  if work == "a typed table" { check_table(tab, square) }
  if work.starts_with("a blank") { tab.click("Try it") }
  if work.ends_with("earlier table") { open_example(tab, "Blanks that hold") }
  tab.reload()
  expect tab.browser_messages().has("Leave site?") == (work != "none")
}

test "nothing is kept after a reload" {
  tab = open_tab("/")
  check_table(tab, square)
  tab.click("Paste a table")
  tab.type("Table", square)
  tab.reload()
  tab.click("Paste a table")
  expect tab.value("Table") == "" and tab.count(css(".blank")) == 14
}
