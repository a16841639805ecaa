import test_tabs { BrowserTab, becomes_true, css, open_tab, role, wait }
import ../helpers { cell, flip_switch, headline_of, open_example, open_pasted, shown }

with test_tabs

// A table with 13 rows of the same count, whose first row is blank but for its total.
fn open_table(columns: Int, count: Int = 5) -> BrowserTab {
  tab = open_pasted(
    ("x,".repeat(columns) + "{count * columns}\n")
      + ("{count},".repeat(columns) + "{count * columns}\n").repeat(12)
      + ("{13 * count},".repeat(columns) + "{13 * count * columns}")
  )
  await_verdict(tab, "{columns} of {columns}")
  tab
}

fn await_verdict(tab: BrowserTab, exposed: Str) {
  expect becomes_true(5s, () => headline_of(tab) == "No. The totals give away {exposed} blanks.")
}

test "Try it keeps the evidence and the focus in a large table" {
  set_time_limit(180s)
  tab = open_table(100)
  tab.click(cell(0, 0))
  tab.click("The arithmetic")
  tab.press_in("Try it", "enter")
  await_verdict(tab, "98 of 100 confidential")
  expect shown(tab, "[role=tab][aria-selected=true]") == "The arithmetic"
  expect shown(tab, ".inspector h2") == "Row 1, Column 1" and tab.is_focused(css(".inspector"))
}

// Presses a key on a control, and checks the analyst's place once there's a verdict again.
fn expect_place_kept(tab: BrowserTab, control: Str, key: Str, exposed: Str, focus: Str) {
  tab.press_in(control, key)
  await_verdict(tab, exposed)
  expect tab.is_focused(focus)
  expect tab.value("Search") == "Column 2"
  if tab.count(css("[role=tab]")) > 0 {
    expect shown(tab, "[role=tab][aria-selected=true]") == "The network"
  }
}

test "however blanks are tried or taken back, a large table keeps its place as a small one does" {
  set_time_limit(240s)
  columns = each(4, 90)
  (at_first, tried) = ("{columns} of {columns}", "{columns - 2} of {columns} confidential")
  tab = open_table(columns)
  tab.type("Search", "Column 2")
  wait(1s)
  tab.click("The network")
  expect_place_kept(tab, "Try it", "enter", tried, css(".inspector"))
  expect_place_kept(tab, role(:button, "Undo"), "enter", at_first, role(:button, "Undo"))
  expect_place_kept(tab, "The network", "ctrl+shift+z", tried, "The network")
  expect_place_kept(tab, "Download", "ctrl+z", at_first, "Download")
  expect_place_kept(tab, role(:switch), "space", at_first, role(:switch))

  tab.click(cell(0, columns))
  expect_place_kept(tab, "Blank this cell", "enter", "{at_first} confidential", "Publish it again")
  expect tab.count(css(".blank")) == columns + 1
  expect_place_kept(tab, cell(0, columns), "ctrl+z", at_first, cell(0, columns))
  expect tab.count(css(".blank")) == columns
}

test "while a change is being checked, nothing is left of the last answer" {
  set_time_limit(120s)
  answer = css(".blank, .tag, .legend, .completed, .suggestion")
  tab = open_table(90)
  expect tab.count(answer) > 90
  tab.click("Try it")
  expect headline_of(tab) == "Checking 92 blanks…" and tab.count(answer) == 0
  expect shown(tab, "#cell-0-0") == "x" and tab.is_disabled("Download")
}

test "the table's buttons keep the focus when the analysis stops or goes on" {
  tab = open_tab("/")
  open_example(tab, "Totals that can't be met")
  open_example(tab, "Blanks that hold")
  tab.press_in(role(:button, "Undo"), "enter")
  expect tab.count(css(".verdict-stopped")) == 1 and tab.is_focused(role(:button, "Undo"))
  tab.press_in("Edit", "ctrl+z")
  expect tab.count(css(".verdict-failed")) == 1 and tab.is_focused("Edit")
}

test "the switch has a large table checked again, and Cancel turns it back" {
  set_time_limit(120s)
  tab = open_table(90)
  flip_switch(tab)
  expect headline_of(tab) == "Checking 90 blanks…" and tab.count(css(".blank")) == 0
  tab.click("Cancel")
  await_verdict(tab, "90 of 90")
  expect not tab.is_checked(role(:switch)) and shown(tab, ".zero-rule") == "A blank may be 0."
}

// A column is narrower with an x in it than with bounds, so the table shifts during a check.
test "the selected blank is back in view after a check" {
  set_time_limit(180s)
  tab = open_table(90, count: 50_000)
  tab.resize(1440, 900)
  tab.click(cell(0, 88))
  tab.click("Try it")
  await_verdict(tab, "88 of 90 confidential")
  wait(1s)
  expect tab.bounding_box(cell(0, 88)).overlaps(tab.bounding_box(css("#published-table")))
}
