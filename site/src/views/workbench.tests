import test_tabs { BrowserTab, becomes_true, css, open_tab, wait }
import ../helpers { cell, shown }

with test_tabs

// A table of 5s with 13 rows, whose first row is blank but for its total.
fn open_fives(columns: Int) -> BrowserTab {
  tab = open_tab("/")
  tab.paste(
    "Edit",
    ("x,".repeat(columns) + "{5 * columns}\n")
      + ("5,".repeat(columns) + "{5 * columns}\n").repeat(12)
      + ("65,".repeat(columns) + "{65 * columns}"),
  )
  await_verdict(tab, "{columns} of {columns}")
  tab
}

fn await_verdict(tab: BrowserTab, exposed: Str) {
  expect becomes_true(
    5s,
    () => shown(tab, ".verdict h2") == "No. The totals give away {exposed} blanks.",
  )
}

test "Try it keeps the evidence and the focus in a large table" {
  set_time_limit(180s)
  tab = open_fives(100)
  tab.click(cell(0, 0))
  tab.click("The arithmetic")
  tab.press_in("Try it", "enter")
  await_verdict(tab, "98 of 102")
  expect shown(tab, "[role=tab][aria-selected=true]") == "The arithmetic"
  expect shown(tab, ".inspector h2") == "Row 1, Column 1" and tab.is_focused(css(".inspector"))
}
