import test_tabs { becomes_true, css, open_tab, wait }
import ./helpers { cell, check_table, flip_switch, headline_of, open_example, open_pasted, shown }

with test_tabs

test "Undo and Redo go between tables of different sizes" {
  tab = open_tab("/")
  check_table(tab, "x,1\n1,1")
  open_example(tab, "Blanks that hold")
  tab.click(cell(6, 4))
  tab.click("Undo")
  expect shown(tab, ".inspector h2") == "Row 1, Column 1"
  tab.click("Undo")
  tab.click(cell(10, 5))
  tab.click("Redo")
  expect shown(tab, ".inspector h2") == "Row 1, Column 1"
}

// A table of 18 by 18 blanks, in which every row and column adds up to `total`.
fn all_blank(total: Int) -> Text {
  ("x,".repeat(18) + "{total}\n").repeat(18) + "{total},".repeat(18) + "{18 * total}"
}

test "a large table has no verdict until its own is ready" {
  set_time_limit(120s)
  tab = open_tab("/")
  check_table(tab, all_blank(20))
  expect becomes_true(5s, () => tab.is_visible("Yes. The totals give away none of the 324 blanks."))

  check_table(tab, all_blank(0))
  expect headline_of(tab) == "Checking 324 blanks…" and tab.count(css(".blank")) == 0
  expect becomes_true(5s, () => tab.is_visible("No. The totals give away 324 of 324 blanks."))
}

test "a large table that's canceled doesn't come back later" {
  set_time_limit(120s)
  tab = open_tab("/")
  check_table(tab, all_blank(20))
  tab.click("Cancel")
  wait(1s)
  expect headline_of(tab) == "No. The totals give away 1 of 14 blanks."

  // Nor is being canceled taken for a fault.
  tab.click("Redo")
  expect headline_of(tab) == "Checking 324 blanks…"
}

test "canceling the check after an Undo goes back to the table that was showing" {
  set_time_limit(120s)
  tab = open_pasted(all_blank(20))
  tab.paste("Cancel", "x,1\n1,1")
  tab.click("Undo")
  tab.click("Cancel")
  expect headline_of(tab) == "No. The totals give away 1 of 1 blank."
}

test "however a check was started, Cancel goes back to the last table that was shown" {
  set_time_limit(180s)
  steps = each(
    ["large", "larger"],
    ["large", "small", "ctrl+z"],
    ["large", "larger", "small", "ctrl+z", "ctrl+z", "ctrl+shift+z"],
    ["large", "small", "ctrl+z", "larger"],
    ["large", "ctrl+z", "ctrl+shift+z"],
    ["switch", "large"],
  )
  tab = open_tab("/")
  var last_verdict = headline_of(tab)
  for step in steps {
    match step {
      "small" => tab.paste(css("h1"), "x,1\n1,1")
      "large" => tab.paste(css("h1"), all_blank(20))
      "larger" => tab.paste(css("h1"), all_blank(21))
      "switch" => flip_switch(tab)
      else => tab.press(step)
    }

    if not tab.is_visible("Cancel") { last_verdict = headline_of(tab) }
  }

  tab.click("Cancel")
  expect headline_of(tab) == last_verdict
}

test "a smaller table doesn't keep the last one's selection" {
  tab = open_tab("/")
  tab.click(cell(10, 5))
  open_example(tab, "Blanks that hold")
  expect headline_of(tab) == "Yes. The totals give away none of the 9 blanks."
  expect tab.has_text(css(".verdict"), "This verdict covers this table alone.")

  // The tightest blank is selected. Wineries have 22 to share, and every other line has more.
  expect shown(tab, ".inspector h2") == "Manitoba, Wineries"
}
