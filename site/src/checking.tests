import test_tabs { becomes_true, css, open_tab, wait }
import ./helpers { check_table, flip_switch, headline_of, open_pasted }

with test_tabs

// A table of 18 by 18 blanks, in which every row and column adds up to `total`.
fn all_blank(total: Int) -> Text {
  ("x,".repeat(18) + "{total}\n").repeat(18) + "{total},".repeat(18) + "{18 * total}"
}

test "a large table has no verdict until its own is ready" {
  set_time_limit(120s)
  tab = open_tab("/")
  check_table(tab, all_blank(20))
  expect becomes_true(5s, () => tab.is_visible("Yes. The totals give away none of the 324 blanks."))

  check_table(tab, all_blank(0))
  expect headline_of(tab) == "Checking 324 blanks…" and tab.count(css(".blank")) == 0
  expect becomes_true(5s, () => tab.is_visible("No. The totals give away 324 of 324 blanks."))
}

test "a large table that's canceled doesn't come back later" {
  set_time_limit(120s)
  tab = open_tab("/")
  check_table(tab, all_blank(20))
  tab.click("Cancel")
  wait(1s)
  expect headline_of(tab) == "No. The totals give away 1 of 14 blanks."

  // Nor is being canceled taken for a fault.
  tab.click("Redo")
  expect headline_of(tab) == "Checking 324 blanks…"
}

test "canceling the check after an Undo goes back to the table that was showing" {
  set_time_limit(120s)
  tab = open_pasted(all_blank(20))
  tab.paste("Cancel", "x,1\n1,1")
  tab.click("Undo")
  tab.click("Cancel")
  expect headline_of(tab) == "No. The totals give away 1 of 1 blank."
}

test "however a check was started, Cancel goes back to the last table that was shown" {
  set_time_limit(180s)
  steps = each(
    ["large", "larger"],
    ["large", "small", "ctrl+z"],
    ["large", "larger", "small", "ctrl+z", "ctrl+z", "ctrl+shift+z"],
    ["large", "small", "ctrl+z", "larger"],
    ["large", "ctrl+z", "ctrl+shift+z"],
    ["switch", "large"],
  )
  tab = open_tab("/")
  var last_verdict = headline_of(tab)
  for step in steps {
    match step {
      "small" => tab.paste(css("h1"), "x,1\n1,1")
      "large" => tab.paste(css("h1"), all_blank(20))
      "larger" => tab.paste(css("h1"), all_blank(21))
      "switch" => flip_switch(tab)
      else => tab.press(step)
    }

    if not tab.is_visible("Cancel") { last_verdict = headline_of(tab) }
  }

  tab.click("Cancel")
  expect headline_of(tab) == last_verdict
}
