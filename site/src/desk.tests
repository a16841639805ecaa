import test_tabs { becomes_true, css, open_tab, wait }
import ./helpers {
  blank_by_hand, cell, check_table, copied_table, flip_switch, headline_of, open_example,
  open_pasted, paste_table, shown,
}

with test_tabs

test "the suggested blank frees the exposed one, and Undo takes it back" {
  tab = open_tab("/")
  expect tab.is_disabled("Undo")

  // The two provinces then share 15 breweries, and the island's row has room for 13.
  expect shown(tab, ".suggestion p")
    == "Blanking “Prince Edward Island, Brewing” too would widen it to 2–15."
  tab.click("Try it")
  expect shown(tab, "#cell-2-2") == "2–15" and shown(tab, ".added") == "0–13"
  expect shown(tab, ".inspector h2") == "Nova Scotia, Brewing"
  expect headline_of(tab) == "Yes. The totals give away none of the 14 confidential blanks."
  expect shown(tab, ".added-note") == "Counting 1 blank that you added here as cover"

  tab.press("ctrl+z")
  expect shown(tab, "#cell-2-2") == "4" and shown(tab, ".added-note") == ""
  tab.click("Redo")
  expect shown(tab, "#cell-2-2") == "2–15"
}

test "a cell that's blanked alone is exposed, and can be published again" {
  tab = open_tab("/")
  blank_by_hand(tab, 4, 1)
  expect tab.texts(css(".blank.shade-exposed")) == ["4", "912"]
  tab.click("Publish it again")
  expect tab.is_visible("This cell is published as 912.")
  tab.double_click("Blank this cell")
  expect tab.count(css(".blank")) == 14
}

test "a copy has an x in every blank, and never its bounds" {
  tab = open_tab("/")
  check_table(tab, ",A,B,Total\nP,x,2,3\nQ,3,4,7\nTotal,4,6,10")
  blank_by_hand(tab, 1, 1)
  expect copied_table(tab) == "\tA\tB\tTotal\r\nP\tx\t2\t3\r\nQ\t3\tx\t7\r\nTotal\t4\t6\t10\r\n"
}

test "a name that's kept from running as a formula is pasted back as it was" {
  tab = open_pasted("Geo,A,B,Total\n- Manitoba,x,x,12\n=Alberta,x,x,30\nTotal,25,17,42")
  copied = copied_table(tab)
  expect copied.contains("'- Manitoba") and copied.contains("'=Alberta")
  paste_table(tab, copied)
  expect tab.texts(css("#published-table td:first-child span"))
    == ["- Manitoba", "=Alberta", "Total"]
}

test "Undo and Redo go between tables of different sizes" {
  tab = open_tab("/")
  check_table(tab, "x,1\n1,1")
  open_example(tab, "Blanks that hold")
  tab.click(cell(6, 4))
  tab.click("Undo")
  expect shown(tab, ".inspector h2") == "Row 1, Column 1"
  tab.click("Undo")
  tab.click(cell(10, 5))
  tab.click("Redo")
  expect shown(tab, ".inspector h2") == "Row 1, Column 1"
}

// A table of 18 by 18 blanks, in which every row and column adds up to `total`.
fn all_blank(total: Int) -> Text {
  ("x,".repeat(18) + "{total}\n").repeat(18) + "{total},".repeat(18) + "{18 * total}"
}

test "a large table has no verdict until its own is ready" {
  set_time_limit(120s)
  tab = open_tab("/")
  check_table(tab, all_blank(20))
  expect becomes_true(5s, () => tab.is_visible("Yes. The totals give away none of the 324 blanks."))

  check_table(tab, all_blank(0))
  expect headline_of(tab) == "Checking 324 blanks…" and tab.count(css(".blank")) == 0
  expect becomes_true(5s, () => tab.is_visible("No. The totals give away 324 of 324 blanks."))
}

test "a large table that's canceled doesn't come back later" {
  set_time_limit(120s)
  tab = open_tab("/")
  check_table(tab, all_blank(20))
  tab.click("Cancel")
  wait(1s)
  expect headline_of(tab) == "No. The totals give away 1 of 14 blanks."

  // Nor is being canceled taken for a fault.
  tab.click("Redo")
  expect headline_of(tab) == "Checking 324 blanks…"
}

test "canceling the check after an Undo goes back to the table that was showing" {
  set_time_limit(120s)
  tab = open_pasted(all_blank(20))
  tab.paste("Cancel", "x,1\n1,1")
  tab.click("Undo")
  tab.click("Cancel")
  expect headline_of(tab) == "No. The totals give away 1 of 1 blank."
}

test "however a check was started, Cancel goes back to the last table that was shown" {
  set_time_limit(180s)
  steps = each(
    ["large", "larger"],
    ["large", "small", "ctrl+z"],
    ["large", "larger", "small", "ctrl+z", "ctrl+z", "ctrl+shift+z"],
    ["large", "small", "ctrl+z", "larger"],
    ["large", "ctrl+z", "ctrl+shift+z"],
    ["switch", "large"],
  )
  tab = open_tab("/")
  var last_verdict = headline_of(tab)
  for step in steps {
    match step {
      "small" => tab.paste(css("h1"), "x,1\n1,1")
      "large" => tab.paste(css("h1"), all_blank(20))
      "larger" => tab.paste(css("h1"), all_blank(21))
      "switch" => flip_switch(tab)
      else => tab.press(step)
    }

    if not tab.is_visible("Cancel") { last_verdict = headline_of(tab) }
  }

  tab.click("Cancel")
  expect headline_of(tab) == last_verdict
}
