// The warnings of a published 0 that was blanked here, by hand or in an edit.
import test_tabs { css }
import ../helpers {
  blank_by_hand, cell, check_table, edit_to, flip_switch, headline_of, open_pasted,
  open_with_switch_on, paste_table, shown, with_zero,
}

with test_tabs

const zero_warning = "A published 0 was blanked here, in “P, B”."

test "the verdict warns of a 0 that was blanked earlier, until it's published again" {
  tab = open_pasted(with_zero)
  tab.click("Try it")
  expect tab.count(css(".zero-warning")) == 0
  flip_switch(tab)
  expect tab.has_text(css(".verdict-failed"), zero_warning)
  tab.click(cell(0, 1))
  tab.click("Publish it again")
  expect tab.count(css(".zero-warning")) == 0 and not tab.is_visible("Blank this cell")
  tab.click("Undo")
  expect tab.has_text(css(".verdict"), zero_warning)
}

test "it warns too if that 0 stops the analysis" {
  tab = open_pasted(with_zero)
  blank_by_hand(tab, 0, 1)
  flip_switch(tab)
  expect tab.has_text(css(".verdict-stopped"), zero_warning)
}

test "the warning follows the 0 through Edit, whether it was blanked there or before" {
  set_time_limit(120s)
  tab = open_pasted(with_zero)
  if each(true, false) { tab.click("Try it") }
  flip_switch(tab)
  edit_to(tab, "Geo,A,B,Total\nP,x,x,2\nQuébec,x,x,8\nTotal,5,5,10")
  expect tab.has_text(css(".verdict"), zero_warning)
  edit_to(tab, "Geo,B,A,Total\nQuébec,x,x,8\nP,x,x,2\nTotal,5,5,10")
  expect tab.has_text(css(".verdict"), zero_warning)
  edit_to(tab, with_zero)
  expect tab.count(css(".zero-warning")) == 0
}

test "another table isn't warned of the last one's zeros, even if it had to be corrected" {
  tab = open_with_switch_on(with_zero)
  paste_table(tab, "Geo,A,B,Total\nP,x,x,2\nQ,x,x,8\nNational,5,5,10")
  tab.type("Table", tab.value("Table").replace("National", "Total"))
  tab.click("Check the blanks")
  expect tab.count(css(".blank")) == 4 and tab.count(css(".zero-warning")) == 0
}

const food_zero =
  "Ind,MB,AB,SK,Total\nFood,x,x,0,12\nPaper,x,x,9,30\nMining,5,6,7,18\nTotal,20,24,16,60"

const paper_zero =
  "Ind,MB,AB,SK,Total\nFood,x,x,9,30\nPaper,x,x,0,12\nMining,5,6,7,18\nTotal,20,24,16,60"

fn with_both_blanked(table: Str) -> Text { table.replace("x,0,", "x,x,").replace("x,9,", "x,x,") }

fn under_a_subtotal(table: Str) -> Text {
  table
    .replace("Food", "Manufacturing [31-33],15,18,9,42\nFood [311]")
    .replace("Paper", "Paper [322]")
}

test "the warning outlasts an edit that renames two rows and puts a subtotal above them" {
  set_time_limit(120s)
  tab = open_pasted(food_zero)
  for row in 0..2 { blank_by_hand(tab, row, 2) }
  flip_switch(tab)
  expect shown(tab, ".zero-warning").contains("in “Food, SK”.")
  edited = under_a_subtotal(with_both_blanked(food_zero))
  edit_to(tab, edited)
  expect headline_of(tab) == "Yes. The totals give away none of the 6 blanks."
  expect shown(tab, ".zero-warning").contains("in “Food [311], SK”.")
  edit_to(tab, edited.replace("Mining", "Mines"))
  flip_switch(tab)
  expect tab.count(css(".zero-warning")) == 0
  flip_switch(tab)
  expect shown(tab, ".zero-warning").contains("in “Food [311], SK”.")
}

test "if that edit types the x too, the warning names the 0 and not its neighbor" {
  set_time_limit(120s)
  tab = open_with_switch_on(paper_zero)
  edit_to(tab, under_a_subtotal(with_both_blanked(paper_zero)))
  expect shown(tab, ".zero-warning").contains("in “Paper [322], SK”.")
  expect not shown(tab, ".zero-warning").contains("Food")
  tab.click("Undo")
  expect tab.count(css(".zero-warning")) == 0
  edit_to(tab, paper_zero.replace("Paper", "Pulp"))
  expect tab.is_visible("Pulp") and tab.count(css(".zero-warning")) == 0
}

test "a 0 that can't be followed is warned of by its old names, until that's cleared as it says" {
  set_time_limit(120s)
  tab = open_with_switch_on(paper_zero)
  edited = with_both_blanked(paper_zero).replace("Paper", "Pulp")
  edit_to(tab, edited)
  warning = shown(tab, ".zero-warning")
  expect warning.starts_with("A published 0 may have been blanked here, in what was “Paper, SK”.")
  expect warning.contains("To clear this warning, undo that edit, or use “Paste a table”")
  edit_to(tab, edited.replace("Mining,5", "Mines,4"))
  expect shown(tab, ".verdict-stopped .zero-warning") == warning
  flip_switch(tab)
  expect tab.count(css(".zero-warning")) == 0
  flip_switch(tab)
  tab.click("Undo")
  expect shown(tab, ".zero-warning") == warning
  if each(true, false) { tab.click("Undo") } else { check_table(tab, paper_zero) }
  expect tab.count(css(".zero-warning")) == 0
}

test "if a few are lost, each is named, and there's no list to unfold" {
  table = "Geo,A,B,C,Total / P,0,0,x,20 / Q,x,x,x,30 / Total,5,5,40,50"
  tab = open_with_switch_on(table)
  edit_to(tab, table.replace("P,0,0", "R,x,x"))
  expect headline_of(tab) == "Yes. The totals give away none of the 6 blanks."
  expect shown(tab, "#cell-0-2") == "12–18"
  expect shown(tab, ".zero-warning")
    .starts_with("A published 0 may have been blanked here, in what was “P, A” or “P, B”.")
  expect tab.count(css(".zero-warning details")) == 0
  tab.click("Undo")
  expect headline_of(tab) == "No. The totals give away 4 of 4 blanks."
  expect tab.count(css(".verdict .warning")) == 0
}

test "if many are lost, the first is named and the rest are a click away" {
  table = "Geo,A,B,C,D,Total\nP,0,0,0,0,0\nQ,x,x,x,x,x\nTotal,x,x,x,x,x"
  tab = open_with_switch_on(table)
  edit_to(tab, table.replace("P,0,0,0,0,0", "R,x,x,x,x,x"))
  expect tab.has_text(css(".zero-warning"), "in what was “P, A” or 4 other cells.")
  tab.click(css(".zero-warning summary"))
  expect tab.has_text(css(".zero-warning"), "“P, A”, “P, B”, “P, C”, “P, D”, “P, Total”")
}

test "three blanked 0s are named, and four are only counted" {
  set_time_limit(120s)
  tab = open_pasted("Geo,A,B,C,D,E,Total / P,0,0,0,0,x,20 / Q,x,x,x,x,x,40 / Total,5,5,5,5,40,60")
  for column in 0..3 { blank_by_hand(tab, 0, column) }
  flip_switch(tab)
  expect shown(tab, ".zero-warning")
    .starts_with("A published 0 was blanked here, in “P, A” and “P, B” and “P, C”.")
  flip_switch(tab)
  blank_by_hand(tab, 0, 3)
  flip_switch(tab)
  expect headline_of(tab) == "Yes. The totals give away none of the 6 confidential blanks."
  expect shown(tab, ".zero-warning")
    .starts_with("A published 0 was blanked here, in 4 of the blanks.")
  expect shown(tab, "#cell-0-4") == "4–16"
}
