// The switch "No blank is 0", and all that follows it.
import test_tabs { BrowserTab, css, open_tab, role }
import ../helpers {
  blank_by_hand, cell, check_table, downloaded, edit_to, flip_switch, headline_of, open_example,
  open_pasted, paste_table, shown,
}

with test_tabs

const switch_is_on = "“No blank is 0” is on, so every blank is at least 1."
const square = "Geo,A,B,\"Total, all industries\"\nCanada,25,17,42\nMB,x,x,12\nAB,x,x,30"

fn open_with_switch_on(text: Str) -> BrowserTab {
  tab = open_tab("/")
  flip_switch(tab)
  paste_table(tab, text)
  tab
}

test "the switch starts off, and takes 1 from each blank for each of the others" {
  tab = open_pasted(each(square, "x,x,12\nx,x,30\n25,17,42"))
  expect not tab.is_checked(role(:switch)) and shown(tab, ".zero-rule") == "A blank may be 0."
  expect shown(tab, ".blank") == "0–12 0–12 13–25 5–17"
  expect tab.has_text(css(".method"), "A blank may be 0 here.")
  flip_switch(tab)
  expect shown(tab, ".blank") == "1–11 1–11 14–24 6–16" and shown(tab, ".zero-rule") == switch_is_on
  expect tab.has_text(css(".method"), "Every blank is at least 1 here.")
}

test "it can turn a yes into a no, and back" {
  tab = open_pasted("x,x,x,x,4\n".repeat(4) + "4,4,4,4,16")
  expect headline_of(tab) == "Yes. The totals give away none of the 16 blanks."
  flip_switch(tab)
  expect headline_of(tab) == "No. The totals give away 16 of 16 blanks."
  expect tab.texts(css(".blank.shade-exposed")) == List.filled(16, Text("1"))
  expect shown(tab, ".legend .swatch") == "16 0 0 0"
  expect tab.is_visible(
    "This blank can only be 1. Anyone who knows that no blank is 0 can work that out."
  )
  flip_switch(tab)
  expect tab.texts(css(".blank.shade-narrow")) == List.filled(16, Text("0–4"))
}

test "it keeps its setting when the table changes, and covers blank totals" {
  tab = open_with_switch_on("Geo,A,B,Total\nP,x,0,x\nQ,x,x,x\nTotal,x,x,x")
  expect tab.is_checked(role(:switch)) and shown(tab, ".blank") == "1+ 1+ 1+ 1+ 2+ 2+ 1+ 3+"
  tab.click("Undo")
  expect tab.is_checked(role(:switch)) and shown(tab, ".zero-rule") == switch_is_on
}

test "the completed tables, arithmetic, network, list and download follow it" {
  tab = open_with_switch_on(square)
  expect shown(tab, "#lowest .filled") == "1 11 24 6"
    and shown(tab, "#highest .filled") == "11 1 14 16"

  tab.click("The arithmetic")
  expect tab.texts(css(".reasons h3")) == ["Why it's at least 1", "Why it's at most 11"]
  expect tab.texts(css(".reasons p")) == [
    "No blank is 0.",
    "That's this blank plus “MB, B”, which must come to at least 1, since no blank is 0. So it's at most 12 − 1 = 11.",
  ]
  tab.click(cell(1, 0))
  expect tab.texts(css(".reasons h3")) == ["Why it's at least 14", "Why it's at most 24"]
  expect tab.has_text(css(".reasons"), "So it's at least 13 + 1 = 14.")

  tab.click("The network")
  expect shown(tab, ".pipe-label") == "14–24"
  expect tab.has_text(css(".network figcaption"), "each has to carry at least 1.")

  expect shown(tab, ".blank-list tbody tr:first-child td") == "MB A 1 11 Wide"
  lines = downloaded(tab)
  expect lines[0].ends_with("Status in this table alone if no blank is 0")
  expect lines[1..] == ["MB,A,1,11,Wide", "MB,B,1,11,Wide", "AB,A,14,24,Wide", "AB,B,6,16,Wide"]
}

test "totals that need a blank of 0 stop the analysis, which says that the switch is why" {
  tab = open_pasted("Geo,A,B,Total\nP,x,x,1\nQ,x,x,9\nTotal,4,6,10")
  expect tab.count(css(".verdict-doubtful")) == 1 and shown(tab, ".blank") == "0–1 0–1 3–4 5–6"
  tab.press_in(role(:switch), "space")
  expect tab.has_text(css(".verdict-stopped"), "{switch_is_on} That switch is why")
  expect tab.count(css(".blank, .legend, .inspector, .blank-list")) == 0
  expect tab.is_visible(
    "With no blank of 0, “P, A” and “P, B” come to at least 2, so they can't add up to 1."
  )
  tab.press("space")
  expect shown(tab, ".blank") == "0–1 0–1 3–4 5–6"
}

test "a blank that can only be 0 is named" {
  tab = open_with_switch_on("Geo,A,B,Total\nP,x,3,3\nQ,x,1,9\nTotal,8,4,12")
  expect tab.is_visible("That leaves nothing for “P, A”, but no blank is 0.")
}

test "the switch isn't blamed for totals that can't be met without it" {
  tab = open_tab("/")
  open_example(tab, "Totals that can't be met")
  reason = shown(tab, ".conflict")
  expect shown(tab, ".zero-rule") == "A blank may be 0."
  flip_switch(tab)
  expect tab.has_text(css(".verdict"), "{switch_is_on} No counts can make this table add up.")
  expect shown(tab, ".conflict") == reason
}

const with_zero = "Geo,A,B,Total\nP,x,0,2\nQ,x,5,8\nTotal,5,5,10"
const zero_warning = "A published 0 was blanked here, in “P, B”."

test "while it's on, a published 0 isn't suggested and can't be blanked" {
  tab = open_pasted(with_zero)
  expect shown(tab, "#cell-0-0.shade-exposed") == "2"
  expect shown(tab, ".suggestion p") == "Blanking “P, B” and “Q, B” too would widen it to 0–2."
  flip_switch(tab)
  expect shown(tab, ".suggestion p")
    == "Blanking “P, Total” and “Q, Total” too would widen it to 1–4."
  expect tab.has_text(css(".published header"), "a published 0 is never suggested")

  tab.click(cell(0, 1))
  expect tab.has_text(css(".remedy"), "It can't be blanked while “No blank is 0” is on")
  expect not tab.is_visible("Blank this cell")
  tab.click(cell(1, 1))
  expect tab.is_visible("Blank this cell")
}

test "the verdict warns of a 0 that was blanked earlier, until it's published again" {
  tab = open_pasted(with_zero)
  tab.click("Try it")
  expect tab.count(css(".zero-warning")) == 0
  flip_switch(tab)
  expect tab.has_text(css(".verdict-failed"), zero_warning)
  tab.click(cell(0, 1))
  tab.click("Publish it again")
  expect tab.count(css(".zero-warning")) == 0 and not tab.is_visible("Blank this cell")
  tab.click("Undo")
  expect tab.has_text(css(".verdict"), zero_warning)
}

test "it warns too if that 0 stops the analysis" {
  tab = open_pasted(with_zero)
  blank_by_hand(tab, 0, 1)
  flip_switch(tab)
  expect tab.has_text(css(".verdict-stopped"), zero_warning)
}

test "the warning follows the 0 through Edit, whether it was blanked there or before" {
  set_time_limit(120s)
  tab = open_pasted(with_zero)
  if each(true, false) { tab.click("Try it") }
  flip_switch(tab)
  edit_to(tab, "Geo,A,B,Total\nP,x,x,2\nQuébec,x,x,8\nTotal,5,5,10")
  expect tab.has_text(css(".verdict"), zero_warning)
  edit_to(tab, "Geo,B,A,Total\nQuébec,x,x,8\nP,x,x,2\nTotal,5,5,10")
  expect tab.has_text(css(".verdict"), zero_warning)
  edit_to(tab, with_zero)
  expect tab.count(css(".zero-warning")) == 0
}

test "another table isn't warned of the last one's zeros, even if it had to be corrected" {
  tab = open_with_switch_on(with_zero)
  paste_table(tab, "Geo,A,B,Total\nP,x,x,2\nQ,x,x,8\nNational,5,5,10")
  tab.type("Table", tab.value("Table").replace("National", "Total"))
  tab.click("Check the blanks")
  expect tab.count(css(".blank")) == 4 and tab.count(css(".zero-warning")) == 0
}

const food_zero =
  "Ind,MB,AB,SK,Total\nFood,x,x,0,12\nPaper,x,x,9,30\nMining,5,6,7,18\nTotal,20,24,16,60"

const paper_zero =
  "Ind,MB,AB,SK,Total\nFood,x,x,9,30\nPaper,x,x,0,12\nMining,5,6,7,18\nTotal,20,24,16,60"

fn with_both_blanked(table: Str) -> Text { table.replace("x,0,", "x,x,").replace("x,9,", "x,x,") }

fn under_a_subtotal(table: Str) -> Text {
  table
    .replace("Food", "Manufacturing [31-33],15,18,9,42\nFood [311]")
    .replace("Paper", "Paper [322]")
}

test "the warning outlasts an edit that renames two rows and puts a subtotal above them" {
  set_time_limit(120s)
  tab = open_pasted(food_zero)
  for row in 0..2 { blank_by_hand(tab, row, 2) }
  flip_switch(tab)
  expect shown(tab, ".zero-warning").contains("in “Food, SK”.")
  edited = under_a_subtotal(with_both_blanked(food_zero))
  edit_to(tab, edited)
  expect headline_of(tab) == "Yes. The totals give away none of the 6 blanks."
  expect shown(tab, ".zero-warning").contains("in “Food [311], SK”.")
  edit_to(tab, edited.replace("Mining", "Mines"))
  flip_switch(tab)
  expect tab.count(css(".zero-warning")) == 0
  flip_switch(tab)
  expect shown(tab, ".zero-warning").contains("in “Food [311], SK”.")
}

test "if that edit types the x too, the warning names the 0 and not its neighbor" {
  set_time_limit(120s)
  tab = open_with_switch_on(paper_zero)
  edit_to(tab, under_a_subtotal(with_both_blanked(paper_zero)))
  expect shown(tab, ".zero-warning").contains("in “Paper [322], SK”.")
  expect not shown(tab, ".zero-warning").contains("Food")
  tab.click("Undo")
  expect tab.count(css(".zero-warning")) == 0
  edit_to(tab, paper_zero.replace("Paper", "Pulp"))
  expect tab.is_visible("Pulp") and tab.count(css(".zero-warning")) == 0
}

test "a 0 that can't be followed is warned of by its old names, until that's cleared as it says" {
  set_time_limit(120s)
  tab = open_with_switch_on(paper_zero)
  edited = with_both_blanked(paper_zero).replace("Paper", "Pulp")
  edit_to(tab, edited)
  warning = shown(tab, ".zero-warning")
  expect warning.starts_with("A published 0 may have been blanked here, in what was “Paper, SK”.")
  expect warning.contains("To clear this warning, undo that edit, or use “Paste a table”")
  edit_to(tab, edited.replace("Mining,5", "Mines,4"))
  expect shown(tab, ".verdict-stopped .zero-warning") == warning
  flip_switch(tab)
  expect tab.count(css(".zero-warning")) == 0
  flip_switch(tab)
  tab.click("Undo")
  expect shown(tab, ".zero-warning") == warning
  if each(true, false) { tab.click("Undo") } else { check_table(tab, paper_zero) }
  expect tab.count(css(".zero-warning")) == 0
}

test "if many are lost, the first is named and the rest are a click away" {
  table = "Geo,A,B,C,D,Total\nP,0,0,0,0,0\nQ,x,x,x,x,x\nTotal,x,x,x,x,x"
  tab = open_with_switch_on(table)
  edit_to(tab, table.replace("P,0,0,0,0,0", "R,x,x,x,x,x"))
  expect tab.has_text(css(".zero-warning"), "in what was “P, A” or 4 other cells.")
  tab.click(css(".zero-warning summary"))
  expect tab.has_text(css(".zero-warning"), "“P, A”, “P, B”, “P, C”, “P, D”, “P, Total”")
}
