// The switch "No blank is 0", and all that follows it.
import test_tabs { css, open_tab, role }
import ../helpers {
  cell, downloaded, flip_switch, headline_of, open_example, open_pasted, open_with_switch_on, shown,
  with_zero,
}

with test_tabs

const switch_is_on = "“No blank is 0” is on, so every blank is at least 1."
const totals_first = "Geo,A,B,\"Total, all industries\"\nCanada,25,17,42\nMB,x,x,12\nAB,x,x,30"

test "the switch starts off, and takes 1 from each blank for each of the others" {
  tab = open_pasted(each(totals_first, "x,x,12\nx,x,30\n25,17,42"))
  expect not tab.is_checked(role(:switch)) and shown(tab, ".zero-rule") == "A blank may be 0."
  expect shown(tab, ".blank") == "0–12 0–12 13–25 5–17"
  expect tab.has_text(css(".method"), "A blank may be 0 here.")
  flip_switch(tab)
  expect shown(tab, ".blank") == "1–11 1–11 14–24 6–16" and shown(tab, ".zero-rule") == switch_is_on
  expect tab.has_text(css(".method"), "Every blank is at least 1 here.")
}

test "it can turn a yes into a no, and back" {
  tab = open_pasted("x,x,x,x,4\n".repeat(4) + "4,4,4,4,16")
  expect headline_of(tab) == "Yes. The totals give away none of the 16 blanks."
  flip_switch(tab)
  expect headline_of(tab) == "No. The totals give away 16 of 16 blanks."
  expect tab.texts(css(".blank.shade-exposed")) == List.filled(16, Text("1"))
  expect shown(tab, ".legend .swatch") == "16 0 0 0"
  expect tab.is_visible(
    "This blank can only be 1. Anyone who knows that no blank is 0 can work that out."
  )
  flip_switch(tab)
  expect tab.texts(css(".blank.shade-narrow")) == List.filled(16, Text("0–4"))
}

test "it keeps its setting when the table changes, and covers blank totals" {
  tab = open_with_switch_on("Geo,A,B,Total\nP,x,0,x\nQ,x,x,x\nTotal,x,x,x")
  expect tab.is_checked(role(:switch)) and shown(tab, ".blank") == "1+ 1+ 1+ 1+ 2+ 2+ 1+ 3+"
  tab.click("Undo")
  expect tab.is_checked(role(:switch)) and shown(tab, ".zero-rule") == switch_is_on
}

test "the completed tables, arithmetic, network, list and download follow it" {
  tab = open_with_switch_on(totals_first)
  expect shown(tab, "#lowest .filled") == "1 11 24 6"
    and shown(tab, "#highest .filled") == "11 1 14 16"

  tab.click("The arithmetic")
  expect tab.texts(css(".reasons h3")) == ["Why it's at least 1", "Why it's at most 11"]
  expect tab.texts(css(".reasons p")) == [
    "No blank is 0.",
    "That's this blank plus “MB, B”, which must come to at least 1, since no blank is 0. So it's at most 12 − 1 = 11.",
  ]
  tab.click(cell(1, 0))
  expect tab.texts(css(".reasons h3")) == ["Why it's at least 14", "Why it's at most 24"]
  expect tab.has_text(css(".reasons"), "So it's at least 13 + 1 = 14.")

  tab.click("The network")
  expect shown(tab, ".pipe-label") == "14–24"
  expect tab.has_text(css(".network figcaption"), "each has to carry at least 1.")

  expect shown(tab, ".blank-list tbody tr:first-child td") == "MB A 1 11 Wide"
  lines = downloaded(tab)
  expect lines[0].ends_with("Status in this table alone if no blank is 0")
  expect lines[1..] == ["MB,A,1,11,Wide", "MB,B,1,11,Wide", "AB,A,14,24,Wide", "AB,B,6,16,Wide"]
}

test "totals that need a blank of 0 stop the analysis, which says that the switch is why" {
  tab = open_pasted("Geo,A,B,Total\nP,x,x,1\nQ,x,x,9\nTotal,4,6,10")
  expect tab.count(css(".verdict-doubtful")) == 1 and shown(tab, ".blank") == "0–1 0–1 3–4 5–6"
  tab.press_in(role(:switch), "space")
  expect tab.has_text(css(".verdict-stopped"), "{switch_is_on} That switch is why")
  expect tab.count(css(".blank, .legend, .inspector, .blank-list")) == 0
  expect tab.is_visible(
    "With no blank of 0, “P, A” and “P, B” come to at least 2, so they can't add up to 1."
  )
  tab.press("space")
  expect shown(tab, ".blank") == "0–1 0–1 3–4 5–6"
}

test "a blank that can only be 0 is named" {
  tab = open_with_switch_on("Geo,A,B,Total\nP,x,3,3\nQ,x,1,9\nTotal,8,4,12")
  expect tab.is_visible("That leaves nothing for “P, A”, but no blank is 0.")
}

test "the switch isn't blamed for totals that can't be met without it" {
  tab = open_tab("/")
  open_example(tab, "Totals that can't be met")
  reason = shown(tab, ".conflict")
  expect shown(tab, ".zero-rule") == "A blank may be 0."
  flip_switch(tab)
  expect tab.has_text(css(".verdict"), "{switch_is_on} No counts can make this table add up.")
  expect shown(tab, ".conflict") == reason
}

test "while it's on, a published 0 isn't suggested and can't be blanked" {
  tab = open_pasted(with_zero)
  expect shown(tab, "#cell-0-0.shade-exposed") == "2"
  expect shown(tab, ".suggestion p") == "Blanking “P, B” and “Q, B” too would widen it to 0–2."
  flip_switch(tab)
  expect shown(tab, ".suggestion p")
    == "Blanking “P, Total” and “Q, Total” too would widen it to 1–4."
  expect tab.has_text(css(".published header"), "a published 0 is never suggested")

  tab.click(cell(0, 1))
  expect tab.has_text(css(".remedy"), "It can't be blanked while “No blank is 0” is on")
  expect not tab.is_visible("Blank this cell")
  tab.click(cell(1, 1))
  expect tab.is_visible("Blank this cell")
}
