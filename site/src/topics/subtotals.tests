// Subtotals, and all that follows them.
import test_tabs { css, open_tab }
import ../helpers {
  cell, copied_table, downloaded, edit_table, flip_switch, open_example, open_pasted, paste_table,
  regions, sectors, shown, verdict_of,
}

with test_tabs

test "a region's subtotal gives away blanks that hold without it" {
  tab = open_pasted(regions)
  expect verdict_of(tab) == "No. The totals give away 2 of 6 blanks. The check counted 1 subtotal."
  expect shown(tab, ".blank") == "0–4 1–5 0–4 3–7 21 9"
  tab.click(cell(3, 0))
  expect shown(tab, ".suggestion p")
    == "Blanking “Atlantic, A” and “Atlantic, B” too would widen it to 13–25."
  flip_switch(tab)
  expect shown(tab, ".blank") == "1–3 2–4 1–3 4–6 21 9"

  without = open_pasted(regions.replace("Atlantic,4,8,12 / ", "").replace(".", ""))
  expect verdict_of(without) == "Yes. The totals give away none of the 6 blanks."
}

test "a sector's subtotal is found by its code, and its blank is treated like any other" {
  tab = open_pasted(sectors)
  expect verdict_of(tab) == "No. The totals give away 3 of 7 blanks. The check counted 1 subtotal."
  expect shown(tab, ".blank") == "0–6 3–9 3 0–6 5–11 11 19"
  tab.click("AB, Manufacturing [31-33]: exposed blank, 11")
  expect shown(tab, "#lowest .target") == "11"
  expect tab.is_visible("Inspect AB, Manufacturing [31-33]")
}

test "a code counts when only footnote numbers follow it" {
  tab = open_pasted(
    "Ind,MB,AB,Total / Manufacturing [31-33] 2,9,x,20 / Food [311] 3 4,x,x,6 / Paper [322],x,x,14 / Mining [21],x,x,22 / Total,12,30,42"
  )
  expect verdict_of(tab) == "No. The totals give away 3 of 7 blanks. The check counted 1 subtotal."
  expect shown(tab, ".blank") == "11 0–6 0–6 3–9 5–11 3 19"
}

const west = "Geo,A,B,Total / West,x,x,30 / .Prairies total,x,x,20 / ..MB,x,x,8 / ..SK,7,5,12 / .BC,x,x,10 / ON,x,x,40 / Total,15,55,70"

test "nested subtotals give the same answers after Copy or Edit" {
  set_time_limit(120s)
  trip = each("none", "Copy", "Edit", "a changed Edit")
  tab = open_pasted(west)
  if trip == "Copy" {
    paste_table(tab, copied_table(tab))
  } else if trip != "none" {
    tab.click("Edit")
    expect shown(tab, ".preview").ends_with("and 10 blanks. That includes 2 subtotals.")
    if trip != "Edit" { tab.type("Table", tab.value("Table") + "\n") }
    tab.click("Check the blanks")
  }

  reminder = if trip == "a changed Edit" { " Counting the edits that you made here" } else { "" }
  expect verdict_of(tab)
    == "Yes. The totals give away none of the 10 blanks. The check counted 2 subtotals.{reminder}"
  expect shown(tab, ".blank") == "7–15 15–23 7–15 5–13 0–8 0–8 0–8 2–10 0–8 32–40"
  flip_switch(tab)
  expect shown(tab, "#cell-0-0") == "9–14"
}

test "dots aren't shown in a name, on the page or in the download" {
  tab = open_pasted(west)
  tab.click(cell(2, 0))
  for evidence in ["The arithmetic", "The network", "Completed tables"] {
    tab.click(evidence)
    expect not [".MB", ".Prairies", ".BC"].any(name => tab.screen().contains(name))
  }

  expect downloaded(tab)[3..6]
    == ["Prairies total,A,7,15,Narrow", "Prairies total,B,5,13,Narrow", "MB,A,0,8,Narrow"]
}

test "if no blank is 0, a blank subtotal is at least what its parts are" {
  tab = open_pasted(
    "Geo,A,B,Total / Atlantic,x,x,x / .NS,x,x,x / .NB,x,0,x / ON,3,4,7 / Total,x,x,x"
  )
  flip_switch(tab)
  expect shown(tab, ".blank") == "2+ 1+ 3+ 1+ 1+ 2+ 1+ 1+ 5+ 5+ 10+"
}

test "the switch is named when it's why a subtotal can't be met" {
  tab = open_pasted(
    "Geo,A,B,Total / Atlantic,1,11,12 / .NS,x,x,5 / .NB,x,x,7 / ON,24,6,30 / Total,25,17,42"
  )
  expect verdict_of(tab).starts_with("Only just.") and shown(tab, ".blank") == "0–1 4–5 0–1 6–7"
  flip_switch(tab)
  expect tab.has_text(css(".verdict-stopped"), "That switch is why")
}

test "a suggestion blanks a 0 before a subtotal, unless no blank is 0" {
  tab = open_pasted(
    "Geo,A,B,Total / Atlantic,2,9,11 / .NS,x,x,5 / .NB,0,6,6 / ON,x,x,10 / Total,6,15,21"
  )
  tab.click("NS, A: exposed blank, 2")
  expect shown(tab, ".suggestion p") == "Blanking “NB, A” and “NB, B” too would widen it to 0–2."
  flip_switch(tab)
  expect shown(tab, ".suggestion p")
    == "Blanking “Atlantic, A” and “Atlantic, B” too would widen it to 1–4."
  tab.click("Try it")
  expect shown(tab, "#cell-1-0") == "1–4"
}

test "in the example, only a subtotal gives a blank away" {
  set_time_limit(120s)
  tab = open_tab("/")
  open_example(tab, "A subtotal that gives one away")
  expect verdict_of(tab)
    == "No. The totals give away 1 of 11 blanks. The check counted 2 subtotals."
  edit_table(tab, text => {
    rows = text.lines()
      .filter(row => not row.starts_with("Atlantic") and not row.starts_with("Prairies"))
    rows.join("\n").replace(".", "")
  })

  expect verdict_of(tab)
    == "Yes. The totals give away none of the 11 blanks. Counting the edits that you made here"
}

test "the editor and the warning about plain names both say how to mark parts" {
  tab = open_tab("/")
  tab.click("Edit")
  for advice in [shown(tab, ".marking"), shown(tab, ".method li:nth-child(3)")] {
    expect advice.contains("dot before") and advice.contains("“Food [311]” is a part of")
  }
}

test "parts with the same name can be told apart away from the table" {
  tab = open_pasted("Geo,A,Total / West,3,3 / .Small,x,3 / East,4,4 / .Small,x,4 / Total,7,7")
  expect shown(tab, "#published-table td:first-child span") == "West Small East Small Total"
  expect shown(tab, ".inspector h2") == "Small (West), A"
  expect downloaded(tab)[1..] == ["Small (West),A,3,3,Exposed", "Small (East),A,4,4,Exposed"]
}
