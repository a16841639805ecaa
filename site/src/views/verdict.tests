import random
import test_tabs { BrowserTab, css, open_tab }
import ../helpers {
  blank_by_hand, cell, check_table, downloaded, edit_nothing, edit_table, edit_to, flip_switch,
  headline_of, open_pasted, paste_table, shown, snug, square, verdict_of,
}
import ../rules/helpers as rule_helpers { turned }

with test_tabs

test "a table with tight blanks, or with none, doesn't get a plain yes" {
  tab = open_tab("/")
  check_table(tab, "x,x,1\nx,x,9\n5,5,10")
  expect headline_of(tab)
    == "Only just. None is exposed, but the totals narrow 4 of 4 blanks to 2 or 3 values."
  expect tab.count(css(".verdict-doubtful")) == 1
  check_table(tab, "1,1\n1,1")
  expect headline_of(tab) == "The table adds up, and has no blanks to check."
}

test "a trip through Edit keeps the reminder of the blanks that were added here" {
  tab = open_tab("/")
  tab.click("Try it")
  edit_nothing(tab)
  expect headline_of(tab) == "Yes. The totals give away none of the 14 confidential blanks."
  expect shown(tab, ".added-note") == "Counting 1 blank that you added here as cover"
  expect shown(tab, ".published h2") == "A leak that's hard to spot"
}

type Change = blank_a_cell | look_in_editor | rename | type_a_blank

fn make(tab: BrowserTab, change: Change) {
  match change {
    :blank_a_cell => {
      tab.click(cell(2, 0))
      if tab.is_visible("Blank this cell") { tab.click("Blank this cell") }
    }
    :look_in_editor => edit_nothing(tab)
    :rename => edit_table(tab, text => text.replace("Yukon", "Nunavut"))
    :type_a_blank => edit_table(tab, text => text.replace("13", "x"))
  }
}

fn expect_reminder_if_changed(tab: BrowserTab) {
  is_as_pasted = tab.count(css(".blank")) == 4 and tab.has_text(css("#published-table"), "Yukon")
  expect (tab.count(css(".added-note")) == 0) == is_as_pasted
}

test "the verdict has a reminder just when its table isn't the one that was pasted" {
  set_time_limit(180s)
  first = each(Change.all)
  tab = open_pasted(square)
  make(tab, first)
  expect_reminder_if_changed(tab)
  for second in Change.all {
    make(tab, second)
    expect_reminder_if_changed(tab)
  }

  for _ in 0..2 {
    tab.click("Undo")
    expect_reminder_if_changed(tab)
  }
}

test "“Only just” doesn't say that none is exposed over exposed cover" {
  tab = open_pasted(snug)
  blank_by_hand(tab, 0, 2)
  expect headline_of(tab)
    == "Only just. No confidential blank is exposed, but the totals narrow 4 of 4 confidential blanks to 2 or 3 values."
  expect shown(tab, ".cover-warning")
    == "1 cover blank is exposed: “MB, C”. A cell that must stay secret needs its own x in the table that you paste."
  blank_by_hand(tab, 1, 2)
  expect headline_of(tab) == "Yes. The totals give away none of the 4 confidential blanks."
  expect tab.count(css(".cover-warning")) == 0
}

test "“Yes” tells of exposed cover" {
  tab = open_pasted("Geo,A,B,C,Total / MB,x,x,5,17 / AB,x,x,9,39 / Total,25,17,14,56")
  blank_by_hand(tab, 0, 2)
  expect headline_of(tab) == "Yes. The totals give away none of the 4 confidential blanks."
  expect shown(tab, ".cover-warning").starts_with("1 cover blank is exposed: “MB, C”.")
}

test "“No” does too, and one confidential blank gets good English" {
  set_time_limit(120s)
  tab = open_pasted("Geo,A,B,Total / MB,x,10,22 / AB,13,11,24 / Total,25,21,46")
  blank_by_hand(tab, 1, 1)
  expect headline_of(tab) == "No. The totals give away 1 of 1 confidential blank."
  expect shown(tab, ".cover-warning").starts_with("1 cover blank is exposed: “AB, B”.")
  blank_by_hand(tab, 0, 1)
  expect shown(tab, ".cover-warning")
    .starts_with("2 cover blanks are exposed, and the first is “MB, B”.")
  blank_by_hand(tab, 1, 0)
  expect shown(tab, "#cell-0-0") == "1–22" and tab.count(css(".cover-warning")) == 0
  expect headline_of(tab) == "Yes. The totals don't give away the one confidential blank."
}

test "whichever cells are blanked, the verdict counts every one that the table marks as exposed" {
  set_time_limit(240s)
  var rng = random.new(each(1, 2))
  tab = open_pasted(snug)
  for _ in 0..10 {
    (row, column) = [(0, 2), (1, 2), (0, 3), (1, 3), (2, 0), (2, 2), (2, 3)][rng.below(7)]
    tab.click(cell(row, column))
    tab.click(css(".remedy:not(.suggestion) button"))
    exposed = tab.count(css(".blank.shade-exposed"))
    words = shown(tab, ".verdict")
    expect exposed == 0 or not words.contains("None is exposed")
    expect words.contains(" {exposed} cover blank") == (exposed > 0)
  }
}

const coded = "Ind,A,B,Total / Mfg [31-33],4,8,12 / Food [311],x,3,x / Paper [322],1,5,6 / Mining,x,x,x / Retail,x,x,x / Total,54,68,122"

fn on_its_side(table: Str) -> Text {
  rows = table.split_text(" / ").map(row => row.split(',').map(entry => Text(entry)))
  turned(rows).map(row => row.join(",")).join(" / ")
}

test "a code that's passed over is named, in a row or in a column" {
  set_time_limit(120s)
  tab = open_tab("/")
  for code in ["[31-33]*", "[31-33] a", "[31-33] (2)", "[31-33] [2]", "[31-33] [12]", "[31 - 33]"] {
    table = coded.replace("[31-33]", code)
    for (axis, text) in [("row", table), ("column", on_its_side(table))] {
      paste_table(tab, text)
      expect verdict_of(tab) == "Yes. The totals give away none of the 8 blanks."
      expect shown(tab, ".code-warning").starts_with(
        "A subtotal may have been missed. The {axis} “Mfg {code}” has digits in square brackets that weren't read as its code. A code "
      )
    }
  }
}

test "a code that's read gets no warning, and nor does a footnote in brackets" {
  tab = open_tab("/")
  for table in [coded, coded.replace("33]", "33] 2"), coded.replace("Retail", "Retail [2]")] {
    paste_table(tab, table)
    expect verdict_of(tab)
      == "No. The totals give away 2 of 8 blanks. The check counted 1 subtotal."
    expect tab.count(css(".code-warning")) == 0
  }
}

test "codes on a side with dots are passed over, and the verdict says so" {
  tab = open_pasted(coded.replace(" / Retail", " / .Metal,x,x,x / .Other,x,x,x / Retail"))
  expect verdict_of(tab)
    == "Yes. The totals give away none of the 14 blanks. The check counted 1 subtotal."
  expect shown(tab, ".code-warning")
    == "A subtotal may have been missed. The row “Mfg [31-33]” has digits in square brackets that weren't read as its code. The same goes for 2 other lines. In the rows, only the dots were followed."
}

test "a stop warns of a code that was passed over too" {
  tab = open_pasted(
    "Ind,A,B,Total / Mfg [31-33]*,4,8,12 / Food [311],x,x,6 / Paper [322],x,x,6 / Total,4,8,12"
  )
  expect shown(tab, ".verdict-stopped .code-warning").contains("The row “Mfg [31-33]*”")
}

// This doesn't know which spellings are read. Mfg gives Food's two blanks away in all of them.
test "however a subtotal's code is written, its leak is found or its line is named" {
  set_time_limit(240s)
  var rng = random.new(1)
  tab = open_tab("/")
  for _ in 0..40 {
    name = [
      ["Mfg ", "Mfg ", "", "Mfg [a] ", "Mfg [", "Mfg] "],
      [
        "[31-33]", "[31–33]", "[31]", "[ 31-33 ]", "[31 to 33]", "[311-339]", "[NAICS 31]",
        "[3[1]33]",
      ],
      ["", "", " 2", "²", "†", " r", " [4]", " [45]", "]", " and more"],
    ]
      .map(pieces => pieces[rng.below(pieces.size)])
      .join("")
    parts = if rng.chance(0.25) { " / .Metal,x,x,x" } else { "" }
    table = coded
      .replace("Mfg [31-33]", name)
      .replace("[322]", "[312]")
      .replace(" / Retail", "{parts} / Retail")
    paste_table(tab, if rng.chance(0.5) { table } else { on_its_side(table) })
    expect verdict_of(tab).starts_with("No. The totals give away 2 of")
      or shown(tab, ".verdict .warning").contains("“{name}”")
  }
}

test "the warnings of cover, codes and 0s come in that order, and then the reminders" {
  set_time_limit(120s)
  table = "Ind,A,B,C,Total / Food [311]*,x,x,0,12 / Paper,x,x,9,39 / Total,25,17,9,51"
  tab = open_pasted(table)
  edit_to(tab, table.replace("x,0,", "x,x,").replace("x,9,", "x,x,"))
  blank_by_hand(tab, 2, 3)
  flip_switch(tab)
  expect headline_of(tab) == "Yes. The totals give away none of the 6 confidential blanks."
  [cover, code, zero, edits, added] = tab.texts(css(".verdict :is(.warning, .added-note)"))
    else panic("there are three warnings and two reminders")
  expect cover.starts_with("1 cover blank is exposed: “Grand total”.")
  expect code.starts_with("A subtotal may have been missed. The row “Food [311]*” has")
  expect zero.starts_with("A published 0 was blanked here, in “Food [311]*, C”.")
  expect edits == "Counting the edits that you made here"
  expect added == "Counting 1 blank that you added here as cover"
  expect downloaded(tab).last() == "Total,Total,51,51,Exposed cover"
}
