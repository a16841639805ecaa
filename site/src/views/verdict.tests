import random
import test_tabs { css, open_tab }
import ../helpers { open_pasted, paste_table, shown, verdict_of }
import ../rules/helpers as rule_helpers { turned }

with test_tabs

const coded = "Ind,A,B,Total / Mfg [31-33],4,8,12 / Food [311],x,3,x / Paper [322],1,5,6 / Mining,x,x,x / Retail,x,x,x / Total,54,68,122"

fn on_its_side(table: Str) -> Text {
  rows = table.split_text(" / ").map(row => row.split(',').map(entry => Text(entry)))
  turned(rows).map(row => row.join(",")).join(" / ")
}

test "a code that's passed over is named, in a row or in a column" {
  set_time_limit(120s)
  tab = open_tab("/")
  for code in ["[31-33]*", "[31-33] a", "[31-33] (2)", "[31-33] [2]", "[31-33] [12]", "[31 - 33]"] {
    table = coded.replace("[31-33]", code)
    for (axis, text) in [("row", table), ("column", on_its_side(table))] {
      paste_table(tab, text)
      expect verdict_of(tab) == "Yes. The totals give away none of the 8 blanks."
      expect shown(tab, ".code-warning").starts_with(
        "A subtotal may have been missed. The {axis} “Mfg {code}” has digits in square brackets that weren't read as its code. A code "
      )
    }
  }
}

test "a code that's read gets no warning, and nor does a footnote in brackets" {
  tab = open_tab("/")
  for table in [coded, coded.replace("33]", "33] 2"), coded.replace("Retail", "Retail [2]")] {
    paste_table(tab, table)
    expect verdict_of(tab)
      == "No. The totals give away 2 of 8 blanks. The check counted 1 subtotal."
    expect tab.count(css(".code-warning")) == 0
  }
}

test "codes on a side with dots are passed over, and the verdict says so" {
  tab = open_pasted(coded.replace(" / Retail", " / .Metal,x,x,x / .Other,x,x,x / Retail"))
  expect verdict_of(tab)
    == "Yes. The totals give away none of the 14 blanks. The check counted 1 subtotal."
  expect shown(tab, ".code-warning")
    == "A subtotal may have been missed. The row “Mfg [31-33]” has digits in square brackets that weren't read as its code. The same goes for 2 other lines. In the rows, only the dots were followed."
}

test "a stop warns of a code that was passed over too" {
  tab = open_pasted(
    "Ind,A,B,Total / Mfg [31-33]*,4,8,12 / Food [311],x,x,6 / Paper [322],x,x,6 / Total,4,8,12"
  )
  expect shown(tab, ".verdict-stopped .code-warning").contains("The row “Mfg [31-33]*”")
}

// This doesn't know which spellings are read. Mfg gives Food's two blanks away in all of them.
test "however a subtotal's code is written, its leak is found or its line is named" {
  set_time_limit(240s)
  var rng = random.new(1)
  tab = open_tab("/")
  for _ in 0..40 {
    name = [
      ["Mfg ", "Mfg ", "", "Mfg [a] ", "Mfg [", "Mfg] "],
      [
        "[31-33]", "[31–33]", "[31]", "[ 31-33 ]", "[31 to 33]", "[311-339]", "[NAICS 31]",
        "[3[1]33]",
      ],
      ["", "", " 2", "²", "†", " r", " [4]", " [45]", "]", " and more"],
    ]
      .map(pieces => pieces[rng.below(pieces.size)])
      .join("")
    parts = if rng.chance(0.25) { " / .Metal,x,x,x" } else { "" }
    table = coded
      .replace("Mfg [31-33]", name)
      .replace("[322]", "[312]")
      .replace(" / Retail", "{parts} / Retail")
    paste_table(tab, if rng.chance(0.5) { table } else { on_its_side(table) })
    expect verdict_of(tab).starts_with("No. The totals give away 2 of")
      or shown(tab, ".verdict .warning").contains("“{name}”")
  }
}
