import test_tabs { css, open_tab }
import ./helpers { cell, check_table, downloaded, headline_of, open_example, shown }

with test_tabs

// The Atlantic rows leave 16, 2 and 18 for their blanks, and Mining and Utilities take 18 and 14 of
// that, so Nova Scotia's breweries are the other 4. The Prairie rows leave 21, 8 and 11, for
// columns that then have 12, 17 and 11.
test "the first table shows each blank's bounds, shaded by how tight they are" {
  tab = open_tab("/")
  expect tab.texts(css(".verdict h2")) == ["No. The totals give away 1 of 14 blanks."]
  expect tab.count(css(".verdict-failed")) == 1
  expect tab.has_text(css(".verdict"), "This verdict covers this table alone.")
  expect tab.texts(css(".published .blank")) == [
    "2–16", "0–14", "0–2", "0–2", "4", "0–14", "0–14", "0–12", "6–17", "3–11", "0–8", "0–8", "0–11",
    "0–11",
  ]
  expect tab.texts(css(".published .blank.shade-exposed")) == ["4"]
  expect tab.texts(css(".published .blank.shade-narrow")) == ["3–11", "0–8", "0–8"]
  expect tab.texts(css(".legend .swatch")) == ["1", "2", "3", "8"]
  expect shown(tab, ".legend :is(b, small)")
    == "Exposed one value Tight 2 or 3 values Narrow 4 to 10 values Wide 11 or more"
}

test "the page says what its verdict leaves out" {
  expect open_tab("/").texts(css(".method li b"))
    == ["Other tables.", "What readers know.", "Subtotals.", "Rounding."]
}

test "the exposed blank is selected at first, and one table reaches both of its bounds" {
  tab = open_tab("/")
  expect shown(tab, ".inspector h2") == "Nova Scotia, Brewing"
  expect shown(tab, ".inspector .tag") == "Exposed"
  expect tab.texts(css("figcaption")) == ["Smallest and largest: 4"]
  expect shown(tab, "#lowest .target") == "4"
}

test "clicking a blank shows a completed table for each extreme" {
  tab = open_tab("/")
  tab.click("Manitoba, Brewing: narrow blank, 3–11")
  expect tab.is_visible("This blank could be as small as 3 or as large as 11.")
  expect tab.texts(css("figcaption")) == ["Smallest: 3", "Largest: 11"]
  expect shown(tab, "#lowest td:nth-child(4)") == "14 11 4 23 186 241 3 8 92 178 760"
  expect shown(tab, "#highest td:nth-child(4)") == "14 11 4 23 186 241 11 0 92 178 760"
}

test "the arrow keys move the selection, and stop at the edge" {
  tab = open_tab("/")
  tab.click(cell(1, 3))
  for key in ["up", "up", "left"] { tab.press(key) }
  expect tab.is_focused(cell(0, 2))
  expect tab.is_visible("This cell is published as 14.")
  expect tab.count(css("figcaption")) == 0
}

test "the arithmetic shows how the exposed blank is worked out, and marks its lines" {
  tab = open_tab("/")
  expect tab.count(css(".marked")) == 0
  tab.click("The arithmetic")
  expect tab.texts(css(".reasons h3")) == ["Why it's exactly 4"]
  expect shown(tab, ".ledger :is(.sign, b)") == "+ 16 + 2 + 18 − 18 − 14 = 4"
  expect tab.texts(css(".ledger .term"))[3] == "Blanks in the Mining column 1,123 − 1,105 published"

  // Three rows of 6 cells cross two columns of 11.
  expect tab.count(css(".marked")) == 3 * 6 + 2 * 11 - 3 * 2
}

test "a blank with a range has a sum for each end" {
  tab = open_tab("/")
  tab.click("The arithmetic")
  tab.click(cell(0, 3))
  expect tab.texts(css(".reasons h3")) == ["Why it's at least 2", "Why it's at most 16"]
  expect shown(tab, ".ledger :is(.sign, b)") == "+ 16 − 14 = 2 + 16 = 16"
  expect tab.texts(css(".reasons p")) == [
    "That's this blank minus “Prince Edward Island, Utilities” and “Nova Scotia, Utilities”, which can't be negative.",
    "That's this blank plus “Newfoundland and Labrador, Utilities”, which can't be negative.",
  ]

  tab.click(cell(1, 3))
  expect tab.texts(css(".reasons h3")) == ["Why it's at least 0", "Why it's at most 2"]
}

test "totals that can't be met stop the analysis, and nothing is left of the last one" {
  tab = open_tab("/")
  open_example(tab, "Totals that can't be met")
  expect headline_of(tab) == "These totals can't be met, so the analysis has stopped."
  expect tab.count(css(".blank, .legend, .inspector")) == 0

  // Sawmills and Shipyards leave 16 and 11 for the four blanks that two rows leave 17 and 13 for.
  expect shown(tab, ".ledger :is(.sign, b)") == "+ 16 + 11 − 17 − 13 = −3"
  expect tab.count(css(".marked")) == 2 * 5 + 2 * 6 - 2 * 2
}

test "a smaller table doesn't keep the last one's selection" {
  tab = open_tab("/")
  tab.click(cell(10, 5))
  open_example(tab, "Blanks that hold")
  expect headline_of(tab) == "Yes. The totals give away none of the 9 blanks."
  expect tab.has_text(css(".verdict"), "This verdict covers this table alone.")

  // The tightest blank is selected. Wineries have 22 to share, and every other line has more.
  expect shown(tab, ".inspector h2") == "Manitoba, Wineries"
}

test "a blank whose totals are all blank has no largest value" {
  tab = open_tab("/")
  open_example(tab, "Totals that are blank too")
  tab.click("Nunavut, Total: open blank, 109+")
  expect tab.texts(css("figcaption")) == ["Smallest: 109", "No largest, but for example: 1,109"]
  tab.click("The arithmetic")
  expect tab.texts(css(".reasons h3")) == ["Why it's at least 109", "Why it has no upper limit"]
}

test "the network joins each blank's row to its column, and shows the loop that moves it" {
  tab = open_tab("/")
  tab.click("The network")
  expect tab.count(css(".pipe")) == 14 and tab.count(css(".pipe.drift-still")) == 14
  expect shown(tab, ".pipe-label") == "4"

  from = tab.attribute(css(".junction text", text: "Nova Scotia"), "y") else ""
  to = tab.attribute(css(".junction text", text: "Brewing"), "y") else ""
  expect tab.attribute(css(".pipe.chosen.shade-exposed"), "d")
    == "M 190 {from} C 305 {from} 305 {to} 420 {to}"

  tab.click(cell(1, 3))
  expect shown(tab, ".pipe-label") == "0–2"
  expect tab.count(css(".drift-to_column")) == 2 and tab.count(css(".drift-to_row")) == 2

  open_example(tab, "Blanks that hold")
  expect shown(tab, ".junction text")
    == "Manitoba Saskatchewan Alberta Dairies Wineries Distilleries"
}

test "the list and its download have every blank, tightest first" {
  tab = open_tab("/")
  check_table(tab, ",A,B,Total\nP,x,2,x\nQ,1,x,7\nTotal,x,8,x")
  expect shown(tab, ".blank-list tbody tr:first-child td") == "Q B 6 6 Exposed"
  expect shown(tab, ".blank-list tbody tr:last-child td") == "Total Total 9 no limit Open"

  tab.click("Inspect P, Total")
  expect tab.is_visible("This blank is at least 2, and nothing published limits how large it is.")

  expect downloaded(tab)[1..] == [
    "Q,B,6,6,Exposed",
    "P,A,0,no limit,Open",
    "P,Total,2,no limit,Open",
    "Total,A,1,no limit,Open",
    "Total,Total,9,no limit,Open",
  ]
}

test "the page fits a phone, where a tap on a blank brings its details into view" {
  tab = open_tab("/")
  tab.resize(360, 700)
  tab.click(cell(2, 2))
  expect tab.bounding_box(css(".inspector h2")).y < 600.0
  for evidence in ["Completed tables", "The arithmetic", "The network"] {
    tab.click(evidence)
    expect not tab.overflows_horizontally(css("html"))
  }
}

test "clicking and typing at random breaks nothing" {
  set_time_limit(120s)
  open_tab("/").run_random_steps(120)
}
