import test_tabs { css, open_tab }
import ./helpers { cell, shown }

with test_tabs

// The Atlantic rows leave 16, 2 and 18 for their blanks, and Mining and Utilities take 18 and 14 of
// that, so Nova Scotia's breweries are the other 4. The Prairie rows leave 21, 8 and 11, for
// columns that then have 12, 17 and 11.
test "the first table shows each blank's bounds, shaded by how tight they are" {
  tab = open_tab("/")
  expect tab.texts(css(".verdict h2")) == ["No. The totals give away 1 of 14 blanks."]
  expect tab.count(css(".verdict-failed")) == 1
  expect tab.has_text(css(".verdict"), "This verdict covers this table alone.")
  expect tab.texts(css(".published .blank")) == [
    "2–16", "0–14", "0–2", "0–2", "4", "0–14", "0–14", "0–12", "6–17", "3–11", "0–8", "0–8", "0–11",
    "0–11",
  ]
  expect tab.texts(css(".published .blank.shade-exposed")) == ["4"]
  expect tab.texts(css(".published .blank.shade-narrow")) == ["3–11", "0–8", "0–8"]
  expect tab.texts(css(".legend .swatch")) == ["1", "2", "3", "8"]
  expect shown(tab, ".legend :is(b, small)")
    == "Exposed one value Tight 2 or 3 values Narrow 4 to 10 values Wide 11 or more"
}

test "the page fits a phone, where a tap on a blank brings its details into view" {
  tab = open_tab("/")
  tab.resize(360, 700)
  tab.click(cell(2, 2))
  expect tab.bounding_box(css(".inspector h2")).y < 600.0
  for evidence in ["Completed tables", "The arithmetic", "The network"] {
    tab.click(evidence)
    expect not tab.overflows_horizontally(css("html"))
  }
}

test "clicking and typing at random breaks nothing" {
  set_time_limit(120s)
  open_tab("/").run_random_steps(120)
}
