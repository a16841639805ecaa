import test_tabs { css, open_tab }

with test_tabs

// The Atlantic rows leave 16, 2 and 18 for their blanks, and Mining and Utilities take 18 and 14 of
// that, so Nova Scotia's breweries are the other 4. The Prairie rows leave 21, 8 and 11, for
// columns that then have 12, 17 and 11.
test "the first table shows each blank's bounds, shaded by how tight they are" {
  tab = open_tab("/")
  expect tab.texts(css(".verdict h2")) == ["No. The totals give away 1 of 14 blanks."]
  expect tab.has_text(css(".verdict"), "This verdict covers this table alone.")
  expect tab.texts(css(".published .blank")) == [
    "2–16", "0–14", "0–2", "0–2", "4", "0–14", "0–14", "0–12", "6–17", "3–11", "0–8", "0–8", "0–11",
    "0–11",
  ]
  expect tab.texts(css(".published .blank.shade-exposed")) == ["4"]
  expect tab.texts(css(".published .blank.shade-narrow")) == ["3–11", "0–8", "0–8"]
  expect tab.texts(css(".legend .swatch")) == ["1", "2", "3", "8"]
}
