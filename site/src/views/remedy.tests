import test_tabs { css, open_tab }
import ../helpers { blank_by_hand, headline_of, shown }

with test_tabs

test "the suggested blank frees the exposed one, and Undo takes it back" {
  tab = open_tab("/")
  expect tab.is_disabled("Undo")

  // The two provinces then share 15 breweries, and the island's row has room for 13.
  expect shown(tab, ".suggestion p")
    == "Blanking “Prince Edward Island, Brewing” too would widen it to 2–15."
  tab.click("Try it")
  expect shown(tab, "#cell-2-2") == "2–15" and shown(tab, ".added") == "0–13"
  expect shown(tab, ".inspector h2") == "Nova Scotia, Brewing"
  expect headline_of(tab) == "Yes. The totals give away none of the 14 confidential blanks."
  expect shown(tab, ".added-note") == "Counting 1 blank that you added here as cover"

  tab.press("ctrl+z")
  expect shown(tab, "#cell-2-2") == "4" and shown(tab, ".added-note") == ""
  tab.click("Redo")
  expect shown(tab, "#cell-2-2") == "2–15"
}

test "a cell that's blanked alone is exposed, and can be published again" {
  tab = open_tab("/")
  blank_by_hand(tab, 4, 1)
  expect tab.texts(css(".blank.shade-exposed")) == ["4", "912"]
  tab.click("Publish it again")
  expect tab.is_visible("This cell is published as 912.")
  tab.double_click("Blank this cell")
  expect tab.count(css(".blank")) == 14
}
