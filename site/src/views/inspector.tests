import test_tabs { css, open_tab }
import ../helpers { open_example, shown }

with test_tabs

test "the exposed blank is selected at first, and one table reaches both of its bounds" {
  tab = open_tab("/")
  expect shown(tab, ".inspector h2") == "Nova Scotia, Brewing"
  expect shown(tab, ".inspector .tag") == "Exposed"
  expect tab.texts(css("figcaption")) == ["Smallest and largest: 4"]
  expect shown(tab, "#lowest .target") == "4"
}

test "clicking a blank shows a completed table for each extreme" {
  tab = open_tab("/")
  tab.click("Manitoba, Brewing: narrow blank, 3–11")
  expect tab.is_visible("This blank could be as small as 3 or as large as 11.")
  expect tab.texts(css("figcaption")) == ["Smallest: 3", "Largest: 11"]
  expect shown(tab, "#lowest td:nth-child(4)") == "14 11 4 23 186 241 3 8 92 178 760"
  expect shown(tab, "#highest td:nth-child(4)") == "14 11 4 23 186 241 11 0 92 178 760"
}

test "a blank whose totals are all blank has no largest value" {
  tab = open_tab("/")
  open_example(tab, "Totals that are blank too")
  tab.click("Nunavut, Total: open blank, 109+")
  expect tab.texts(css("figcaption")) == ["Smallest: 109", "No largest, but for example: 1,109"]
  tab.click("The arithmetic")
  expect tab.texts(css(".reasons h3")) == ["Why it's at least 109", "Why it has no upper limit"]
}
