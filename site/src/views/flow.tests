import test_tabs { css }
import ../helpers { cell, open_pasted, regions, sectors, shown }

with test_tabs

test "the network has a sum for each subtotal, and names those that it uses" {
  tab = open_pasted(regions)
  tab.click("The network")
  tab.click(cell(1, 0))
  expect shown(tab, ".junction text") == "NS NB A within Atlantic B within Atlantic"
  expect tab.count(css(".pipe")) == 4 and tab.count(css(".pipe.drift-still")) == 0

  tab.click(cell(3, 0))
  expect shown(tab, ".junction text") == "ON A B"
  expect tab.has_text(css(".subtotals-used"), "These sums use 1 subtotal.")
  expect tab.has_text(css(".subtotals-used"), "Atlantic")
}

test "a blank subtotal joins the sum of its parts to the sum that it's a part of" {
  tab = open_pasted(sectors)
  tab.click("The network")
  tab.click(cell(1, 2))
  expect tab.count(css(".pipe")) == 7 and shown(tab, ".pipe-label") == "11"

  // The rows are MB and AB, each with a sum within Manufacturing and an overall one.
  expect tab.texts(css(".row-junction .within"))
    == List.filled(2, Text("within Manufacturing [31-33]"))
  overall = tab.attribute(css(".row-junction:not(:has(.within)) text", text: "AB"), "y") else ""
  path = tab.attribute(css(".pipe.chosen"), "d") else ""
  expect path.starts_with("M 190 {overall} ") and path.words().list()[8] == "190"
}
