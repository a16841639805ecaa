import test_tabs { css, open_tab }
import ../helpers { cell, headline_of, open_example, open_pasted, regions, sectors, shown }

with test_tabs

test "the network joins each blank's row to its column, and shows the loop that moves it" {
  tab = open_tab("/")
  tab.click("The network")
  expect tab.count(css(".pipe")) == 14 and tab.count(css(".pipe.drift-still")) == 14
  expect shown(tab, ".pipe-label") == "4"

  from = tab.attribute(css(".junction text", text: "Nova Scotia"), "y") else ""
  to = tab.attribute(css(".junction text", text: "Brewing"), "y") else ""
  expect tab.attribute(css(".pipe.chosen.shade-exposed"), "d")
    == "M 190 {from} C 305 {from} 305 {to} 420 {to}"

  tab.click(cell(1, 3))
  expect shown(tab, ".pipe-label") == "0–2"
  expect tab.count(css(".drift-forward")) == 2 and tab.count(css(".drift-backward")) == 2

  open_example(tab, "Blanks that hold")
  expect shown(tab, ".junction text")
    == "Manitoba Saskatchewan Alberta Dairies Wineries Distilleries"
}

test "the network has a sum for each subtotal, and names those that it uses" {
  tab = open_pasted(regions)
  tab.click("The network")
  tab.click(cell(1, 0))
  expect shown(tab, ".junction text") == "NS NB A within Atlantic B within Atlantic"
  expect tab.count(css(".pipe")) == 4 and tab.count(css(".pipe.drift-still")) == 0

  tab.click(cell(3, 0))
  expect shown(tab, ".junction text") == "ON A B"
  expect tab.has_text(css(".subtotals-used"), "These sums use 1 subtotal.")
  expect tab.has_text(css(".subtotals-used"), "Atlantic")
}

test "a blank subtotal joins the sum of its parts to the sum that it's a part of" {
  tab = open_pasted(sectors)
  tab.click("The network")
  tab.click(cell(1, 2))
  expect tab.count(css(".pipe")) == 7 and shown(tab, ".pipe-label") == "11"

  // The rows are MB and AB, each with a sum within Manufacturing and an overall one.
  expect tab.texts(css(".row-junction .within"))
    == List.filled(2, Text("within Manufacturing [31-33]"))
  overall = tab.attribute(css(".row-junction:not(:has(.within)) text", text: "AB"), "y") else ""
  path = tab.attribute(css(".pipe.chosen"), "d") else ""
  expect path.starts_with("M 190 {overall} ") and path.words().list()[8] == "190"
}

test "only 30 blanks are drawn, and the caption says so" {
  tab = open_pasted("x,x,x,x,x,x,30 / ".repeat(6) + "30,30,30,30,30,30,180")
  expect headline_of(tab) == "Yes. The totals give away none of the 36 blanks."
  tab.click("The network")
  expect tab.count(css(".pipe")) == 30
  expect shown(tab, ".network figcaption").ends_with("Only 30 of the 36 linked blanks are drawn.")
}

test "a long name is cut short, and is whole in its tooltip" {
  (row, column) = ("Newfoundland and Labrador offshore", "Transportation and warehousing")
  tab = open_pasted("Geo,{column},B,Total / {row},x,x,12 / AB,x,x,30 / Total,25,17,42")
  tab.click("The network")
  expect tab.texts(css(".junction text"))
    == ["Newfoundland and Labrador…", "AB", "Transportation a…", "B"]
  expect tab.name_of(css(".junction", showing: "Newfoundland")) == row
  expect tab.name_of(css(".junction", showing: "Transportation")) == column
}

test "a name with accents fits by its characters, but is cut by its bytes" {
  tab = open_pasted(
    "Geo,Électricité privée,Électricité rural,Total / P,x,x,12 / Q,x,x,30 / Total,25,17,42"
  )
  tab.click("The network")
  expect tab.texts(css(".junction text"))[2..] == ["Électricité pr…", "Électricité rural"]
}
