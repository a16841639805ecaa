import test_tabs { css, open_tab }
import ../helpers { check_table, headline_of, open_example, open_pasted, shown, square }

with test_tabs

test "totals that can't be met stop the analysis, and nothing is left of the last one" {
  tab = open_tab("/")
  open_example(tab, "Totals that can't be met")
  expect headline_of(tab) == "These totals can't be met, so the analysis has stopped."
  expect tab.count(css(".blank, .legend, .inspector")) == 0

  // Sawmills and Shipyards leave 16 and 11 for the four blanks that two rows leave 17 and 13 for.
  expect shown(tab, ".ledger :is(.sign, b)") == "+ 16 + 11 − 17 − 13 = −3"
  expect tab.count(css(".marked")) == 2 * 5 + 2 * 6 - 2 * 2
  expect tab.has_text(css(".published header"), "The lines that disagree are marked.")
}

test "a line that doesn't add up is named" {
  tab = open_tab("/")
  check_table(tab, square.replace("13", "14"))
  expect tab.is_visible("The published cells in the Total row add up to 13, but its total is 14.")
}

test "a blank that would have to be negative is named" {
  tab = open_tab("/")
  check_table(tab, "x,0,0,9\nx,x,x,1\n0,x,x,5\n5,5,5,15")
  expect shown(tab, ".ledger :is(.sign, b)") == "+ 5 − 9 = −4"
  expect tab.is_visible("That's all there is for “Row 2, Column 1”, but a count can't be negative.")
}

test "a subtotal that's less than one of its parts stops the analysis, and its sum is shown" {
  tab = open_pasted(
    "Geo,A,B,Total / Atlantic,4,8,12 / .NS,5,x,x / .NB,x,x,x / ON,21,9,30 / Total,25,17,42"
  )
  expect headline_of(tab) == "These totals can't be met, so the analysis has stopped."
  expect tab.is_visible(
    "The published cells in the A column within Atlantic add up to 5, but its subtotal is 4."
  )
  expect shown(tab, ".marked") == "4 5 x" and tab.count(css(".blank")) == 0
}

test "a total that's wrong by itself says which subtotals it counts" {
  tab = open_pasted("Geo,A,Total / East,3,3 / .NS,3,3 / ON,5,5 / Total,11,11")
  expect tab.has_text(css(".conflict"), "add up to 8, but its total is 11.")
  expect shown(tab, ".subtotals-used") == "This counts East (3), and not its parts."
}

test "totals that disagree, whatever the blanks hold, leave something where nothing should be" {
  tab = open_pasted("Geo,A,B,Total / P,x,x,5 / Q,x,x,7 / Total,4,9,x")
  expect shown(tab, ".conflict h2") == "Where it goes wrong"
  expect shown(tab, ".ledger :is(.sign, b)") == "+ 12 − 13 = −1"
  expect tab.is_visible("The same blanks are added and taken away, so nothing should be left.")
}
