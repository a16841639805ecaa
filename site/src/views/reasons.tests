import test_tabs { BrowserTab, css }
import ../helpers { cell, headline_of, open_pasted, regions, shown }

with test_tabs

fn terms(tab: BrowserTab) -> List<Text> {
  tab.texts(css(".ledger .term")).map(term => term.words().list().join(" "))
}

test "the arithmetic names the subtotals that it uses, and marks just the cells that it adds up" {
  tab = open_pasted(regions)
  tab.click("The arithmetic")
  tab.click(cell(3, 0))
  expect shown(tab, ".reasons h3") == "Why it's exactly 21"
  expect terms(tab)
    == ["Blanks in the A column 25 − 4 published This counts Atlantic (4), and not its parts."]
  expect shown(tab, ".marked") == "4 21 25"

  tab.click(cell(1, 0))
  expect terms(tab) == ["Blanks in the A column within Atlantic 4 − 0 published"]
  expect shown(tab, ".marked") == "4 0–4 0–4"
}

test "a blank subtotal is named as one" {
  tab = open_pasted("Geo,A,Total / East,x,x / .NS,3,3 / .NB,x,x / ON,x,x / Total,9,9")
  tab.click("The arithmetic")
  tab.click(cell(0, 0))
  expect terms(tab) == [
    "The blank subtotal of the A column within East, less any other blanks in it its published cells",
    "Blanks in the A column 9 − 0 published This counts East (blank), and not its parts.",
  ]
}

test "a long list of subtotals is folded away, and has them all" {
  groups = List.filled_by(5, at => "S{at},{at},{at} / .P{at},{at},{at}").join(" / ")
  tab = open_pasted("Geo,A,Total / {groups} / ON,x,x / Total,17,17")
  tab.click("The arithmetic")
  tab.click(css("summary", text: "This counts 5 subtotals, and not their parts."))
  expect tab.has_text(css(".subtotals-used"), "S0 (0), S1 (1), S2 (2), S3 (3), S4 (4)")
}

test "a subtotal that's less than one of its parts stops the analysis, and its sum is shown" {
  tab = open_pasted(
    "Geo,A,B,Total / Atlantic,4,8,12 / .NS,5,x,x / .NB,x,x,x / ON,21,9,30 / Total,25,17,42"
  )
  expect headline_of(tab) == "These totals can't be met, so the analysis has stopped."
  expect tab.is_visible(
    "The published cells in the A column within Atlantic add up to 5, but its subtotal is 4."
  )
  expect shown(tab, ".marked") == "4 5 x" and tab.count(css(".blank")) == 0
}

test "a total that's wrong by itself says which subtotals it counts" {
  tab = open_pasted("Geo,A,Total / East,3,3 / .NS,3,3 / ON,5,5 / Total,11,11")
  expect tab.has_text(css(".conflict"), "add up to 8, but its total is 11.")
  expect shown(tab, ".subtotals-used") == "This counts East (3), and not its parts."
}
