import test_tabs { BrowserTab, css, open_tab }
import ../helpers { cell, open_pasted, regions, shown }

with test_tabs

test "the arithmetic shows how the exposed blank is worked out, and marks its lines" {
  tab = open_tab("/")
  expect tab.count(css(".marked")) == 0
  tab.click("The arithmetic")
  expect tab.texts(css(".reasons h3")) == ["Why it's exactly 4"]
  expect shown(tab, ".ledger :is(.sign, b)") == "+ 16 + 2 + 18 − 18 − 14 = 4"
  expect tab.texts(css(".ledger .term"))[3] == "Blanks in the Mining column 1,123 − 1,105 published"

  // Three rows of 6 cells cross two columns of 11.
  expect tab.count(css(".marked")) == 3 * 6 + 2 * 11 - 3 * 2
}

test "a blank with a range has a sum for each end" {
  tab = open_tab("/")
  tab.click("The arithmetic")
  tab.click(cell(0, 3))
  expect tab.texts(css(".reasons h3")) == ["Why it's at least 2", "Why it's at most 16"]
  expect shown(tab, ".ledger :is(.sign, b)") == "+ 16 − 14 = 2 + 16 = 16"
  expect tab.texts(css(".reasons p")) == [
    "That's this blank minus “Prince Edward Island, Utilities” and “Nova Scotia, Utilities”, which can't be negative.",
    "That's this blank plus “Newfoundland and Labrador, Utilities”, which can't be negative.",
  ]

  tab.click(cell(1, 3))
  expect tab.texts(css(".reasons h3")) == ["Why it's at least 0", "Why it's at most 2"]
}

fn terms(tab: BrowserTab) -> List<Text> {
  tab.texts(css(".ledger .term")).map(term => term.words().list().join(" "))
}

test "the arithmetic names the subtotals that it uses, and marks just the cells that it adds up" {
  tab = open_pasted(regions)
  tab.click("The arithmetic")
  tab.click(cell(3, 0))
  expect shown(tab, ".reasons h3") == "Why it's exactly 21"
  expect terms(tab)
    == ["Blanks in the A column 25 − 4 published This counts Atlantic (4), and not its parts."]
  expect shown(tab, ".marked") == "4 21 25"

  tab.click(cell(1, 0))
  expect terms(tab) == ["Blanks in the A column within Atlantic 4 − 0 published"]
  expect shown(tab, ".marked") == "4 0–4 0–4"
}

test "a blank subtotal is named as one" {
  tab = open_pasted("Geo,A,Total / East,x,x / .NS,3,3 / .NB,x,x / ON,x,x / Total,9,9")
  tab.click("The arithmetic")
  tab.click(cell(0, 0))
  expect terms(tab) == [
    "The blank subtotal of the A column within East, less any other blanks in it its published cells",
    "Blanks in the A column 9 − 0 published This counts East (blank), and not its parts.",
  ]
}

test "a long list of subtotals is folded away, and has them all" {
  groups = List.filled_by(5, at => "S{at},{at},{at} / .P{at},{at},{at}").join(" / ")
  tab = open_pasted("Geo,A,Total / {groups} / ON,x,x / Total,17,17")
  tab.click("The arithmetic")
  tab.click(css("summary", text: "This counts 5 subtotals, and not their parts."))
  expect tab.has_text(css(".subtotals-used"), "S0 (0), S1 (1), S2 (2), S3 (3), S4 (4)")
}
