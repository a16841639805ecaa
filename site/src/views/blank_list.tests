import test_tabs { BrowserTab, css, open_tab, wait }
import ../helpers { check_table, downloaded, open_pasted, paste_table, shown }

with test_tabs

test "the list and its download have every blank, tightest first" {
  tab = open_tab("/")
  check_table(tab, ",A,B,Total\nP,x,2,x\nQ,1,x,7\nTotal,x,8,x")
  expect shown(tab, ".blank-list tbody tr:first-child td") == "Q B 6 6 Exposed"
  expect shown(tab, ".blank-list tbody tr:last-child td") == "Total Total 9 no limit Open"

  tab.click("Inspect P, Total")
  expect tab.is_visible("This blank is at least 2, and nothing published limits how large it is.")

  expect downloaded(tab)[1..] == [
    "Q,B,6,6,Exposed",
    "P,A,0,no limit,Open",
    "P,Total,2,no limit,Open",
    "Total,A,1,no limit,Open",
    "Total,Total,9,no limit,Open",
  ]
}

// Every inner cell is blank, and there are more of them than fit on one page of the list.
const row_totals = [21, 22, 23, 24, 1000]
const column_totals = [1045, 14, 13, 12, 5, 1]
const grand_total = 1090

fn open_table() -> BrowserTab {
  rows = row_totals.map(total => "x,".repeat(column_totals.size) + "{total}\n")
  tab = open_tab("/")
  check_table(
    tab,
    rows.join("") + column_totals.map(total => "{total},").join("") + "{grand_total}",
  )
  tab
}

// In such a table a blank is at most its smaller total, and at least what the others can't hold.
fn every_blank(separator: Str) -> List<Text> {
  var lines = List<Text>()
  for r, across in row_totals {
    for c, down in column_totals {
      (low, high) = (max(across + down - grand_total, 0), min(across, down))
      status = if down == 1 { "Tight" } else if down == 5 { "Narrow" } else { "Wide" }
      lines.push(["Row {r + 1}", "Column {c + 1}", "{low}", "{high}", status].join(separator))
    }
  }

  lines.sorted()
}

fn listed(tab: BrowserTab) -> List<Text> {
  tab.texts(css(".blank-list tbody tr")).map(row => row.replace(",", ""))
}

test "the list's pages have every blank once, with its own bounds" {
  tab = open_table()
  first_page = listed(tab)
  tab.click("Next page")
  expect (first_page + listed(tab)).sorted() == every_blank(" ")
}

test "the download has every blank, even while the list is searched" {
  tab = open_table()
  tab.type("Search", "Narrow")
  wait(1s)
  expect listed(tab).size == row_totals.size
  expect downloaded(tab)[1..].sorted() == every_blank(",")
}

test "the last table's search doesn't hide the next one's exposed blank" {
  tab = open_tab("/")
  tab.type("Search", "Manitoba")
  wait(1s)
  paste_table(tab, ",A,Total\nP,x,1\nTotal,1,1")
  expect listed(tab) == ["P A 1 1 Exposed"]
}

test "however the list was arranged, another table's starts with its tightest blanks" {
  set_time_limit(120s)
  tab = open_table()
  at_first = listed(tab)
  paste_table(tab, "x,x,x,x,x,x,9\n".repeat(6) + "9,9,9,9,9,9,54")
  match each("search", "page", "sort") {
    "search" => tab.type("Search", "Row 2")
    "page" => tab.click("Next page")
    else => tab.click(css(".blank-list th button", text: "Row"))
  }

  wait(1s)
  tab.click("Undo")
  expect listed(tab) == at_first
}

test "trying a blank keeps the search" {
  tab = open_tab("/")
  tab.type("Search", "Brewing")
  wait(1s)
  tab.click("Try it")
  expect listed(tab).size == 4
}

test "both bounds have their digits grouped, as they do in the table" {
  tab = open_pasted(",A,Total\nP,x,1200\nTotal,1200,1200")
  expect tab.texts(css(".blank-list tbody tr")) == ["P A 1,200 1,200 Exposed"]
}

test "on a phone each blank takes two lines, with nothing left out or overlapping" {
  tab = open_table()
  at_first = listed(tab)
  tab.resize(390, 800)
  expect listed(tab) == at_first and not tab.overflows_horizontally(css("html"))
  expect tab.bounding_boxes(css(".blank-list tbody tr")).all(entry => entry.height < 64.0)
  parts = tab.bounding_boxes(css(".blank-list tbody td"))
  expect parts.all(part => parts.count(other => other.overlaps(part)) == 1)
}
