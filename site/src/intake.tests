import test_tabs { css, open_tab }
import ./helpers {
  edit_table, headline_of, open_example, open_pasted, paste_table, shown, square, square_bounds,
}

with test_tabs

test "a paste on the page is analyzed at once, or opens the editor if it can't be read" {
  tab = open_pasted(square)
  expect shown(tab, ".blank") == square_bounds
  paste_table(tab, "Dear Sam")
  expect tab.value("Table") == "Dear Sam"
  expect tab.has_text(css(".preview"), "That isn't a table yet.")
}

test "a table with an unmarked subtotal gets no verdict, and the editor says why" {
  tab = open_pasted(",A,Total\nP,x,1\nSubtotal,1,1\nCanada,1,1")
  expect tab.has_text(css(".preview"), "“Subtotal” looks like a subtotal, but has no parts.")
  expect tab.is_disabled("Check the blanks") and tab.count(css(".blank")) == 14
}

// Canada has no mines, so every blank in that column is given away as 0.
test "a table whose totals could be either of two lines gets no verdict" {
  (above, below) = each(
    ("Atlantic total,x,x,x\nQuébec,x,x,x", "Canada,0,30,30"),
    ("Canada,0,30,30\nQuébec,x,x,x", "All territories,x,x,x"),
    ("Nova Scotia,x,x,x\nAtlantic total,x,x,x\nQuébec,x,x,x", "National,0,30,30"),
  )
  tab = open_pasted(",Mines,Farms,Total\n{above}\n{below}")
  expect headline_of(tab) == "No. The totals give away 1 of 14 blanks."
  expect tab.has_text(css(".preview"), "To mark a subtotal's parts, put them after it")
}

test "a table whose totals have an unknown name gets no verdict until they're called Total" {
  text = "Geo,A,B,Total\nNational,40,30,70\nMB,x,x,x\nAB,40,x,x\nSK,x,x,x"
  tab = open_pasted(text)
  expect headline_of(tab) == "No. The totals give away 1 of 14 blanks."
  expect shown(tab, ".preview") == "No row is named as the totals. Call the overall one “Total”."
  expect tab.is_disabled("Check the blanks")

  tab.type("Table", text.replace("National", "Total"))
  tab.click("Check the blanks")
  expect headline_of(tab) == "No. The totals give away 2 of 8 blanks."
  expect shown(tab, "#cell-0-0.shade-exposed, #cell-2-0.shade-exposed") == "0 0"
  expect shown(tab, "#cell-1-2") == "40–70"
}

test "totals that aren't called Total are pointed out above the table" {
  tab = open_pasted(square.replace("\nTotal", "\nCanada"))
  expect tab.has_text(css(".published header"), "“Canada” is taken as the row of totals.")
}

test "a file is opened, in UTF-8 or as Excel saves it" {
  tab = open_tab("/")
  tab.add_file("new.csv", "text/csv", "\u{feff}{square}".bytes)
  tab.add_file("old.csv", "text/csv", square.bytes.replace("é", [0xe9]))
  tab.type(css("input[type=file]"), "new.csv")
  expect shown(tab, ".published h2") == "new.csv" and shown(tab, ".blank") == square_bounds
  tab.drop_files(css("h1"), ["old.csv"])
  expect shown(tab, ".published h2") == "old.csv"
  expect shown(tab, "#published-table td:first-child span") == "Yukon Québec Total"
}

test "Excel's apostrophes, dashes and œ are read as they were typed" {
  tab = open_tab("/")
  name = concat(["Main-d", [0x92, 0x9c], "uvre ", [0x96], " ventes"])
  tab.add_file("old.csv", "text/csv", square.bytes.replace("Québec", name))
  tab.drop_files(css("h1"), ["old.csv"])
  expect shown(tab, "#published-table td:first-child span") == "Yukon Main-d’œuvre – ventes Total"
}

test "a file of more than 2,000,000 bytes is refused, and the open table stays" {
  set_time_limit(120s)
  tab = open_tab("/")
  tab.add_file("big.csv", "text/csv", "Geo,A,Total\nP,x,2\nTotal,2,2\n".pad_end(2_000_001).bytes)
  tab.type(css("input[type=file]"), "big.csv")
  expect tab.has_text(
    css(".toast"),
    "“big.csv” couldn't be opened. Choose a CSV file of under 2 MB.",
  )
  expect headline_of(tab) == "No. The totals give away 1 of 14 blanks."
}

test "a workbook is refused" {
  tab = open_tab("/")
  tab.add_file("book.xlsx", "application/zip", [0x50, 0x4b, 3, 4, 0, 0])
  tab.drop_files(css("h1"), ["book.xlsx"])
  expect tab.has_text(css(".toast"), "“book.xlsx” couldn't be opened.")
  expect tab.count(css(".blank")) == 14
}

test "correcting a mistyped number lets the analysis go on" {
  tab = open_tab("/")
  open_example(tab, "Totals that can't be met")
  edit_table(tab, text => text.replace(" 17,", " 14,"))
  expect headline_of(tab) == "Yes. The totals give away none of the 8 blanks."
}

test "a table with subtotals both ways gets no verdict, and a warning against leaving some out" {
  rows = ["Atlantic", ".NS", ".NB", "ON", "Canada"].map(name => "{name},x,x,x,x,x").join("\n")
  tab = open_pasted("Geo,Food [311],Paper [322],Manufacturing [31-33],Mining [21],Total\n{rows}")
  expect tab.has_text(css(".preview"), "subtotals in both its rows and its columns")
  expect tab.has_text(css(".preview"), "A check without some of them can give a wrong “Yes”")
  expect tab.is_disabled("Check the blanks") and tab.count(css(".blank")) == 14
}
