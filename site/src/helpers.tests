// The steps and the tables that page tests share.
import test_tabs { BrowserTab, css, open_tab, role }

pub const square = "\tMines\tFarms\tTotal\nYukon\tx\tx\t10\nQuébec\tx\tx\t3\nTotal\t9\t4\t13\n"
pub const square_bounds = "6–9 1–4 0–3 0–3"

// Its four blanks are tight, until column C is blanked too.
pub const snug = "Geo,A,B,C,Total / MB,x,x,1,3 / AB,x,x,1,31 / Total,15,17,2,34"

pub const regions =
  "Geo,A,B,Total / Atlantic,4,8,12 / .NS,x,x,5 / .NB,x,x,7 / ON,x,x,30 / Canada,25,17,42"

pub const sectors = "Geo,Food [311],Paper [322],Manufacturing [31-33],Mining [21],Total / MB,x,x,9,x,12 / AB,x,x,x,x,30 / Total,6,14,20,22,42"

pub const with_zero = "Geo,A,B,Total / P,x,0,2 / Q,x,5,8 / Total,5,5,10"

// A slash separates the lines.
pub fn paste_table(tab: BrowserTab, table: Str) { tab.paste("Edit", table.replace(" / ", "\n")) }

pub fn open_pasted(table: Str) -> BrowserTab {
  tab = open_tab("/")
  paste_table(tab, table)
  tab
}

pub fn open_with_switch_on(table: Str) -> BrowserTab {
  tab = open_tab("/")
  flip_switch(tab)
  paste_table(tab, table)
  tab
}

pub fn open_example(tab: BrowserTab, title: Str) {
  tab.click("Examples")
  tab.click(css("[role=menuitem]", text: title))
}

pub fn check_table(tab: BrowserTab, text: Str) {
  tab.click("Paste a table")
  tab.type("Table", text)
  tab.click("Check the blanks")
}

// `change` is given the text that the editor opens with.
pub fn edit_table(tab: BrowserTab, change: fn(Text) -> Text) {
  tab.click("Edit")
  tab.type("Table", change(tab.value("Table")))
  tab.click("Check the blanks")
}

pub fn edit_to(tab: BrowserTab, table: Str) { edit_table(tab, _ => table.replace(" / ", "\n")) }

pub fn edit_nothing(tab: BrowserTab) {
  tab.click("Edit")
  tab.click("Check the blanks")
}

pub fn cell(row: Int, column: Int) -> Text { css("#cell-{row}-{column}") }

pub fn blank_by_hand(tab: BrowserTab, row: Int, column: Int) {
  tab.click(cell(row, column))
  tab.click("Blank this cell")
}

pub fn flip_switch(tab: BrowserTab) { tab.click(role(:switch, "No blank is 0")) }

// The texts of all that match a selector, with a space between them.
pub fn shown(tab: BrowserTab, selector: Str) -> Text { tab.texts(css(selector)).join(" ") }

pub fn headline_of(tab: BrowserTab) -> Text { shown(tab, ".verdict h2") }

// The headline, with the subtotals, edits and added blanks that it says it counted.
pub fn verdict_of(tab: BrowserTab) -> Text {
  shown(tab, ".verdict :is(h2, .subtotal-count, .added-note)")
}

pub fn copied_table(tab: BrowserTab) -> Text {
  tab.click("Copy")
  tab.copied() else ""
}

// The download's lines, of which the first has the headings.
pub fn downloaded(tab: BrowserTab) -> List<Text> {
  tab.click("Download")
  tab.downloads()[0].text().lines().map(line => Text(line))
}
