import test_tabs { BrowserTab, css, open_tab, role }

pub fn cell(row: Int, column: Int) -> Text { css("#cell-{row}-{column}") }

// The texts of all that match a selector, with a space between them.
pub fn shown(tab: BrowserTab, selector: Str) -> Text { tab.texts(css(selector)).join(" ") }

pub fn open_example(tab: BrowserTab, title: Str) {
  tab.click("Examples")
  tab.click(css("[role=menuitem]", text: title))
}

pub fn check_table(tab: BrowserTab, text: Str) {
  tab.click("Paste a table")
  tab.type("Table", text)
  tab.click("Check the blanks")
}

pub fn flip_switch(tab: BrowserTab) { tab.click(role(:switch, "No blank is 0")) }

// A slash separates the lines.
pub fn open_pasted(table: Str) -> BrowserTab {
  tab = open_tab("/")
  tab.paste("Edit", table.replace(" / ", "\n"))
  tab
}

pub const regions =
  "Geo,A,B,Total / Atlantic,4,8,12 / .NS,x,x,5 / .NB,x,x,7 / ON,x,x,30 / Canada,25,17,42"

pub const sectors = "Geo,Food [311],Paper [322],Manufacturing [31-33],Mining [21],Total / MB,x,x,9,x,12 / AB,x,x,x,x,30 / Total,6,14,20,22,42"
