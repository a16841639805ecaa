import test_tabs { BrowserTab, css, role }

pub fn cell(row: Int, column: Int) -> Text { css("#cell-{row}-{column}") }

// The texts of all that match a selector, with a space between them.
pub fn shown(tab: BrowserTab, selector: Str) -> Text { tab.texts(css(selector)).join(" ") }

pub fn open_example(tab: BrowserTab, title: Str) {
  tab.click("Examples")
  tab.click(css("[role=menuitem]", text: title))
}

pub fn check_table(tab: BrowserTab, text: Str) {
  tab.click("Paste a table")
  tab.type("Table", text)
  tab.click("Check the blanks")
}

pub fn flip_switch(tab: BrowserTab) { tab.click(role(:switch, "No blank is 0")) }
