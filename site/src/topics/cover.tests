// Cover blanks, and all that follows them.
import test_tabs { BrowserTab, css, wait }
import ../helpers {
  blank_by_hand, cell, copied_table, downloaded, edit_nothing, edit_table, flip_switch, headline_of,
  open_pasted, paste_table, regions, shown, snug, verdict_of,
}

with test_tabs

const legend = ".legend :is(.swatch, b)"

fn try_it(tab: BrowserTab, row: Int, column: Int) {
  tab.click(cell(row, column))
  tab.click("Try it")
}

fn only_just(count: Str) -> Text {
  "Only just. None is exposed, but the totals narrow {count} to 2 or 3 values."
}

fn only_just_with_cover(count: Str) -> Text {
  "Only just. No confidential blank is exposed, but the totals narrow {count} to 2 or 3 values."
}

fn yes(blanks: Int, added: Str) -> Text {
  "Yes. The totals give away none of the {blanks} confidential blanks. Counting {added} that you added here as cover"
}

// "MB, C" and "AB, C" are its cover.
fn open_covered() -> BrowserTab {
  tab = open_pasted(snug)
  try_it(tab, 0, 0)
  tab
}

test "the blanks that are tried are grey, and are counted apart from the shades" {
  tab = open_covered()
  expect shown(tab, ".blank") == "0–3 0–3 0–2 12–15 14–17 0–2"
  expect shown(tab, ".blank.shade-narrow") == "0–3 0–3 12–15 14–17"
  expect shown(tab, ".blank.shade-cover.added") == "0–2 0–2"
  expect shown(tab, legend) == "0 Exposed 0 Tight 4 Narrow 0 Wide 2 Cover"
  expect verdict_of(tab) == yes(4, "2 blanks")
  expect tab.has_text(css(".verdict-held"), "This verdict covers this table alone.")
}

test "the list and the download have the cover last, though it's tighter" {
  tab = open_covered()
  rows: List<Text> = [
    "MB,A,0,3,Narrow", "MB,B,0,3,Narrow", "AB,A,12,15,Narrow", "AB,B,14,17,Narrow",
    "MB,C,0,2,Cover", "AB,C,0,2,Cover",
  ]
  expect tab.texts(css(".blank-list tbody tr")) == rows.map(row => row.replace(",", " "))
  expect shown(tab, ".blank-list .tag.shade-cover") == "Cover Cover"
  expect shown(tab, ".blank-list h2") == "Every blank, tightest first, with cover last"
  expect downloaded(tab)[1..] == rows
}

test "Undo takes the cover away, and Redo brings it back" {
  tab = open_covered()
  tab.click("Undo")
  expect verdict_of(tab) == only_just("4 of 4 blanks")
  expect shown(tab, legend) == "0 Exposed 4 Tight 0 Narrow 0 Wide"
  tab.click("Redo")
  expect verdict_of(tab) == yes(4, "2 blanks")
}

test "an edit that changes nothing keeps the cover" {
  tab = open_covered()
  edit_nothing(tab)
  expect verdict_of(tab) == yes(4, "2 blanks") and shown(tab, ".blank.shade-cover") == "0–2 0–2"
}

test "a paste, or an edit that changes the text, makes every x confidential" {
  set_time_limit(120s)
  tab = open_covered()
  if each("Copy", "Edit") == "Copy" {
    paste_table(tab, copied_table(tab))
  } else {
    edit_table(tab, text => text + "\n")
  }

  expect headline_of(tab) == only_just("2 of 6 blanks")
  expect shown(tab, legend) == "0 Exposed 2 Tight 4 Narrow 0 Wide"
  expect tab.count(css(".shade-cover, .added")) == 0
  tab.click("Undo")
  expect verdict_of(tab) == yes(4, "2 blanks")
}

test "a cover blank keeps its evidence, and gets no suggestion" {
  set_time_limit(120s)
  tab = open_covered()
  tab.click("{each("MB", "AB")}, C: cover blank, 0–2")
  expect shown(tab, ".inspector .tag.shade-cover") == "Cover"
  expect tab.count(css(".suggestion")) == 0 and tab.is_visible("Publish it again")
  expect tab.texts(css("figcaption")) == ["Smallest: 0", "Largest: 2"]
  tab.click("The arithmetic")
  expect tab.texts(css(".reasons h3")) == ["Why it's at least 0", "Why it's at most 2"]
  tab.click("The network")
  expect tab.count(css(".pipe.shade-cover")) == 2 and tab.count(css(".pipe.shade-narrow")) == 4
  expect shown(tab, ".pipe-label") == "0–2"
}

test "a confidential blank that's still tight keeps its shade and its suggestion" {
  tab = open_pasted("Geo,A,B,Total / MB,x,1,13 / AB,13,1,14 / Total,25,2,27")
  try_it(tab, 0, 0)
  expect shown(tab, ".blank.shade-cover") == "0–2 12–14 0–2"
  expect shown(tab, "#cell-0-0.shade-tight") == "11–13" and tab.is_visible("Try it")
  expect shown(tab, ".verdict-doubtful h2") == only_just_with_cover("1 of 1 confidential blank")
}

test "a subtotal can be cover, with the switch off or on" {
  tab = open_pasted(regions)
  try_it(tab, 3, 0)
  expected = "Yes. The totals give away none of the 6 confidential blanks. The check counted 1 subtotal. Counting 2 blanks that you added here as cover"
  expect shown(tab, ".subtotal .blank.shade-cover") == "0–12 0–12"
  expect verdict_of(tab) == expected
  flip_switch(tab)
  expect shown(tab, ".subtotal .blank.shade-cover") == "2–10 2–10"
  expect verdict_of(tab) == expected
}

test "a cell that's blanked by hand is cover" {
  tab = open_pasted("Geo,A,B,C,Total / MB,x,x,5,17 / AB,x,x,x,40 / SK,x,x,x,30 / Total,35,32,20,87")
  blank_by_hand(tab, 0, 2)
  expect shown(tab, "#cell-0-2.shade-cover") == "0–17" and shown(tab, ".inspector .tag") == "Cover"
  expect verdict_of(tab) == yes(8, "1 blank")
}

test "a cover blank whose bounds meet is still marked as exposed" {
  tab = open_pasted(snug)
  blank_by_hand(tab, 0, 2)
  expect tab.is_visible("MB, C: exposed cover blank, 1")
  expect tab.count(css("#cell-0-2.shade-exposed.added svg")) == 1
  expect shown(tab, ".inspector .tag.shade-exposed") == "Exposed cover"
  expect shown(tab, ".blank-list tr:last-child .tag.shade-exposed") == "Exposed cover"
  expect tab.count(css(".suggestion")) == 0
  expect shown(tab, legend) == "0 Exposed 4 Tight 0 Narrow 0 Wide 1 Exposed cover"
  expect headline_of(tab) == only_just_with_cover("4 of 4 confidential blanks")
}

test "the list is searched by what a grade is called" {
  tab = open_pasted(snug)
  blank_by_hand(tab, 0, 2)
  tab.type("Search", "Exposed cover")
  wait(1s)
  expect tab.texts(css(".blank-list tbody tr")) == ["MB C 1 1 Exposed cover"]
  tab.type("Search", "confidential")
  wait(1s)
  expect tab.count(css(".blank-list .tag")) == 0
}

test "in a table with no x of its own, the blanks that are added are confidential" {
  set_time_limit(120s)
  tab = open_pasted("Geo,A,B,Total / MB,1,1,2 / AB,14,16,30 / Total,15,17,32")
  for at in 0..4 { blank_by_hand(tab, at / 2, at % 2) }
  expect shown(tab, ".blank.shade-tight.added") == "0–2 0–2 13–15 15–17"
  expect shown(tab, legend) == "0 Exposed 4 Tight 0 Narrow 0 Wide" and tab.is_visible("Try it")
  expect verdict_of(tab) == "{only_just("4 of 4 blanks")} Counting 4 blanks that you added here"
}
