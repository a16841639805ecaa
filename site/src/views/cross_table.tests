import test_tabs { BrowserTab, css, open_tab, wait }

with test_tabs

// A table of 5s with 20 industries, and a square of blanks in its first corner.
fn open_industries(rows: Int, screen_width: Int) -> BrowserTab {
  headings = List.filled_by(20, at => "Manufacturing {at}").join(",")
  lines = List.filled_by(
    rows,
    at => "Province {at},{if at < 2 { "x,x," } else { "5,5," }}{"5,".repeat(18)}100",
  )
  tab = open_tab("/")
  tab.resize(screen_width, 900)
  tab.paste(
    "Edit",
    ",{headings},Total\n{lines.join("\n")}\nTotal,{"{5 * rows},".repeat(20)}{100 * rows}",
  )
  wait(1s)
  tab
}

const boxes: List<Text> = ["#published-table", "#lowest", "#highest"]

test "nothing that's scrolled can show to the left of the row names" {
  set_time_limit(120s)
  tab = open_industries(13, each(1440, 390))
  for id in boxes {
    tab.scroll_by(css(id), 420.0, 0.0)
    left = tab.bounding_box(css(id)).x
    expect tab.bounding_box(css("{id} th:nth-child(2)")).x < left
    expect tab.bounding_boxes(css("{id} :is(th, td):first-child")).all(name => name.x == left)
  }
}
