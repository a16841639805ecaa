import test_tabs { BrowserTab, css, open_tab, wait }
import ../helpers { cell, open_pasted, paste_table, regions, sectors, shown }

with test_tabs

// A table of 5s with 20 industries, and a square of blanks in its first corner.
fn open_industries(rows: Int, screen_width: Int) -> BrowserTab {
  headings = List.filled_by(20, at => "Manufacturing {at}").join(",")
  lines = List.filled_by(
    rows,
    at => "Province {at},{if at < 2 { "x,x," } else { "5,5," }}{"5,".repeat(18)}100",
  )
  tab = open_tab("/")
  tab.resize(screen_width, 900)
  paste_table(
    tab,
    ",{headings},Total\n{lines.join("\n")}\nTotal,{"{5 * rows},".repeat(20)}{100 * rows}",
  )
  wait(1s)
  tab
}

const boxes: List<Text> = ["#published-table", "#lowest", "#highest"]

test "nothing that's scrolled can show to the left of the row names" {
  set_time_limit(120s)
  tab = open_industries(13, each(1440, 390))
  for id in boxes {
    tab.scroll_by(css(id), 420.0, 0.0)
    left = tab.bounding_box(css(id)).x
    expect tab.bounding_box(css("{id} th:nth-child(2)")).x < left
    expect tab.bounding_boxes(css("{id} :is(th, td):first-child")).all(name => name.x == left)
  }
}

fn is_within(tab: BrowserTab, inner: Str, outer: Str) -> Bool {
  (part, whole) = (tab.bounding_box(css(inner)), tab.bounding_box(css(outer)))
  whole.x <= part.x <= whole.x + whole.width - part.width + 1.0
    and whole.y <= part.y <= whole.y + whole.height - part.height + 1.0
}

test "on a wide screen the totals stay in view, however tall the table is and wherever it's scrolled" {
  set_time_limit(180s)
  rows = each(13, 200)
  tab = open_industries(rows, 1440)
  for id in boxes {
    for distance in [0.0, 400.0] {
      tab.scroll_by(css(id), distance, 5.0 * distance)
      wait(100ms)
      expect tab.texts(css("{id} .totals td:last-child")) == [(100 * rows).with_commas()]
      expect is_within(tab, "{id} .totals td:last-child", id)
      expect is_within(tab, "{id} .totals td:first-child", id)
      expect is_within(tab, "{id} th:last-child", id)
    }
  }
}

test "the arrow keys never leave the selected cell under the names or the totals" {
  set_time_limit(180s)
  tab = open_industries(60, 1440)
  tab.click(cell(0, 0))
  keys = List.filled(7, Text("right"))
    + ["pagedown"]
    + List.filled(9, Text("down"))
    + ["pagedown", "up", "left"]
  for key in keys {
    tab.press(key)
    wait(100ms)
    selected = tab.bounding_box(css("#published-table .target"))
    pinned =
      tab.bounding_boxes(css("#published-table :is(th, .totals td, td:first-child, td:last-child)"))
    expect is_within(tab, "#published-table .target", "#published-table")
    expect not pinned.any(line => line.overlaps(selected))
  }

  tab.press("ctrl+end")
  expect tab.is_focused(cell(60, 20))
}

test "subtotal rows stand out over their indented parts, in the completed tables too" {
  tab = open_pasted(regions)
  tab.click(cell(1, 0))
  for id in boxes {
    expect shown(tab, "{id} td:first-child span") == "Atlantic NS NB ON Canada"
    expect shown(tab, "{id} tr.subtotal span:not(.cell)") == "Atlantic"
    lefts = tab.bounding_boxes(css("{id} td:first-child span")).map(name => name.x)
    expect lefts[0] < lefts[1] and lefts[1] == lefts[2] and lefts[3] == lefts[0]
  }
}

test "a column says what it's a part of, and keeps its pasted place" {
  tab = open_pasted(sectors)
  tab.click(cell(0, 0))
  for id in boxes {
    expect shown(tab, "{id} th :is(span, small)").trim()
      == "Food [311] part of Manufacturing [31-33] Paper [322] part of Manufacturing [31-33] Manufacturing [31-33] Mining [21] Total"
    expect shown(tab, "{id} th.subtotal") == "Manufacturing [31-33]"
    expect shown(tab, "{id} td.subtotal").ends_with("9 11 20")
  }
}

test "so does a row, unless it's listed under its subtotal" {
  tab = open_pasted(
    "Geo,A,Total / Mines [21],1,1 / Oil [211],x,x / Food [311],x,x / Goods [31-33],2,2 / Total,3,3"
  )
  expect shown(tab, "#published-table .row-name:not(.evident) :is(span, small)")
    == "Mines [21] Food [311] part of Goods [31-33] Goods [31-33] Total"
}

const repairs = "Commercial and industrial machinery and equipment (except automotive and electronic) repair and maintenance"

fn open_repairs(name: Str) -> BrowserTab {
  open_pasted(
    "Geo;Automotive [8111];Electronic [8112];{name} [8113];{name} [81131];Household [8114];Personal [812];Religious [813];Total / MB;4;x;x;x;9;1;1;27 / AB;9;x;x;x;2;1;1;43 / Total;13;17;25;25;11;2;2;70"
  )
}

test "a name that's cut off keeps its code in view, and is whole in its tooltip" {
  set_time_limit(120s)
  name = repairs.repeat(3)
  tab = open_repairs(name)
  tab.resize(1920, 1080)
  heading = "#published-table th:nth-child(5)"
  expect shown(tab, "{heading} bdi:last-child") == "[81131]"
  expect is_within(tab, "{heading} bdi:last-child", heading)
  tab.hover(css("{heading} .name"))
  wait(1s)
  expect shown(tab, "[role=tooltip]") == "{name} [81131]"
  tab.click(cell(0, 3))
  expect shown(tab, ".inspector h2") == "MB, {name} [81131]"
}

test "long column names leave room for the rows of each table" {
  set_time_limit(180s)
  tab = open_repairs(repairs.repeat(each(1, 3)))
  for (width, height) in [(1366, 768), (1440, 900), (1920, 1080)] {
    tab.resize(width, height)
    tab.click(cell(0, 1))
    wait(1s)
    expect shown(tab, "#cell-0-1") == "0–12"
    for id in boxes {
      expect shown(tab, "{id} td:first-child span") == "MB AB Total"
      lines = tab.bounding_boxes(css("{id} :is(th, td):first-child"))
      for at in 1..lines.size {
        expect lines[at].y >= lines[at - 1].y + lines[at - 1].height - 1.0
      }

      expect is_within(tab, "{id} th:first-child", id)
        and is_within(tab, "{id} .totals td:first-child", id)
    }
  }
}
