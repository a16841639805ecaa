import test_tabs { BrowserTab, css, open_tab }
import ../helpers { cell, check_table, shown }

with test_tabs

const size = 4
const published = ["x,x,1,9", "x,x,x,x", "2,x,x,x", "7,12,x,30"]

// Reads a completed table off the page, and checks it as the analyst would.
fn read_back(tab: BrowserTab, id: Str) -> List<Int> {
  numbers = tab.texts(css("#{id} .cell")).filter_map(text => text.parse_digits(10))
  expect numbers.size == size * size
  for at, text in published.join(",").split(',').list() {
    expect text == "x" or text == "{numbers[at]}"
  }

  for line in 0..size {
    row = numbers[line * size..(line + 1) * size]
    column = List.filled_by(size, at => numbers[at * size + line])
    expect row[..size - 1].sum() == row[size - 1] and column[..size - 1].sum() == column[size - 1]
  }

  numbers.map(number => Int(number))
}

test "every blank's tables add up, keep what's published, and reach the bounds in its cell" {
  set_time_limit(120s)
  tab = open_tab("/")
  check_table(tab, published.join("\n"))
  for at, text in published.join(",").split(',').list() {
    if text != "x" { continue }
    blank = cell(at / size, at % size)
    tab.click(blank)

    // The third column's total can only be 30 - 7 - 12, so one table reaches both of its bounds.
    if blank == cell(3, 2) {
      expect read_back(tab, "lowest")[at] == 11 and tab.texts(blank) == ["11"]
      continue
    }

    (lowest, highest) = (read_back(tab, "lowest"), read_back(tab, "highest"))
    moved = List.filled_by(lowest.size, i => i).filter(i => lowest[i] != highest[i])
    expect tab.texts(css("#lowest .moved")) == moved.map(i => "{lowest[i]}")

    bounds = "{lowest[at]}–{highest[at]}"
    expect tab.texts(blank) == [bounds]
    expect "{shown(tab, "#lowest .target")}–{shown(tab, "#highest .target")}" == bounds
  }
}
