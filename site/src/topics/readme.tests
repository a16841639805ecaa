// The examples in README.md, as they're shown there.
import test_tabs { open_tab }
import ../helpers { check_table, edit_table, headline_of, open_pasted, shown }

with test_tabs

const first_table = """
  Province, Mining, Brewing, Total
  Manitoba,      x,       x,    12
  Alberta,       x,       x,    30
  Total,        25,      17,    42
  """

test "the first example holds, until one of its blanks is published" {
  tab = open_tab("/")
  check_table(tab, first_table)
  expect headline_of(tab) == "Yes. The totals give away none of the 4 blanks."
  expect shown(tab, ".blank") == "0–12 0–12 13–25 5–17"

  edit_table(tab, text => text.replace("Manitoba,      x", "Manitoba,      7"))
  expect headline_of(tab) == "No. The totals give away 3 of 3 blanks."
  expect shown(tab, ".blank.shade-exposed") == "5 18 12"
}

test "the example of dots gives away Ontario's blanks" {
  tab = open_pasted("""
    Province, Mining, Brewing, Total
    Atlantic,      4,       8,    12
    .NS,           x,       x,     5
    .NB,           x,       x,     7
    Ontario,       x,       x,    30
    Total,        25,      17,    42
    """)
  expect headline_of(tab) == "No. The totals give away 2 of 6 blanks."
  expect shown(tab, ".blank.shade-exposed") == "21 9" and shown(tab, "#cell-3-0") == "21"
}

test "the example of codes gives away Manufacturing's blank and Mining's" {
  tab = open_pasted("""
    Industry,               MB, AB, Total
    Food [311],              x,  x,     6
    Paper [322],             x,  x,    14
    Manufacturing [31-33],   9,  x,    20
    Mining [21],             x,  x,    22
    Total,                  12, 30,    42
    """)
  expect headline_of(tab) == "No. The totals give away 3 of 7 blanks."
  expect shown(tab, ".blank.shade-exposed") == "11 3 19" and shown(tab, "#cell-2-1") == "11"
}
