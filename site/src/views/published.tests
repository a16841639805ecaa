import test_tabs { css, open_tab }
import ../helpers { cell }

with test_tabs

test "the arrow keys move the selection, and stop at the edge" {
  tab = open_tab("/")
  tab.click(cell(1, 3))
  for key in ["up", "up", "left"] { tab.press(key) }
  expect tab.is_focused(cell(0, 2))
  expect tab.is_visible("This cell is published as 14.")
  expect tab.count(css("figcaption")) == 0
}
