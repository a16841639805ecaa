import test_tabs { css, open_tab }

with test_tabs

test "the page says what its verdict leaves out" {
  expect open_tab("/").texts(css(".method li b"))
    == ["Other tables.", "What readers know.", "Subtotals.", "Rounding."]
}
