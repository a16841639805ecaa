fn positions_after(names: List<Text>) -> List<Size?> { positions(["P", "Q", "Total"], names) }

test "a line is followed when it's moved or renamed, and dropped when it's removed" {
  expect positions_after(["P", "Q", "Total"]) == [0, 1, 2]
  expect positions_after(["New", "Q", "P", "Total"]) == [2, 1, 3]
  expect positions_after(["P", "Québec", "Canada"]) == [0, 1, 2]
  expect positions_after(["Q", "Total"]) == [none, 0, 1]
}

test "lines with the same name keep their own places" {
  expect positions(["P", "P", "Total"], ["P", "P", "Total"]) == [0, 1, 2]
}
