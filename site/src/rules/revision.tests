fn positions_after(names: List<Text>) -> List<Size?> { match_names(["P", "Q", "Total"], names) }

test "a name is followed when it's moved or given a code, but not when it's replaced or removed" {
  expect positions_after(["P", "Q", "Total"]) == [0, 1, 2]
  expect positions_after(["New", "Q", "P", "Total"]) == [2, 1, 3]
  expect positions_after(["P", "Québec", "Canada"]) == [0, none, 2]
  expect positions_after(["New [31]", "P [311]", "Q [312]*", "Total"]) == [1, 2, 3]
  expect positions_after(["P [311]", "P [312]", "Q", "Total"]) == [none, 2, 3]
  expect positions_after(["Q", "Total"]) == [none, 0, 1]
}

test "lines with the same name keep their own places" {
  expect match_names(["P", "P", "Total"], ["P", "P", "Total"]) == [0, 1, 2]
}
