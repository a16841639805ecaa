test "a part's label has its subtotal's name just if its own is repeated" {
  names: List<Text> = [
    "West", ".Urban", "..Small", "..Large", "East", ".Urban", "..Small", ".", "Small", "Total",
  ]
  expect labels_for(names, Outline.of([9, 0, 1, 1, 9, 4, 5, 4, 9]), :row) == [
    "West", "Urban (West)", "Small (Urban, West)", "Large", "East", "Urban (East)",
    "Small (Urban, East)", "Row 8", "Small", "Total",
  ]
}

expect labels_for(["P", "P", "Total"], Outline.flat(3), :row) == ["P", "P", "Total"]
