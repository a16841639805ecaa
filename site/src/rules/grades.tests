test "cover has no shade of its own, unless its bounds meet" {
  high: Int? = each(131, 132, 139, 500, none)
  expect Grade.of(Bounds { low: 130, high }, true) == :cover
  expect Grade.of(Bounds { low: 130, high: 130 }, true) == :exposed_cover
  expect Grade.of(Bounds { low: 130, high: 132 }, false) == :confidential(:tight)
}

test "each grade is read back from its label" {
  grade = each(all_grades)
  expect Grade.read("{grade}") == grade
}
