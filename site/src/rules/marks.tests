test "only the dots that a name begins with are counted, and taken off" {
  (dots, count) = each(("", 0), (".", 1), ("..", 2), (". .\u{a0}", 2), ("…", 3), ("….", 4))
  name = each("St. John's", "Québec…", "5.", "")
  expect dots_in("{dots}{name}") == count and without_dots("{dots}{name}") == name
}
