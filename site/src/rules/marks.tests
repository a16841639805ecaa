test "only the dots that a name begins with are counted, and taken off" {
  (dots, count) = each(("", 0), (".", 1), ("..", 2), (". .\u{a0}", 2), ("…", 3), ("….", 4))
  name = each("St. John's", "Québec…", "5.", "")
  expect dots_in("{dots}{name}") == count and without_dots("{dots}{name}") == name
}

test "a code is looked for in the last brackets, but an edit may change them all" {
  expect split_at_code("Food [2] [311] 4") == ("Food [2] ", "[311] 4")
  expect split_at_code("Food") == ("Food", "")
  expect without_brackets(each("Food", "Food [2]", "Food [2] [311] 4", "Food [31")) == "Food"
}

test "a code has two or more digits, and ends the name in square brackets" {
  expect codes_in(each("Food [311]", "[311]", "Food [2] [311]")) == ["311"]
  expect codes_in(each("Goods [31-33]", "Goods [31–33]")) == ["31", "32", "33"]
  expect codes_in("Farms [08-10]") == ["08", "09", "10"]
  expect codes_in(
    each(
      "Food",
      "Food [3]",
      "Food (311)",
      "[311] Food",
      "311]",
      "[31A]",
      "[]",
      "[311-312]",
      "[33-31]",
      "[31-]",
    )
  ).is_empty()
}

test "footnote numbers may follow a code" {
  notes = each(" 2", "2", " 3 4", " 12", " 3,4", " 3, 4", "\u{a0}2", "²", " ¹⁰,⁴")
  expect codes_in("Food [311]{notes}") == ["311"]
  expect codes_in("Goods [31-33]{notes}") == ["31", "32", "33"]
  expect codes_above("Bread [3118]{notes}") == ["311", "31"]
}

test "nothing else may follow a code" {
  rest = each(" a", " 2a", " 2 firms", " firms 2", " 1-4", " 2.5", " 50+", " (2)", " [2]", " ½")
  expect codes_in("Food [311]{rest}").is_empty()
}

expect codes_above("Bakeries [31181]") == ["3118", "311", "31"]
expect codes_above(each("Mining [21]", "Goods [31-33]", "Goods")).is_empty()

test "brackets with two digits together are unread, unless they're the name's code" {
  name = each("[311] Food", "Food [31A]", "Food [33-31]", "Food [12] [311]", "Food [[2] 31]")
  expect has_unread_code(name, each(true, false))
}

test "a code is unread just on a side with dots" {
  side_has_dots = each(true, false)
  name = each("Food [311]", "Food [311] 12", "Food [2] 12 [311]", "Goods [31–33]²")
  expect has_unread_code(name, side_has_dots) == side_has_dots
}

test "other digits aren't taken for a code" {
  name = each("Food 311", "Food (311)", "Food [3]", "Food [3-4]", "[a] 12 [b]", "311]", "[311", "")
  expect not has_unread_code(name, each(true, false))
}
