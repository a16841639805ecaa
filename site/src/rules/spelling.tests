test "counts are read in English and French groupings" {
  expect read_count(each("1234567", "1,234,567", "1 234 567", "1\u{a0}234\u{202f}567")) == 1_234_567
  expect read_count("0") == 0
  expect read_count("999,999,999,999") == 999_999_999_999
}

test "every count reads back, plain or grouped" (count: Count) {
  grouped = count.with_commas()
  expect read_count(each("{count}", grouped, grouped.replace(",", " "))) == count
}

test "anything that isn't plainly a whole number is refused" {
  expect read_count(
    each("", "-3", "+3", "1.5", "1,5", "0,500", "12 34", ",123", "..", "12E", "1000000000000")
  ) is none
}

test "totals are known by their names" {
  expect says_total(each("Total", "GRAND TOTAL", "Total, all industries", "Total2", "Sous-total"))
  expect not says_total(each("Totalisator operators", "Canada"))
  expect suggests_total(each("Canada", "Canada 1", "All industries", "Ensemble des industries"))
  expect not suggests_total(each("All other industries", "Atlantic Canada", "Alloys", ""))
}

test "so are subtotals, however they're spelled" {
  expect says_subtotal(
    each(
      "Subtotal",
      "SUBTOTALS",
      "Sub-total",
      "Sub total 2",
      "Atlantic (subtotal)",
      "Sous-total",
      "Sous‑totaux",
      "Total partiel",
    )
  )
  expect not says_subtotal(each("Total", "Sub shops", "Clubs, total", "Sous-traitance", ""))
}

test "every name that README.md gives for the whole is taken for it" {
  whole = each(
    "Canada",
    "Sum",
    "All",
    "All industries",
    "All sectors",
    "All businesses",
    "All sizes",
    "All regions",
    "All provinces and territories",
    "Ensemble",
    "Ensemble du Canada",
    "Ensemble des industries",
    "Toutes industries",
    "Toutes les industries",
  )
  expect names_the_whole(each(whole, "Total, {whole}", "{whole} (total)", "{whole} 4"))
}

test "so is a total that names no part" {
  expect names_the_whole(
    each(
      "Total",
      "TOTALS",
      "Totaux",
      "Total 1",
      "Total2",
      "Grand total",
      "Overall total",
      "Total général",
    )
  )
}

test "a name that may stand for just a part isn't taken for the whole" {
  part = each(
    "Atlantic",
    "Manufacturing",
    "All other regions",
    "All territories",
    "All provinces",
    "All Atlantic provinces",
    "All manufacturing industries",
    "All industries except mining",
    "All-terrain vehicles",
    "Ensemble des territoires",
    "Canada excluding Quebec",
    "21",
    "31-33",
    "1 to 4",
    "5+",
    "<5",
  )
  expect not names_the_whole(each(part, "Total, {part}", "{part} total"))
}

expect not names_the_whole(each("", "National", "Grand", "Général", "Subtotal", "Total partiel"))
