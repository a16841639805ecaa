import ./reading { read_table }

fn warning_for(rows: List<Text>, columns: List<Text>) -> Text {
  blanks = ",x".repeat(columns.size + 1)
  lines = (rows + ["Total"]).map(name => "{name}{blanks}\n").join("")
  code_warning(read_table("Geo,{columns.join(",")},Total\n{lines}").sheet) else ""
}

test "a row is named before a column, and the lines on both sides are counted" {
  warning = warning_for(["P", "Q [2019]r"], ["A [11]*", "B [21]"])
  expect warning.contains("The row “Q [2019]r” has") and warning.contains("for 1 other line.")
}

test "dots are blamed only for the codes on their own side" {
  expect warning_for(["West", ".MB"], ["A [11]", "B [21]"]) == ""
  expect not warning_for(["West", ".MB"], ["A [11]*"]).contains("dots")
  expect warning_for(["P [11]*"], ["Goods", ".Food [311]"])
    .ends_with("In the columns, only the dots were followed.")
}

test "a part is named without its dots" {
  expect warning_for(["Goods", ".Food [311]"], ["A"]).contains("The row “Food [311]” has")
}
