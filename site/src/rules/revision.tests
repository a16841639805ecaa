import ./helpers { at }
import ./reading { read_table }

fn positions_after(names: List<Text>) -> List<Size?> { positions(["P", "Q", "Total"], names) }

test "a line is followed when it's moved or renamed, and dropped when it's removed" {
  expect positions_after(["P", "Q", "Total"]) == [0, 1, 2]
  expect positions_after(["New", "Q", "P", "Total"]) == [2, 1, 3]
  expect positions_after(["P", "Québec", "Canada"]) == [0, 1, 2]
  expect positions_after(["Q", "Total"]) == [none, 0, 1]
}

test "lines with the same name keep their own places" {
  expect positions(["P", "P", "Total"], ["P", "P", "Total"]) == [0, 1, 2]
}

fn with_rows(names: List<Text>) -> Sheet {
  read_table("Geo,A,Total\n" + names.map(name => "{name},x,x\n").join("") + "Total,x,x").sheet
}

test "a line is followed when it's given dots" {
  expect follow([at(0, 0)], with_rows(["NS", "NB"]), with_rows(["East", ".NS", ".NB"]))
    == [at(1, 0)]
}

test "parts with the same name are followed by their subtotals" {
  before = with_rows(["West", ".Small", "East", ".Small"])
  after = with_rows(["North", "West", ".Small", "East", ".Small"])
  expect follow([at(1, 0), at(3, 0)], before, after) == [at(2, 0), at(4, 0)]
}
