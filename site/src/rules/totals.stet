// Decides by their names which row, or which column, holds the totals.
part of reading

fn find_totals(names: [Text]) -> Size fails Unreadable {
  require names.size > 0
  claim fails
    == (names.any(name => says_subtotal(name))
      or names.count(name => looks_like_total(name)) > 1
      or any at in 1..names.size - 1 { may_be_subtotal(names[at]) })
  claim if succeeds { result < names.size }
  claim if succeeds { looks_like_total(names[result]) or result == names.size - 1 }

  // The harm would be to count a total among the cells, or to take a subtotal for the whole.
  claim if succeeds {
    every at, name in names {
      not says_subtotal(name) and (at == result or not looks_like_total(name))
    }
  }

  // A line with others on both sides of it is likely to be the total of just some of them.
  claim if succeeds and may_be_subtotal(names[result]) { result == 0 or result == names.size - 1 }

  if names.first_where(name => says_subtotal(name)) is some(name) { fail Unreadable.subtotal(name) }
  total = names.find_where(name => looks_like_total(name)) else return names.size - 1
  if names[total + 1..].first_where(name => looks_like_total(name)) is some(second) {
    fail Unreadable.two_totals(names[total], second)
  }

  if 0 < total < names.size - 1 and may_be_subtotal(names[total]) {
    fail Unreadable.subtotal(names[total])
  }

  total
}

// The analyst needn't be told about a plain "Total" that comes first or last.
fn note_on_totals(names: [Text], total: Size, axis: Axis) -> Text? {
  require total < names.size
  claim (result is none)
    == (says_total(names[total])
      and not may_be_subtotal(names[total])
      and (total == 0 or total == names.size - 1))

  name = names[total]
  is_at_edge = total == 0 or total == names.size - 1
  if says_total(name) and not may_be_subtotal(name) and is_at_edge { return none }
  "“{name}” is taken as the {axis.name} of totals."
}
