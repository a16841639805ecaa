// Decides by their names which row, or which column, holds the totals.
part of reading

fn totals_among(names: [Text], axis: Axis) -> Size fails Unreadable {
  claim if succeeds { result < names.size and names_the_whole(names[result]) }

  // The harm would be to count a subtotal among the cells, because its parts weren't marked.
  claim if succeeds {
    every at, name in names {
      if at != result and (looks_like_total(name) or says_subtotal(name)) { has_parts(names, at) }
    }
  }

  find_totals(but_for_subtotals(names, axis), axis)
}

fn find_totals(names: [Text], axis: Axis) -> Size fails Unreadable {
  claim succeeds
    == (names.any(name => names_the_whole(name))
      and names.count(name => looks_like_total(name)) == 1
      and not names.any(name => says_subtotal(name)))
  claim if succeeds { result < names.size and names_the_whole(names[result]) }

  // The harm would be to count a total among the cells, or to take a subtotal for the whole.
  claim if succeeds {
    every at, name in names {
      not says_subtotal(name) and (at == result or not looks_like_total(name))
    }
  }

  if names.first_where(name => says_subtotal(name)) is some(name) {
    fail Unreadable.subtotal(axis, name)
  }

  total = names.find_where(name => looks_like_total(name)) else fail Unreadable.no_totals(axis)
  if names[total + 1..].first_where(name => looks_like_total(name)) is some(second) {
    fail Unreadable.two_totals(axis, names[total], second)
  }

  if not names_the_whole(names[total]) { fail Unreadable.unclear_total(axis, names[total]) }
  total
}

// The analyst needn't be told about a "Total" that comes first or last.
fn note_on_totals(names: [Text], total: Size, axis: Axis) -> Text? {
  require total < names.size
  claim (result is none) == (says_total(names[total]) and (total == 0 or total == names.size - 1))

  name = names[total]
  is_at_edge = total == 0 or total == names.size - 1
  if says_total(name) and is_at_edge { return none }
  "“{name}” is taken as the {axis.name} of totals."
}
