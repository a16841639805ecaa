// Decides by their names which row, or which column, holds the totals.
part of reading

fn find_totals(names: [Text]) -> Size fails Unreadable {
  require names.size > 0
  claim fails
    == (names.any(name => says_subtotal(name)) or names.count(name => says_total(name)) > 1)
  claim if succeeds { result < names.size }

  // A name that says "Total" wins, then the last one such as "Canada", and then the last of all.
  claim if succeeds {
    if names.any(name => says_total(name)) {
      says_total(names[result])
    } else if names.any(name => suggests_total(name)) {
      suggests_total(names[result])
        and every at in result + 1..names.size { not suggests_total(names[at]) }
    } else {
      result == names.size - 1
    }
  }

  // The harm would be to count a total among the cells, or to take a subtotal for the whole.
  claim if succeeds {
    every at, name in names {
      not says_subtotal(name) and (at == result or not looks_like_total(name))
    }
  }

  // A subtotal has lines on both sides of it: its own parts, and the rest of the table.
  claim if succeeds and may_be_subtotal(names[result]) { result == 0 or result == names.size - 1 }

  if names.first_where(name => says_subtotal(name)) is some(name) { fail Unreadable.subtotal(name) }
  first = names.find_where(name => says_total(name))
    else return names.find_last_where(name => suggests_total(name)) else names.size - 1
  if names[first + 1..].first_where(name => says_total(name)) is some(second) {
    fail Unreadable.two_totals(names[first], second)
  }

  first
}

// A name such as "Atlantic total" may be a subtotal's, if it's among the other lines or one of them
// is called "Canada". So it's only with neither of those that the analyst needn't be told.
fn note_on_totals(names: [Text], total: Size, axis: Axis) -> Text? {
  require total < names.size
  claim (result is none)
    == (says_total(names[total])
      and (total == 0 or total == names.size - 1)
      and every at, name in names { at == total or not suggests_total(name) })

  // The harm would be to take a subtotal for the whole without a word.
  claim if may_be_subtotal(names[total]) { result is not none }

  has_rival = names[..total].any(name => suggests_total(name))
    or names[total + 1..].any(name => suggests_total(name))
  is_at_edge = total == 0 or total == names.size - 1
  if says_total(names[total]) and is_at_edge and not has_rival { return none }
  "“{names[total]}” is taken as the {axis.name} of totals."
}
