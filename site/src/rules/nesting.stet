// Decides by their names which rows, or which columns, are the parts of which.
part of reading

// For each line, the subtotal that it's a part of, if any.
fn wholes_from(names: [Text], axis: Axis) -> List<Size?> fails Unreadable {
  has_dots = names.any(name => dots_in(name) > 0)
  wholes = if has_dots { wholes_by_dots(names, axis) } else { wholes_by_codes(names, axis) }
  for at, marked in wholes {
    whole = marked else continue
    if names_the_whole(names[whole]) {
      fail Unreadable.part_of_totals(axis, names[at], names[whole])
    }

    if names_the_whole(names[at]) { fail Unreadable.totals_as_part(axis, names[at]) }
  }

  wholes
}

fn wholes_by_dots(names: [Text], axis: Axis) -> List<Size?> fails Unreadable {
  dots = names.map(name => dots_in(name))
  var wholes = List<Size?>()
  for at, own in dots {
    whole = if own == 0 { none } else { dots[..at].find_last_where(other => other < own) }
    if own > 0 and whole.map(found => dots[found]) != own - 1 {
      fail Unreadable.stray_part(axis, names[at])
    }

    wholes.push(whole)
  }

  wholes
}

fn wholes_by_codes(names: [Text], axis: Axis) -> List<Size?> fails Unreadable {
  owners = owners_of_codes(names, axis)
  names.map(name => owners.get(try codes_above(name).first_where(code => owners.has(code))))
}

fn owners_of_codes(names: [Text], axis: Axis) -> Map<Text, Size> fails Unreadable {
  var owners = Map<Text, Size>()
  for at, name in names {
    for code in codes_in(name) {
      if owners.get(code) is some(first) {
        fail Unreadable.same_code(axis, names[first], name, code)
      }

      owners[code] = at
    }
  }

  owners
}

// A line that has parts is a subtotal, however much its name may look like the totals'.
fn but_for_subtotals(names: [Text], axis: Axis) -> List<Text> fails Unreadable {
  var others = List.filled_by(names.size, at => names[at])
  for marked in wholes_from(names, axis) {
    if marked is some(whole) { others[whole] = "" }
  }

  others
}

// These are a sheet's own names, with the totals last, just as Edit and Copy will write them.
fn outline_from(names: [Text], axis: Axis) -> Outline fails Unreadable {
  require names.size >= 1

  totals = Size(names.size - 1)
  Outline.of(wholes_from(names, axis)[..totals].map(whole => whole else totals))
}

fn with_subtotals(plain: Sheet) -> Sheet fails Unreadable {
  (rows, columns) = (outline_from(plain.row_names, :row), outline_from(plain.column_names, :column))
  plain.outlined(rows, columns) else fail Unreadable.subtotals_both_ways
}
