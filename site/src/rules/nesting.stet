// Decides by their names which rows, or which columns, are the parts of which.
part of reading

// The names make the line `at` a part of `whole`, or of no subtotal if that's none.
spec fn is_marked(names: [Text], at: Int, whole: Int?) -> Bool {
  if not (0 <= at < names.size) { return false }
  if names.any(name => dots_in(name) > 0) {
    is_marked_by_dots(names, at, whole)
  } else {
    is_marked_by_code(names, at, whole)
  }
}

// It's the nearest line before this one with fewer dots, and has just one fewer.
spec fn is_marked_by_dots(names: [Text], at: Int, whole: Int?) -> Bool {
  require 0 <= at < names.size

  dots = dots_in(names[at])
  found = whole else return dots == 0
  0 <= found < at
    and dots_in(names[found]) == dots - 1
    and every between in found + 1..at { dots_in(names[between]) >= dots }
}

// It's the only line with the longest shorter code that begins this one's.
spec fn is_marked_by_code(names: [Text], at: Int, whole: Int?) -> Bool {
  require 0 <= at < names.size

  longest = codes_above(names[at]).first_where(code => is_in_use(names, code))
  code = longest else return whole is none
  whole is some(found)
    and 0 <= found < names.size
    and every other, name in names { codes_in(name).has(code) == (other == found) }
}

spec fn is_in_use(names: [Text], code: Text) -> Bool {
  any name in names { codes_in(name).has(code) }
}

spec fn has_parts(names: [Text], whole: Int) -> Bool {
  any at in 0..names.size { is_marked(names, at, whole) }
}

spec fn is_outlined_by(outline: Outline, names: [Text]) -> Bool {
  outline.size() == names.size and every at, whole in outline.wholes {
    if whole == outline.totals() {
      is_marked(names, at, none)
    } else {
      is_marked(names, at, Int(whole)) and not names_the_whole(names[whole])
    }
  }
}

// So a table whose names read back the same has the same subtotals and parts.
pub proof fn names_settle_the_parts(one: Reading, other: Reading) {
  claim if one.sheet.row_names == other.sheet.row_names {
    one.sheet.row_outline.wholes == other.sheet.row_outline.wholes
  }

  claim if one.sheet.column_names == other.sheet.column_names {
    one.sheet.column_outline.wholes == other.sheet.column_outline.wholes
  }

  if one.sheet.row_names == other.sheet.row_names {
    outlines_agree(one.sheet.row_names, one.sheet.row_outline, other.sheet.row_outline)
  }

  if one.sheet.column_names == other.sheet.column_names {
    outlines_agree(one.sheet.column_names, one.sheet.column_outline, other.sheet.column_outline)
  }
}

proof fn outlines_agree(names: [Text], one: Outline, other: Outline) {
  require is_outlined_by(one, names) and is_outlined_by(other, names)
  claim one.wholes == other.wholes
}

// For each line, the subtotal that it's a part of, if any.
fn wholes_from(names: [Text], axis: Axis) -> List<Size?> fails Unreadable {
  claim if succeeds {
    result.size == names.size and every at, whole in result {
      is_marked(names, at, whole) and if whole is some(found) { not names_the_whole(names[found]) }
    }
  }

  wholes = if has_dots(names) { wholes_by_dots(names, axis) } else { wholes_by_codes(names, axis) }
  for at, marked in wholes {
    whole = marked else continue
    if names_the_whole(names[whole]) {
      fail Unreadable.part_of_totals(axis, names[at], names[whole])
    }

    if names_the_whole(names[at]) { fail Unreadable.totals_as_part(axis, names[at]) }
  }

  wholes
}

fn wholes_by_dots(names: [Text], axis: Axis) -> List<Size?> fails Unreadable {
  claim if succeeds {
    result.size == names.size and every at, whole in result { is_marked_by_dots(names, at, whole) }
  }

  dots = names.map(name => dots_in(name))
  var wholes = List<Size?>()
  for at, own in dots {
    whole = if own == 0 { none } else { dots[..at].find_last_where(other => other < own) }
    if own > 0 and whole.map(found => dots[found]) != own - 1 {
      fail Unreadable.stray_part(axis, names[at])
    }

    wholes.push(whole)
  }

  wholes
}

fn wholes_by_codes(names: [Text], axis: Axis) -> List<Size?> fails Unreadable {
  claim if succeeds {
    result.size == names.size and every at, whole in result { is_marked_by_code(names, at, whole) }
  }

  owners = owners_of_codes(names, axis)
  names.map(name => owners.get(try codes_above(name).first_where(code => owners.has(code))))
}

fn owners_of_codes(names: [Text], axis: Axis) -> Map<Text, Size> fails Unreadable {
  claim if succeeds {
    every at, name in names {
      every code in codes_in(name) { result.get(code) == at }
    }
  }

  claim if succeeds {
    every code, at in result { at < names.size and codes_in(names[at]).has(code) }
  }

  var owners = Map<Text, Size>()
  for at, name in names {
    for code in codes_in(name) {
      if owners.get(code) is some(first) {
        fail Unreadable.same_code(axis, names[first], name, code)
      }

      owners[code] = at
    }
  }

  owners
}

// A line that has parts is a subtotal, however much its name may look like the totals'.
fn but_for_subtotals(names: [Text], axis: Axis) -> List<Text> fails Unreadable {
  claim if succeeds {
    result.size == names.size and every at, name in names {
      result[at] == name or (result[at].is_empty() and has_parts(names, at))
    }
  }

  wholes = wholes_from(names, axis)
  var others = List.filled_by(names.size, at => names[at])
  for marked in wholes {
    if marked is some(whole) { others[whole] = "" }
  }

  others
}

// These are a sheet's own names, with the totals last, just as Edit and Copy will write them.
fn outline_from(names: [Text], axis: Axis) -> Outline fails Unreadable {
  proved require names.size >= 1 and names_the_whole(names[names.size - 1])
  claim if succeeds { is_outlined_by(result, names) }

  totals = Size(names.size - 1)
  Outline.of(wholes_from(names, axis)[..totals].map(whole => whole else totals))
}

fn with_subtotals(plain: Sheet) -> Sheet fails Unreadable {
  proved require names_the_whole(plain.row_names[plain.height() - 1])
  proved require names_the_whole(plain.column_names[plain.width() - 1])
  claim if succeeds {
    is_outlined_by(result.row_outline, plain.row_names)
      and is_outlined_by(result.column_outline, plain.column_names)
  }

  claim if succeeds {
    result.row_names == plain.row_names
      and result.column_names == plain.column_names
      and result.cells == plain.cells
  }

  (rows, columns) = (outline_from(plain.row_names, :row), outline_from(plain.column_names, :column))
  plain.outlined(rows, columns) else fail Unreadable.subtotals_both_ways
}
