// The warning of codes that were passed over, each of which may have marked a subtotal.
import ./marks { dots_in, has_dots, has_unread_code }
import ./sheet { Axis, Sheet }

fn unread_among(names: [Text]) -> List<Size> {
  side_has_dots = has_dots(names)
  List.filled_by(names.size, at => Size(at)).filter(at => has_unread_code(names[at], side_has_dots))
}

spec fn are_all_read(names: [Text]) -> Bool {
  side_has_dots = any name in names { dots_in(name) > 0 }
  every name in names { not has_unread_code(name, side_has_dots) }
}

pub fn code_warning(sheet: Sheet) -> Text? {
  claim (result is none) == (are_all_read(sheet.row_names) and are_all_read(sheet.column_names))

  (rows, columns) = (unread_among(sheet.row_names), unread_among(sheet.column_names))
  (axis, first) = if rows.first() is some(row) {
    (Axis.row, row)
  } else {
    (Axis.column, try columns.first())
  }

  var text = "A subtotal may have been missed. The {axis.name} “{sheet.label(axis, first)}” has digits in square brackets that weren't read as its code."
  others = rows.size + columns.size - 1
  if others > 0 {
    text += " The same goes for {others.with_noun("other line", "other lines")}."
  }

  if not rows.is_empty() { text += advice(sheet.row_names, :row) }
  if not columns.is_empty() { text += advice(sheet.column_names, :column) }
  text
}

fn advice(names: [Text], axis: Axis) -> Text {
  if has_dots(names) {
    " In the {axis.name}s, only the dots were followed."
  } else {
    " A code has to end its {axis.name}'s name, as in “Food [311]” or “Manufacturing [31-33]”."
  }
}
