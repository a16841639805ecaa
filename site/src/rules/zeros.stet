// Keeps track of the 0s in the analyst's own copy of a table, to warn of any that's blanked here.
// While no blank is 0, such a blank is counted as at least 1, which makes the bounds wrong.
import ./phrases { most_blanks_named, name_blanks }
import ./revision { Revision }
import ./sheet { Place, Sheet }

// `places` are known to be 0s, whether or not they're blank now. `lost` has the old names of those
// that couldn't be followed through an edit, and may be among its blanks.
pub data Zeros { places: List<Place> = [], lost: List<Text> = [] }

pub fn Zeros.published_in(sheet: Sheet) -> Zeros {
  Zeros { places: sheet.places().filter(place => sheet.at(place) == 0) }
}

// The 0s that the edited sheet publishes, and those of the old one that its blanks hide, or may.
pub fn Zeros.after_edit(self, before: Sheet, after: Sheet) -> Zeros {
  revision = Revision(before, after)
  changed_only_names = before.cells == after.cells
  var zeros = Zeros { ..Zeros.published_in(after), lost: @lost }
  for zero in @places {
    if not revision.could_be_blank(zero) { continue }
    if revision.place_of(zero) is some(place) {
      zeros.places.push(place)
    } else if before.is_blank(zero) or not changed_only_names {
      zeros.lost.push(before.name_of(zero))
    }
  }

  zeros
}

pub fn Zeros.blanked_warning(self, sheet: Sheet) -> Text? {
  if not sheet.rules_out_zero { return none }
  blanked = @places.filter(place => sheet.is_blank(place))
  if blanked.is_empty() { return none }

  "A published 0 was blanked here, in {name_blanks(sheet, blanked)}. "
    + "It's counted as at least 1, so don't rely on this verdict. "
    + "Publish it again, or turn off “No blank is 0”."
}

// If there are too many old names for the `text`, they're listed apart, in `all_names`.
pub data LostWarning { text: Text, all_names: Text? }

pub fn Zeros.lost_warning(self, sheet: Sheet) -> LostWarning? {
  if not sheet.rules_out_zero or @lost.is_empty() { return none }

  names = @lost.map(name => "“{name}”")
  is_many = names.size > most_blanks_named
  cells = if is_many {
    "{names[0]} or {(names.size - 1).with_commas()} other cells"
  } else {
    names.join(" or ")
  }

  text = "A published 0 may have been blanked here, in what was {cells}. "
    + "The page can't tell which line became which in an edit. "
    + "A blanked 0 is counted as at least 1, so don't rely on this verdict. "
    + "To clear this warning, undo that edit, or use “Paste a table” for a copy that has every 0 published."
  LostWarning { text, all_names: if is_many { names.join(", ") } else { none } }
}
