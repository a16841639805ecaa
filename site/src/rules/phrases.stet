// Pieces of the page's sentences that several of its parts use.
import ./sheet { Place, Sheet, Sum }

pub const most_blanks_named = 3

pub fn name_each(sheet: Sheet, places: [Place]) -> Text {
  places.map(place => "“{sheet.name_of(place)}”").join(" and ")
}

// A few blanks are named, and more are only counted.
pub fn name_blanks(sheet: Sheet, places: [Place]) -> Text {
  if places.size > most_blanks_named { return "{places.size.with_commas()} of the blanks" }
  name_each(sheet, places)
}

// What a sentence about all of a sheet's sums calls them.
pub fn kinds_of_total(sheet: Sheet) -> Str {
  if sheet.subtotal_count() > 0 { "subtotal and total" } else { "total" }
}

pub fn kind_of_total(sheet: Sheet, sum: Sum) -> Str {
  if sheet.is_within_subtotal(sum) { "subtotal" } else { "total" }
}

pub fn with_minus_sign(number: Int) -> Text { number.with_commas().replace("-", "−") }
