// A table that was brought to the page, and what has been done to it here.
import ./sheet { Place, Sheet }
import ./zeros { Zeros }

pub data Draft {
  title: Text,
  // The guesses that were made in reading the table.
  notes: List<Text>,
  original: Sheet,
  // Whether even `original` differs from the analyst's own copy.
  is_edited: Bool = false,
  zeros: Zeros,
  // The cells that have been blanked since `original` was read.
  added: List<Place> = [],
}
