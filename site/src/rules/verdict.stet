// The answer to the page's question, for one table.
import ./audit {
  Audit, is_exposed_just_when_given_away, is_given_away, is_nearly_given_away,
  is_tight_just_when_nearly_given_away,
}
import ./sheet { Place }

pub type Standing = failed | doubtful | held | no_blanks

// These go by the tables that a reader could complete, and not by the bounds or their shades. The
// keys of `audit.blanks` are the sheet's blanks, once each.
spec fn given_away(audit: Audit) -> Int {
  audit.blanks.keys().count(place => is_given_away(audit.sheet, place))
}

spec fn nearly_given_away(audit: Audit) -> Int {
  audit.blanks.keys().count(place => is_nearly_given_away(audit.sheet, place))
}

pub proof fn counts_are_right(audit: Audit) {
  claim audit.count(:exposed) == given_away(audit)
  claim audit.count(:exposed) + audit.count(:tight) == nearly_given_away(audit)

  prove every place, bounds in audit.blanks {
    (bounds.tightness() == :exposed) == is_given_away(audit.sheet, place)
      and (bounds.tightness() is :exposed | :tight) == is_nearly_given_away(audit.sheet, place)
  } by {
    is_exposed_just_when_given_away(audit, place)
    is_tight_just_when_nearly_given_away(audit, place)
  }
}

pub fn standing_of(audit: Audit) -> Standing {
  spec sheet = audit.sheet
  claim (result == :failed)
    == any place: Place { sheet.is_blank(place) and is_given_away(sheet, place) }
  claim (result is :failed | :doubtful)
    == any place: Place { sheet.is_blank(place) and is_nearly_given_away(sheet, place) }
  claim (result == :no_blanks) == every place: Place { not sheet.is_blank(place) }

  proof counts_are_right(audit)
  if audit.count(:exposed) > 0 { return :failed }
  if audit.count(:tight) > 0 { return :doubtful }
  if audit.blanks.size > 0 { :held } else { :no_blanks }
}

pub fn headline(audit: Audit) -> Text {
  spec all = audit.blanks.size.with_noun("blank", "blanks")
  spec exposed_count = decimal_with_commas(given_away(audit))
  spec tight_count = decimal_with_commas(nearly_given_away(audit))
  claim result.starts_with("No. The totals give away " + exposed_count + " of " + all)
    == (standing_of(audit) == :failed)
  claim result.starts_with(
    "Only just. None is exposed, but the totals narrow " + tight_count + " of " + all
  ) == (standing_of(audit) == :doubtful)
  claim result.starts_with("Yes. The totals give away none of the " + all)
    == (standing_of(audit) == :held)

  // The harm would be a "Yes" for a table that gives a blank away.
  claim if result.starts_with("Yes") {
    every place, _ in audit.blanks { not is_given_away(audit.sheet, place) }
  }

  proof counts_are_right(audit)
  blanks = audit.blanks.size.with_noun("blank", "blanks")
  (exposed, tight) = (audit.count(:exposed).with_commas(), audit.count(:tight).with_commas())
  match standing_of(audit) {
    :failed => "No. The totals give away {exposed} of {blanks}."
    :doubtful =>
      "Only just. None is exposed, but the totals narrow {tight} of {blanks} to 2 or 3 values."
    :held => "Yes. The totals give away none of the {blanks}."
    :no_blanks => "The table adds up, and has no blanks to check."
  }
}
