// The answer to the page's question, for the confidential blanks of one table.
import ./audit {
  Audit, is_exposed_just_when_given_away, is_given_away, is_nearly_given_away,
  is_tight_just_when_nearly_given_away,
}
import ./bounds { Tightness }
import ./cover { is_confidential }
import ./sheet { Place }

pub type Standing = failed | doubtful | held | no_blanks

// These go by the tables that a reader could complete, and not by the bounds or their shades. The
// keys of `audit.blanks` are the sheet's blanks, once each.
spec fn given_away(audit: Audit, cover: Set<Place>) -> Int {
  audit.blanks.keys().count(place => not cover.has(place) and is_given_away(audit.sheet, place))
}

spec fn nearly_given_away(audit: Audit, cover: Set<Place>) -> Int {
  audit.blanks.keys()
    .count(place => not cover.has(place) and is_nearly_given_away(audit.sheet, place))
}

pub proof fn counts_are_right(audit: Audit, cover: Set<Place>) {
  claim count_shaded(audit, cover, :exposed) == given_away(audit, cover)
  claim count_shaded(audit, cover, :exposed) + count_shaded(audit, cover, :tight)
    == nearly_given_away(audit, cover)

  prove every place, bounds in audit.blanks {
    (bounds.tightness() == :exposed) == is_given_away(audit.sheet, place)
      and (bounds.tightness() is :exposed | :tight) == is_nearly_given_away(audit.sheet, place)
  } by {
    is_exposed_just_when_given_away(audit, place)
    is_tight_just_when_nearly_given_away(audit, place)
  }
}

fn confidential_count(audit: Audit, cover: Set<Place>) -> Int {
  audit.blanks.count((place, _) => not cover.has(place))
}

fn count_shaded(audit: Audit, cover: Set<Place>, tightness: Tightness) -> Int {
  audit.blanks.count((place, bounds) => not cover.has(place) and bounds.tightness() == tightness)
}

pub fn standing_of(audit: Audit, cover: Set<Place>) -> Standing {
  spec sheet = audit.sheet
  claim (result == :failed) == any place: Place {
    is_confidential(sheet, cover, place) and is_given_away(sheet, place)
  }

  claim (result is :failed | :doubtful) == any place: Place {
    is_confidential(sheet, cover, place) and is_nearly_given_away(sheet, place)
  }

  claim (result == :no_blanks) == every place: Place { not is_confidential(sheet, cover, place) }

  proof counts_are_right(audit, cover)
  if count_shaded(audit, cover, :exposed) > 0 { return :failed }
  if count_shaded(audit, cover, :tight) > 0 { return :doubtful }
  if confidential_count(audit, cover) > 0 { :held } else { :no_blanks }
}

pub fn headline(audit: Audit, cover: Set<Place>) -> Text {
  spec all = audit.blanks.keys().count(place => not cover.has(place)).with_noun("blank", "blanks")
  spec exposed_count = decimal_with_commas(given_away(audit, cover))
  spec tight_count = decimal_with_commas(nearly_given_away(audit, cover))
  claim result.starts_with("No. The totals give away " + exposed_count + " of " + all)
    == (standing_of(audit, cover) == :failed)
  claim result.starts_with(
    "Only just. None is exposed, but the totals narrow " + tight_count + " of " + all
  ) == (standing_of(audit, cover) == :doubtful)
  claim result.starts_with("Yes. The totals give away none of the " + all)
    == (standing_of(audit, cover) == :held)

  // The harm would be a "Yes" for a table that gives a confidential blank away.
  claim if result.starts_with("Yes") {
    every place, _ in audit.blanks { cover.has(place) or not is_given_away(audit.sheet, place) }
  }

  // Or words that seem to clear every blank, while any of them is given away.
  claim if any place, _ in audit.blanks { is_given_away(audit.sheet, place) } {
    result.starts_with("No.") or result.contains("confidential")
  }

  proof counts_are_right(audit, cover)
  blanks = confidential_count(audit, cover).with_noun("blank", "blanks")
  exposed = count_shaded(audit, cover, :exposed).with_commas()
  tight = count_shaded(audit, cover, :tight).with_commas()
  match standing_of(audit, cover) {
    :failed => "No. The totals give away {exposed} of {blanks}."
    :doubtful =>
      "Only just. None is exposed, but the totals narrow {tight} of {blanks} to 2 or 3 values."
    :held => "Yes. The totals give away none of the {blanks}."
    :no_blanks => "The table adds up, and has no blanks to check."
  }
}
