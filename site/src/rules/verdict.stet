// The answer to the page's question, for the confidential blanks of one table.
import ./audit {
  Audit, is_exposed_just_when_given_away, is_given_away, is_nearly_given_away,
  is_tight_just_when_nearly_given_away,
}
import ./cover { is_confidential }
import ./grades { GradedAudit }
import ./sheet { Place }

pub type Standing = failed | doubtful | held | no_blanks

// These go by the tables that a reader could complete, and not by the bounds or their shades. The
// keys of `audit.blanks` are the sheet's blanks, once each.
spec fn given_away(audit: Audit, cover: Set<Place>) -> Int {
  audit.blanks.keys().count(place => not cover.has(place) and is_given_away(audit.sheet, place))
}

spec fn nearly_given_away(audit: Audit, cover: Set<Place>) -> Int {
  audit.blanks.keys()
    .count(place => not cover.has(place) and is_nearly_given_away(audit.sheet, place))
}

pub proof fn counts_are_right(graded: GradedAudit) {
  spec audit = graded.audit
  spec cover = graded.cover
  claim graded.count(:confidential(:exposed)) == given_away(audit, cover)
  claim graded.count(:confidential(:exposed)) + graded.count(:confidential(:tight))
    == nearly_given_away(audit, cover)

  prove every place, bounds in audit.blanks {
    (bounds.tightness() == :exposed) == is_given_away(audit.sheet, place)
      and (bounds.tightness() is :exposed | :tight) == is_nearly_given_away(audit.sheet, place)
  } by {
    is_exposed_just_when_given_away(audit, place)
    is_tight_just_when_nearly_given_away(audit, place)
  }
}

fn confidential_count(graded: GradedAudit) -> Int {
  claim result == graded.audit.blanks.keys().count(place => not graded.cover.has(place))

  graded.grades.count((_, grade) => not grade.is_cover())
}

pub fn standing_of(graded: GradedAudit) -> Standing {
  spec sheet = graded.audit.sheet
  spec cover = graded.cover
  claim (result == :failed) == any place: Place {
    is_confidential(sheet, cover, place) and is_given_away(sheet, place)
  }

  claim (result is :failed | :doubtful) == any place: Place {
    is_confidential(sheet, cover, place) and is_nearly_given_away(sheet, place)
  }

  claim (result == :no_blanks) == every place: Place { not is_confidential(sheet, cover, place) }

  proof counts_are_right(graded)
  if graded.count(:confidential(:exposed)) > 0 { return :failed }
  if graded.count(:confidential(:tight)) > 0 { return :doubtful }
  if confidential_count(graded) > 0 { :held } else { :no_blanks }
}

pub fn headline(graded: GradedAudit) -> Text {
  spec audit = graded.audit
  spec cover = graded.cover
  spec total = audit.blanks.keys().count(place => not cover.has(place))
  spec noun = if cover.is_empty() { "blank" } else { "confidential blank" }
  spec all = decimal_with_commas(total) + " " + noun + if total == 1 { "" } else { "s" }
  spec none_of_them = if cover.is_empty() { "None" } else { "No confidential blank" }
  spec exposed_count = decimal_with_commas(given_away(audit, cover))
  spec tight_count = decimal_with_commas(nearly_given_away(audit, cover))
  claim result.starts_with("No.") == (standing_of(graded) == :failed)
  claim result.starts_with("Only just.") == (standing_of(graded) == :doubtful)
  claim result.starts_with("Yes.") == (standing_of(graded) == :held)
  claim match standing_of(graded) {
    :failed => result.starts_with("No. The totals give away " + exposed_count + " of " + all)
    :doubtful => result.starts_with(
      "Only just. "
        + none_of_them
        + " is exposed, but the totals narrow "
        + tight_count
        + " of "
        + all
    )
    :held if total == 1 => result.starts_with("Yes. The totals don't give away the one " + noun)
    :held => result.starts_with("Yes. The totals give away none of the " + all)
    :no_blanks => true
  }

  // The harm would be a "Yes" for a table that gives a confidential blank away.
  claim if result.starts_with("Yes") {
    every place, _ in audit.blanks { cover.has(place) or not is_given_away(audit.sheet, place) }
  }

  // Or words that seem to clear every blank, while any of them is given away.
  claim if any place, _ in audit.blanks { is_given_away(audit.sheet, place) } {
    result.starts_with("No.")
      or result.starts_with("Only just. No confidential blank")
      or result.ends_with("confidential blank.")
      or result.ends_with("confidential blanks.")
      or result.ends_with("confidential blanks to check.")
  }

  proof counts_are_right(graded)
  count = confidential_count(graded)
  blank = if graded.cover.is_empty() { "blank" } else { "confidential blank" }
  blanks = "{count.with_commas()} {blank}{if count == 1 { "" } else { "s" }}"
  not_one = if graded.cover.is_empty() { "None" } else { "No confidential blank" }
  exposed = graded.count(:confidential(:exposed)).with_commas()
  tight = graded.count(:confidential(:tight)).with_commas()
  match standing_of(graded) {
    :failed => "No. The totals give away {exposed} of {blanks}."
    :doubtful =>
      "Only just. {not_one} is exposed, but the totals narrow {tight} of {blanks} to 2 or 3 values."
    :held if count == 1 => "Yes. The totals don't give away the one {blank}."
    :held => "Yes. The totals give away none of the {blanks}."
    :no_blanks => "The table adds up, and has no {blank}s to check."
  }
}

// The cover that a reader can work out, in reading order.
fn exposed_cover(graded: GradedAudit) -> List<Place> {
  spec audit = graded.audit
  spec cover = graded.cover
  claim result
    == audit.blanks.keys().filter(place => cover.has(place) and is_given_away(audit.sheet, place))

  prove every place in graded.grades.keys() {
    (graded.grades[place] == :exposed_cover)
      == (cover.has(place) and is_given_away(audit.sheet, place))
  } by {
    is_exposed_just_when_given_away(audit, place)
  }

  graded.grades.keys().filter(place => graded.grades[place] == :exposed_cover)
}

pub fn cover_warning(graded: GradedAudit) -> Text? {
  spec audit = graded.audit
  spec cover = graded.cover
  spec count =
    audit.blanks.keys().count(place => cover.has(place) and is_given_away(audit.sheet, place))
  claim if result is some(text) {
    text.starts_with(decimal_with_commas(count) + " cover blank")
  }

  // The harm would be to say nothing of cover that's given away, or to raise a false alarm.
  claim (result is none) == every place, _ in audit.blanks {
    not (cover.has(place) and is_given_away(audit.sheet, place))
  }

  exposed = exposed_cover(graded)
  first = graded.sheet().name_of(try exposed.first())
  which = if exposed.size == 1 { " is exposed:" } else { "s are exposed, and the first is" }
  "{exposed.size.with_commas()} cover blank{which} “{first}”. A cell that must stay secret needs its own x in the table that you paste."
}
