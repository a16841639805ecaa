// Tells the confidential blanks from those that only cover them, and says what each is called.
import ./audit { Audit }
import ./bounds { Bounds, Tightness }
import ./sheet { Place, Sheet }

// The `added` blanks cover the table's own. If it has none, they're the confidential ones.
pub fn cover_among(original: Sheet, added: [Place]) -> Set<Place> {
  spec has_its_own = any place: Place { original.is_blank(place) }
  claim every place: Place {
    result.has(place) == (has_its_own and added.has(place) and not original.is_blank(place))
  }

  if not original.has_blanks() { return Set() }
  Set.of(added.filter(place => not original.is_blank(place)))
}

pub spec fn is_confidential(sheet: Sheet, cover: Set<Place>, place: Place) -> Bool {
  sheet.is_blank(place) and not cover.has(place)
}

// The harm would be to pass off a table's own x as cover, or to leave no blank to be judged.
pub proof fn cover_hides_no_secret(original: Sheet, added: [Place]) {
  claim if original.with_blanks(added) returns sheet {
    cover = cover_among(original, added)
    (every place: Place {
      if original.is_blank(place) { is_confidential(sheet, cover, place) }
    })
      and if added.any(place => original.has(place)) {
        any place: Place { is_confidential(sheet, cover, place) }
      }
  }
}

pub type Grade = confidential(Tightness) | cover | exposed_cover

pub fn Grade.of(bounds: Bounds, is_cover: Bool) -> Grade {
  claim if not is_cover { result == :confidential(bounds.tightness()) }
  claim (result == :cover) == (is_cover and bounds.high != bounds.low)
  claim (result == :exposed_cover) == (is_cover and bounds.high == bounds.low)

  // The harm would be to leave a blank unmarked that a reader can work out, whatever it's for.
  claim (result.shade() == "exposed") == (bounds.high == bounds.low)
  claim result.label().starts_with("Exposed") == (bounds.high == bounds.low)

  tightness = bounds.tightness()
  if not is_cover { return :confidential(tightness) }
  if tightness == :exposed { :exposed_cover } else { :cover }
}

pub fn Grade.label(self) -> Str {
  match self {
    :confidential(tightness) => tightness.label
    :cover => "Cover"
    :exposed_cover => "Exposed cover"
  }
}

pub fn Grade.meaning(self) -> Str {
  match self {
    :confidential(tightness) => tightness.meaning
    :cover => "added here"
    :exposed_cover => Tightness.exposed.meaning
  }
}

// The style sheet has a color for each of these.
pub fn Grade.shade(self) -> Str {
  match self {
    :confidential(tightness) => tightness.name
    :cover => "cover"
    :exposed_cover => Tightness.exposed.name
  }
}

pub fn count_graded(audit: Audit, cover: Set<Place>, grade: Grade) -> Int {
  audit.blanks.count((place, bounds) => Grade.of(bounds, cover.has(place)) == grade)
}
