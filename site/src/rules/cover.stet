// Tells the confidential blanks from those that only cover them.
import ./sheet { Place, Sheet }

// The `added` blanks cover the table's own. If it has none, they're the confidential ones.
pub fn cover_among(original: Sheet, added: [Place]) -> Set<Place> {
  spec has_its_own = any place: Place { original.is_blank(place) }
  claim every place: Place {
    result.has(place) == (has_its_own and added.has(place) and not original.is_blank(place))
  }

  if not original.has_blanks() { return Set() }
  Set.of(added.filter(place => not original.is_blank(place)))
}

pub spec fn is_confidential(sheet: Sheet, cover: Set<Place>, place: Place) -> Bool {
  sheet.is_blank(place) and not cover.has(place)
}

// The harm would be to pass off a table's own x as cover, or to leave no blank to be judged.
pub proof fn cover_hides_no_secret(original: Sheet, added: [Place]) {
  claim if original.with_blanks(added) returns sheet {
    cover = cover_among(original, added)
    (every place: Place {
      if original.is_blank(place) { is_confidential(sheet, cover, place) }
    })
      and if added.any(place => original.has(place)) {
        any place: Place { is_confidential(sheet, cover, place) }
      }
  }
}
