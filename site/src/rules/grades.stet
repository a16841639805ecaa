// What the page calls each blank, going by its bounds and by whether it's cover.
import ./audit { Audit }
import ./bounds { Bounds, Tightness }
import ./sheet { Place, Sheet }

pub type Grade = confidential(Tightness) | cover | exposed_cover

// The legend has them in this order.
pub const all_grades: List<Grade> =
  Tightness.all.map(tightness => Grade.confidential(tightness)) + [:exposed_cover, :cover]

pub fn Grade.of(bounds: Bounds, is_cover: Bool) -> Grade {
  claim if not is_cover { result == :confidential(bounds.tightness()) }
  claim (result == :cover) == (is_cover and bounds.high != bounds.low)
  claim (result == :exposed_cover) == (is_cover and bounds.high == bounds.low)

  // The harm would be to leave a blank unmarked that a reader can work out, whatever it's for.
  claim result.is_exposed() == (bounds.high == bounds.low)
  claim (result.shade() == "exposed") == (bounds.high == bounds.low)
  claim result.label().starts_with("Exposed") == (bounds.high == bounds.low)

  tightness = bounds.tightness()
  if not is_cover { return :confidential(tightness) }
  if tightness == :exposed { :exposed_cover } else { :cover }
}

pub fn Grade.is_cover(self) -> Bool { self is :cover | :exposed_cover }

pub fn Grade.is_exposed(self) -> Bool { self is :confidential(:exposed) | :exposed_cover }

pub fn Grade.label(self) -> Str {
  match self {
    :confidential(tightness) => tightness.label
    :cover => "Cover"
    :exposed_cover => "Exposed cover"
  }
}

pub fn Grade.meaning(self) -> Str {
  match self {
    :confidential(tightness) => tightness.meaning
    :cover => "added here"
    :exposed_cover => Tightness.exposed.meaning
  }
}

// The style sheet has a color for each of these.
pub fn Grade.shade(self) -> Str {
  match self {
    :confidential(tightness) => tightness.name
    :cover => "cover"
    :exposed_cover => Tightness.exposed.name
  }
}

// The list of blanks searches and filters a grade as its label.
pub Grade is Shown {
  fn text(self) -> Text { @label() }
}

pub Grade is FromText {
  fn read(text: Str) -> Grade? { all_grades.first_where(grade => grade.label() == text) }
}

// Cover isn't a part of the audit itself, since it changes no bounds. So a large table needn't be
// checked again when only its cover changes.
pub type GradedAudit {
  pub readonly audit: Audit,
  pub readonly cover: Set<Place>,
  pub readonly grades: Map<Place, Grade>,
}
  claim @grades.keys() == @audit.blanks.keys()
  claim every place, bounds in @audit.blanks {
    @grades.get(place) == Grade.of(bounds, @cover.has(place))
  }

pub fn GradedAudit.new(take audit: Audit, take cover: Set<Place>) -> GradedAudit {
  claim identical(result.audit, old audit) and identical(result.cover, old cover)

  var grades = Map<Place, Grade>()
  for place, bounds in audit.blanks { grades[place] = Grade.of(bounds, cover.has(place)) }
  GradedAudit { audit, cover, grades }
}

pub fn GradedAudit.sheet(self) -> read Sheet { @audit.sheet }

pub fn GradedAudit.count(self, grade: Grade) -> Int { @grades.count((_, own) => own == grade) }
