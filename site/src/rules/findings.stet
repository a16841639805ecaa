// An audit as a list, for the page and for the analyst's records.
import csv
import fields
import ./audit { Audit }
import ./bounds { Bounds }
import ./grades { Grade, GradedAudit }
import ./labels { is_plainly_named, own_name }
import ./sheet { Place, Sheet }

pub data Finding {
  place: Place,
  row: Text,
  column: Text,
  smallest: Int,
  largest: Int?,
  grade: Grade,
}

pub Finding is fields.Fields

// The finding has its own blank's names, bounds and grade.
spec fn is_true_to(audit: Audit, cover: Set<Place>, finding: Finding) -> Bool {
  place = finding.place
  audit.sheet.has(place)
    and finding.row == audit.sheet.row_labels[place.row]
    and finding.column == audit.sheet.column_labels[place.column]
    and audit.blanks.get(place) is some(bounds)
    and finding.smallest == bounds.low
    and finding.largest == bounds.high
    and finding.grade == Grade.of(bounds, cover.has(place))
    and finding.grade.is_cover() == cover.has(place)
    and finding.grade.label() == status_for(bounds, cover.has(place))
}

// This goes back to the names that were pasted, and not just to the labels that were made of them.
spec fn has_its_own_names(sheet: Sheet, finding: Finding) -> Bool {
  (row, column) = (finding.place.row, finding.place.column)
  (if is_plainly_named(sheet.row_names, :row, row) {
    finding.row == own_name(sheet.row_names, :row, row)
  })
    and (if is_plainly_named(sheet.column_names, :column, column) {
      finding.column == own_name(sheet.column_names, :column, column)
    })
}

spec fn status_for(bounds: Bounds, is_cover: Bool) -> Str {
  if not is_cover { return bounds.tightness().label }
  if bounds.high == bounds.low { "Exposed cover" } else { "Cover" }
}

spec fn is_no_wider(one: Finding, other: Finding) -> Bool {
  other_largest = other.largest else return true
  one.largest is some(largest) and largest - one.smallest <= other_largest - other.smallest
}

spec fn are_in_order(one: Finding, next: Finding) -> Bool {
  if one.grade.is_cover() == next.grade.is_cover() {
    is_no_wider(one, next)
  } else {
    next.grade.is_cover()
  }
}

// The confidential blanks and then the cover, each with the most tightly pinned first.
pub fn findings_of(graded: GradedAudit) -> List<Finding> {
  spec audit = graded.audit
  claim every place: Place {
    result.count(finding => finding.place == place) == Int(audit.sheet.is_blank(place))
  }

  claim every finding in result { is_true_to(audit, graded.cover, finding) }
  claim every finding in result { has_its_own_names(audit.sheet, finding) }
  claim every i in 1..result.size { are_in_order(result[i - 1], result[i]) }

  var findings = graded.audit.blanks.map((place, bounds) => Finding {
    place,
    row: graded.sheet().row_labels[place.row],
    column: graded.sheet().column_labels[place.column],
    smallest: bounds.low,
    largest: bounds.high,
    grade: graded.grades[place],
  })

  findings.sort_by(finding => {
    room = (finding.largest else finding.smallest) - finding.smallest
    (finding.grade.is_cover(), finding.largest is none, room)
  })

  findings
}

// The cells of the download, below its headings.
fn report_rows(findings: [Finding]) -> List<List<Text>> {
  claim result.size == findings.size
  claim every at, finding in findings {
    result[at] is [row, column, smallest, largest, status]
      and row == finding.row
      and column == finding.column
      and status == finding.grade.label()
      and parsed_int(smallest) == finding.smallest
      and match finding.largest {
        some(high) => parsed_int(largest) == high
        none => largest == "no limit"
      }
  }

  findings.map(finding => {
    largest = finding.largest.map(high => "{high}") else "no limit"
    [finding.row, finding.column, "{finding.smallest}", largest, finding.grade.label()]
  })
}

pub fn report_csv(graded: GradedAudit) -> Text {
  scope = if graded.sheet().rules_out_zero { "alone if no blank is 0" } else { "alone" }
  var writer = csv.Writer.for_people(',')
  writer.write_row(["Row", "Column", "Smallest", "Largest", "Status in this table {scope}"])
  for row in report_rows(findings_of(graded)) { writer.write_row(row) }

  // Excel needs this mark to read accents.
  "\u{feff}{writer.take_text()}"
}
