// An audit as a list, for the page and for the analyst's records.
import csv
import fields
import ./audit { Audit }
import ./sheet { Place }

pub data Finding {
  place: Place,
  row: Text,
  column: Text,
  smallest: Int,
  largest: Int?,
  status: Text,
}

pub Finding is fields.Fields

// The finding has its own blank's names, bounds and shade.
spec fn is_true_to(audit: Audit, finding: Finding) -> Bool {
  place = finding.place
  audit.sheet.has(place)
    and finding.row == audit.sheet.row_labels[place.row]
    and finding.column == audit.sheet.column_labels[place.column]
    and audit.blanks.get(place) is some(bounds)
    and finding.smallest == bounds.low
    and finding.largest == bounds.high
    and finding.status == bounds.tightness().label
}

spec fn is_no_wider(one: Finding, other: Finding) -> Bool {
  other_largest = other.largest else return true
  one.largest is some(largest) and largest - one.smallest <= other_largest - other.smallest
}

// Every blank, with the most tightly pinned first.
pub fn findings_of(audit: Audit) -> List<Finding> {
  claim every place: Place {
    result.count(finding => finding.place == place) == Int(audit.sheet.is_blank(place))
  }

  claim every finding in result { is_true_to(audit, finding) }
  claim every i in 1..result.size { is_no_wider(result[i - 1], result[i]) }

  var findings = audit.blanks.map((place, bounds) => Finding {
    place,
    row: audit.sheet.row_labels[place.row],
    column: audit.sheet.column_labels[place.column],
    smallest: bounds.low,
    largest: bounds.high,
    status: bounds.tightness().label,
  })

  findings.sort_by(
    finding => (finding.largest is none, (finding.largest else finding.smallest) - finding.smallest)
  )
  findings
}

// The cells of the download, below its headings.
fn report_rows(findings: [Finding]) -> List<List<Text>> {
  claim result.size == findings.size
  claim every at, finding in findings {
    result[at] is [row, column, smallest, largest, status]
      and row == finding.row
      and column == finding.column
      and status == finding.status
      and parsed_int(smallest) == finding.smallest
      and match finding.largest {
        some(high) => parsed_int(largest) == high
        none => largest == "no limit"
      }
  }

  findings.map(finding => {
    largest = finding.largest.map(high => "{high}") else "no limit"
    [finding.row, finding.column, "{finding.smallest}", largest, finding.status]
  })
}

pub fn report_csv(audit: Audit) -> Text {
  scope = if audit.sheet.rules_out_zero { "alone if no blank is 0" } else { "alone" }
  var writer = csv.Writer.for_people(',')
  writer.write_row(["Row", "Column", "Smallest", "Largest", "Status in this table {scope}"])
  for row in report_rows(findings_of(audit)) { writer.write_row(row) }

  // Excel needs this mark to read accents.
  "\u{feff}{writer.take_text()}"
}
