// An audit as a list, for the page and for the analyst's records.
import csv
import fields
import ./audit { Audit }
import ./sheet { Place }

pub data Finding {
  place: Place,
  row: Text,
  column: Text,
  smallest: Int,
  largest: Int?,
  status: Text,
}

pub Finding is fields.Fields

// Every blank, with the most tightly pinned first.
pub fn findings_of(audit: Audit) -> List<Finding> {
  var findings = audit.blanks.map((place, bounds) => Finding {
    place,
    row: audit.sheet.row_names[place.row],
    column: audit.sheet.column_names[place.column],
    smallest: bounds.low,
    largest: bounds.high,
    status: bounds.tightness().label,
  })

  findings.sort_by(
    finding => finding.largest.map(high => high - finding.smallest) else Int.max_value()
  )
  findings
}

pub fn report_csv(findings: [Finding]) -> Text {
  var writer = csv.Writer.for_people(',')
  writer.write_row(["Row", "Column", "Smallest", "Largest", "Status in this table alone"])
  for finding in findings {
    largest = finding.largest.map(high => "{high}") else "no limit"
    writer.write_row([finding.row, finding.column, "{finding.smallest}", largest, finding.status])
  }

  // Excel needs this mark to read accents.
  "\u{feff}{writer.take_text()}"
}
