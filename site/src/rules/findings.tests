import ./helpers { audit_of, small_sheet, with_no_blank_zero }
import ./sheet { Sheet }

// The download's rows as a spreadsheet would read them, without the headings.
fn downloaded(audit: Audit) -> List<List<Text>> { csv.rows(report_csv(audit), ',')[1..] }

test "the download reads back as every blank once, with its own bounds" (seed: u32) {
  audit = audit_of(each(small_sheet(seed, false), with_no_blank_zero(seed)))
  expected = audit.blanks.map((place, bounds) => [
    "R{place.row}",
    "C{place.column}",
    "{bounds.low}",
    bounds.high.map(high => "{high}") else "no limit",
    bounds.tightness().label,
  ])
  expect downloaded(audit).map(row => row.join("|")).sorted()
    == expected.map(row => row.join("|")).sorted()
}

test "no name moves a bound to another column, or runs as a formula" {
  sheet = Sheet.from(
    ["=1+1", "Total"],
    ["Oil, \"gas\"\nand coal", "Total"],
    [[none, 1200], [1200, 1200]],
  ) else panic("that's a table")
  expect downloaded(audit_of(sheet))
    == [["'=1+1", "Oil, \"gas\"\nand coal", "1200", "1200", "Exposed"]]
}
