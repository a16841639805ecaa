import ./helpers { at, audit_of, sheet_of, small_sheet, x }
import ./sheet { Sheet }

// The download's rows as a spreadsheet would read them, without the headings.
fn downloaded(audit: Audit, cover: [Place] = []) -> List<List<Text>> {
  csv.rows(report_csv(GradedAudit(audit, Set.of(cover))), ',')[1..]
}

test "the download reads back as every blank once, with its own bounds" (seed: u32) {
  audit = audit_of(small_sheet(seed, false, rules_out_zero: each(false, true)))
  expected = audit.blanks.map((place, bounds) => [
    "R{place.row}",
    "C{place.column}",
    "{bounds.low}",
    bounds.high.map(high => "{high}") else "no limit",
    bounds.tightness().label,
  ])
  expect downloaded(audit).map(row => row.join("|")).sorted()
    == expected.map(row => row.join("|")).sorted()
}

test "cover comes last and tightest first, and says so if it's exposed" {
  audit = audit_of(sheet_of([[x, x, 20], [x, x, 1], [x, 11, 21]]))
  expect downloaded(audit, cover: [at(0, 0), at(1, 0), at(2, 0)]).map(row => row.join(" ")) == [
    "R0 C1 10 11 Tight",
    "R1 C1 0 1 Tight",
    "R2 C0 10 10 Exposed cover",
    "R0 C0 9 10 Cover",
    "R1 C0 0 1 Cover",
  ]
}

test "no name moves a bound to another column, or runs as a formula" {
  sheet = Sheet.from(
    ["=1+1", "Total"],
    ["Oil, \"gas\"\nand coal", "Total"],
    [[none, 1200], [1200, 1200]],
  ) else panic("that's a table")
  expect downloaded(audit_of(sheet))
    == [["'=1+1", "Oil, \"gas\"\nand coal", "1200", "1200", "Exposed"]]
}
