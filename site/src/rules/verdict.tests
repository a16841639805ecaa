import ./helpers { at, audit_of, sheet_of, x }

fn headline_for(rows: List<List<Int>>) -> Text {
  headline(GradedAudit(audit_of(sheet_of(rows)), Set()))
}

test "three values get only just, and four get a yes" {
  expect headline_for([[x, x, 2], [x, x, 9], [5, 6, 11]])
    == "Only just. None is exposed, but the totals narrow 4 of 4 blanks to 2 or 3 values."
  expect headline_for([[x, x, 3], [x, x, 9], [6, 6, 12]])
    == "Yes. The totals give away none of the 4 blanks."
}

test "the tightest blank decides, and only those like it are counted" {
  expect headline_for([[x, x, 1], [x, x, 20], [x, x, 20], [20, 21, 41]])
    == "Only just. None is exposed, but the totals narrow 2 of 6 blanks to 2 or 3 values."
  expect headline_for([[x, x, 1], [x, x, 20], [x, 7, 20], [23, 18, 41]])
    == "No. The totals give away 1 of 5 blanks."
}

test "a blank that can only be 0 is given away, and one with no upper limit isn't" {
  expect headline_for([[x, 0], [0, 0]]) == "No. The totals give away 1 of 1 blank."
  expect headline_for([[x, x], [x, x]]) == "Yes. The totals give away none of the 4 blanks."
}

test "cover counts neither for nor against a table, however tight it is" {
  audit = audit_of(sheet_of([[x, x, 1], [x, x, 20], [x, x, 20], [x, 21, 41]]))
  expect headline(GradedAudit(audit, Set())) == "No. The totals give away 1 of 7 blanks."
  expect headline(GradedAudit(audit, Set.of([at(0, 0)])))
    == "No. The totals give away 1 of 6 confidential blanks."
  expect headline(GradedAudit(audit, Set.of([at(3, 0), at(0, 0)])))
    == "Only just. No confidential blank is exposed, but the totals narrow 1 of 5 confidential blanks to 2 or 3 values."
  expect headline(GradedAudit(audit, Set.of([at(3, 0), at(0, 0), at(0, 1)])))
    == "Yes. The totals give away none of the 4 confidential blanks."
}
