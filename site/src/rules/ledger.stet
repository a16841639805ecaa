// An argument set out as a sum that someone can check against the table by hand.
import ./argument { Argument, left_in }
import ./extremes { Extremes }
import ./sheet { Count, Line, Place, Sheet }
import ./shortening { shortened }

// If the line's total is published, `amount` is what its blanks add up to. Otherwise it's how much
// that blank total is more than the line's other blanks. It counts the `subtotals` that cross the
// line in place of their parts.
pub data Term { line: Line, is_added: Bool, total: Count?, amount: Int, subtotals: List<Size> }

// The terms come to `sum`, and `survivors` are the blanks that don't cancel out of them.
pub data Ledger { terms: List<Term>, sum: Int, survivors: List<Place> }

pub fn ledger_of(sheet: Sheet, found: Argument) -> Ledger {
  argument = shortened(sheet, found)

  // The sum has only the numbers that are in the table.
  published = sheet.ruling_out_zero(false)
  var terms = List<Term>()
  for line in sheet.lines() {
    if argument.sign(line) == 0 { continue }
    total = sheet.at(line.total())
    crossing = sheet.crossing(line.axis)
    flip = if total is none { -1 } else { 1 }
    terms.push(Term {
      line,
      is_added: argument.sign(line) == flip,
      total,
      amount: flip * left_in(published, line),
      subtotals: crossing.parts[line.whole].filter(part => crossing.is_subtotal(part)),
    })
  }

  terms.sort_by(term => not term.is_added)
  survivors = sheet.blanks().filter(place => argument.weight(sheet, place.row, place.column) != 0)
  Ledger { terms, sum: argument.remainder(published), survivors }
}

pub fn Ledger.lines(self) -> List<Line> { @terms.map(term => term.line) }

pub table Limit | words: Str {
  exactly       | "exactly"
  at_least      | "at least"
  at_most       | "at most"
}

// The other blanks in the sum hold at least `others_least`, which takes it to the `bound`.
pub data Reason { key limit: Limit, ledger: Ledger, others_least: Int, bound: Int }

fn reason_from(sheet: Sheet, limit: Limit, argument: Argument) -> Reason {
  ledger = ledger_of(sheet, argument)
  others_least = (ledger.survivors.size - 1) * sheet.least_blank()
  bound = if limit == :at_least { ledger.sum + others_least } else { ledger.sum - others_least }
  Reason { limit, ledger, others_least, bound }
}

// The sums behind a blank's bounds. The floor that every blank has needs none, and nor does the
// lack of a ceiling.
pub fn reasons_for(extremes: Extremes) -> List<Reason> {
  var reasons = List<Reason>()
  if extremes.floor is some(floor) {
    reasons.push(reason_from(extremes.sheet, :at_least, floor.negated()))
  }

  if extremes.ceiling is some(ceiling) {
    reasons.push(reason_from(extremes.sheet, :at_most, ceiling))
  }

  // A sum that leaves only this blank settles both bounds at once.
  settling = reasons.first_where(reason => reason.ledger.survivors.size == 1) else return reasons
  [Reason { ..settling, limit: :exactly }]
}
