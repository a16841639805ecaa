// An argument set out as a sum that someone can check against the table by hand.
import ./argument { Argument, left_in }
import ./extremes { Extremes }
import ./sheet { Count, Place, Sheet, Sum }
import ./shortening { shortened }

// If the sum's total is published, `amount` is what its blanks add up to. Otherwise it's how much
// that blank total is more than the sum's other blanks. It counts the `subtotals` that cross its
// line in place of their parts.
pub data Term { sum: Sum, is_added: Bool, total: Count?, amount: Int, subtotals: List<Size> }

// The terms come to `remainder`, and `survivors` are the blanks that don't cancel out of them.
pub data Ledger { terms: List<Term>, remainder: Int, survivors: List<Place> }

pub fn ledger_of(sheet: Sheet, found: Argument) -> Ledger {
  argument = shortened(sheet, found)

  // The sum has only the numbers that are in the table.
  published = sheet.ruling_out_zero(false)
  var terms = List<Term>()
  for sum in sheet.sums() {
    if argument.sign(sum) == 0 { continue }
    total = sheet.at(sum.total())
    crossing = sheet.crossing(sum.axis)
    flip = if total is none { -1 } else { 1 }
    terms.push(Term {
      sum,
      is_added: argument.sign(sum) == flip,
      total,
      amount: flip * left_in(published, sum),
      subtotals: crossing.parts[sum.whole].filter(part => crossing.is_subtotal(part)),
    })
  }

  terms.sort_by(term => not term.is_added)
  survivors = sheet.blanks().filter(place => argument.weight(sheet, place.row, place.column) != 0)
  Ledger { terms, remainder: argument.remainder(published), survivors }
}

pub fn Ledger.sums(self) -> List<Sum> { @terms.map(term => term.sum) }

// How a blank stands to one of its bounds.
pub table Relation | words: Str {
  exactly          | "exactly"
  at_least         | "at least"
  at_most          | "at most"
}

// The other blanks in the sum hold at least `others_least`, which takes it to the `bound`.
pub data Reason { key relation: Relation, ledger: Ledger, others_least: Int, bound: Int }

fn reason_from(sheet: Sheet, relation: Relation, argument: Argument) -> Reason {
  ledger = ledger_of(sheet, argument)
  others_least = (ledger.survivors.size - 1) * sheet.least_blank()
  bound = if relation == :at_least {
    ledger.remainder + others_least
  } else {
    ledger.remainder - others_least
  }

  Reason { relation, ledger, others_least, bound }
}

// The sums behind a blank's bounds. The floor that every blank has needs none, and nor does the
// lack of a ceiling.
pub fn reasons_for(extremes: Extremes) -> List<Reason> {
  var reasons = List<Reason>()
  if extremes.floor is some(floor) {
    reasons.push(reason_from(extremes.sheet, :at_least, floor.negated()))
  }

  if extremes.ceiling is some(ceiling) {
    reasons.push(reason_from(extremes.sheet, :at_most, ceiling))
  }

  // A sum that leaves only this blank settles both bounds at once.
  settling = reasons.first_where(reason => reason.ledger.survivors.size == 1) else return reasons
  [Reason { ..settling, relation: :exactly }]
}
