import ./audit { analyze }
import ./helpers { small_sheet }

fn adds_up(ledger: Ledger) -> Bool {
  ledger.sum == ledger.terms.sum(term => if term.is_added { term.amount } else { -term.amount })
}

test "each reason adds up to its bound, and is true of both completed tables" (seed: u32) {
  :audited(audit) = analyze(small_sheet(seed, false)) else panic("the table adds up")
  for place, bounds in audit.blanks {
    extremes = audit.extremes(place) else panic("it's a blank")
    for reason in reasons_for(extremes) {
      ledger = reason.ledger
      expect adds_up(ledger) and ledger.survivors.has(place)
      if reason.limit != :at_most { expect ledger.sum == bounds.low }
      if reason.limit != :at_least { expect bounds.high == ledger.sum }

      for filling in [copy extremes.lowest, copy extremes.highest] {
        others = ledger.survivors.filter(other => other != place).sum(other => filling.at(other))
        expect filling.at(place)
          == ledger.sum + if reason.limit == :at_least { others } else { -others }
      }
    }
  }
}

test "a contradiction adds up to less than nothing" (seed: u32) {
  sheet = small_sheet(seed, true)
  if analyze(sheet) is :stopped(contradiction) {
    ledger = ledger_of(sheet, contradiction.argument)
    expect adds_up(ledger) and ledger.sum < 0
  }
}
