import ./audit { analyze }
import ./helpers { audit_of, small_nested_sheet, small_sheet, sound_sheets }

fn adds_up(ledger: Ledger) -> Bool {
  ledger.remainder
    == ledger.terms.sum(term => if term.is_added { term.amount } else { -term.amount })
}

test "each reason adds up to its bound, and is true of both completed tables" (seed: u32) {
  audit = audit_of(each(sound_sheets(seed)))
  for place, bounds in audit.blanks {
    extremes = audit.extremes(place) else panic("it's a blank")
    for reason in reasons_for(extremes) {
      ledger = reason.ledger
      expect adds_up(ledger) and ledger.survivors.has(place)
      if reason.relation != :at_most { expect reason.bound == bounds.low }
      if reason.relation != :at_least { expect bounds.high == reason.bound }
      expect reason.others_least == (reason.bound - ledger.remainder).abs()
      expect audit.sheet.rules_out_zero or reason.bound == ledger.remainder

      for filling in [copy extremes.lowest, copy extremes.highest] {
        others = ledger.survivors.filter(other => other != place).sum(other => filling.at(other))
        expect filling.at(place)
          == ledger.remainder + if reason.relation == :at_least { others } else { -others }
      }
    }
  }
}

test "a contradiction adds up to less than nothing, or else to less than 1 for each blank" (
  seed: u32,
) {
  sheet =
    each(small_sheet(seed, true), small_nested_sheet(seed, true)).ruling_out_zero(each(false, true))
  if analyze(sheet) is :stopped(contradiction) {
    ledger = ledger_of(sheet, contradiction.argument)
    expect adds_up(ledger)
    expect if contradiction.needs_a_zero {
      0 <= ledger.remainder < ledger.survivors.size
    } else {
      ledger.remainder < 0
    }
  }
}
