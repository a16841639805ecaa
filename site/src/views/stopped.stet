// What's shown for a table whose totals can't be met. There are no bounds, only the reason.
import ../rules/audit { Contradiction }
import ../rules/ledger { Ledger, ledger_of }
import ../rules/phrases { kind_of_total, name_blanks }
import ../rules/sheet { Sheet }
import ./cross_table { CrossTable }
import ./subtotals_used { SubtotalsInTerm }
import ./worked_ledger { WorkedLedger }

pub view StoppedTable(contradiction: Contradiction) {
  live sheet = contradiction.sheet
  live sums = ledger_of(@sheet, contradiction.argument).sums()
  live first_total = @sums.first().map(sum => sum.total())

  <CrossTable
    id="published-table"
    sheet={@sheet}
    label="The table as published"
    target={@first_total}
  >
    view entry(place) {
      <span
        class="cell"
        class.marked={@sheet.is_on_any(place, @sums)}
        class.target={@first_total == place}
      >
        {@sheet.at(place)?.with_commas() else "x"}
      </span>
    }
  </CrossTable>
}

pub view Conflict(contradiction: Contradiction) {
  live sheet = contradiction.sheet
  live ledger = ledger_of(@sheet, contradiction.argument)

  <section class="conflict">
    <h2>"Where it goes wrong"</h2>
    if contradiction.needs_a_zero {
      <WorkedLedger sheet={@sheet} ledger={@ledger}/>
      <p>{shortfall(@sheet, @ledger)}</p>
    } else if lone_fault(@sheet, @ledger) is some(fault) {
      <p>{fault}</p>
      <SubtotalsInTerm sheet={@sheet} term={@ledger.terms[0]}/>
    } else {
      <WorkedLedger sheet={@sheet} ledger={@ledger}/>
      <p>{shared_fault(@sheet, @ledger)}</p>
    }
    <p class="muted">
      "Look for a mistyped number, a missing row or column, or a subtotal whose parts aren't marked. "
      "A table whose counts were rounded may not add up either."
    </p>
  </section>
}

// A sum that's wrong all by itself needs no ledger.
fn lone_fault(sheet: Sheet, ledger: Ledger) -> Text? {
  [term] = ledger.terms else return none
  total = try term.total
  parts = (total - term.amount).with_commas()
  "The published cells in {sheet.describe(term.sum)} add up to {parts}, but its {kind_of_total(sheet, term.sum)} is {total.with_commas()}."
}

fn shared_fault(sheet: Sheet, ledger: Ledger) -> Text {
  if ledger.survivors.is_empty() {
    "The same blanks are added and taken away, so nothing should be left."
  } else {
    "That's all there is for {name_blanks(sheet, ledger.survivors)}, but a count can't be negative."
  }
}

fn shortfall(sheet: Sheet, ledger: Ledger) -> Text {
  names = name_blanks(sheet, ledger.survivors)
  if ledger.survivors.size == 1 { return "That leaves nothing for {names}, but no blank is 0." }
  least = ledger.survivors.size.with_commas()
  "With no blank of 0, {names} come to at least {least}, so they can't add up to {ledger.remainder.with_commas()}."
}
