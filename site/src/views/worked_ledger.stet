// A ledger's terms one under another, with what's left of them.
import ../rules/ledger { Ledger, Term }
import ../rules/phrases { kind_of_total, with_minus_sign }
import ../rules/sheet { Sheet }
import ./subtotals_used { SubtotalsInTerm }

pub view WorkedLedger(sheet: Sheet, ledger: Ledger) {
  <ul class="ledger">
    for at, term in ledger.terms key at {
      (title, detail) = explain(sheet, term)
      <li>
        <span class="sign">
          if term.is_added { "+" } else { "−" }
        </span>
        <div class="term">
          "{title} "<small>{detail}</small><SubtotalsInTerm sheet={sheet} term={term}/>
        </div>
        <b>{with_minus_sign(term.amount)}</b>
      </li>
    }
    <li class="sum">
      <span class="sign">"="</span>
      <span>"What's left"</span>
      <b>{with_minus_sign(ledger.remainder)}</b>
    </li>
  </ul>
}

fn explain(sheet: Sheet, term: Term) -> (Text, Text) {
  name = sheet.describe(term.sum)
  total = term.total
    else return (
      "The blank {kind_of_total(sheet, term.sum)} of {name}, less any other blanks in it",
      "its published cells",
    )
  ("Blanks in {name}", "{total.with_commas()} − {(total - term.amount).with_commas()} published")
}
