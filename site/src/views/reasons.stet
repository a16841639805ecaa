// The arithmetic by which a reader of the table would reach a blank's bounds.
import ../rules/extremes { Extremes }
import ../rules/ledger { Ledger, Limit, Term, reasons_for }
import ../rules/sheet { Place, Sheet }

const most_blanks_named = 3

pub view Reasons(extremes: Extremes) {
  live reasons = reasons_for(extremes)

  <div class="reasons">
    if @reasons.all(reason => reason.limit == :at_most) {
      <article><h3>"Why it's at least 0"</h3><p>"A count can't be negative."</p></article>
    }
    for reason in @reasons {
      others = reason.ledger.survivors.filter(place => place != extremes.place)
      <article>
        <h3>"Why it's {reason.limit.words} {reason.ledger.sum.with_commas()}"</h3>
        <LedgerSum sheet={extremes.sheet} ledger={reason.ledger}/>
        <p>{conclusion(reason.limit, name_blanks(extremes.sheet, others))}</p>
      </article>
    }
    if extremes.bounds.high is none {
      <article>
        <h3>"Why it has no upper limit"</h3>
        <p>
          "It can grow along with other blanks, and every total that would show that is blank too."
        </p>
      </article>
    }
  </div>
}

fn conclusion(limit: Limit, others: Str) -> Text {
  match limit {
    :exactly => "This is the only blank that's left in that sum."
    :at_least => "That's this blank minus {others}, which can't be negative."
    :at_most => "That's this blank plus {others}, which can't be negative."
  }
}

pub fn name_blanks(sheet: Sheet, places: [Place]) -> Text {
  if places.size > most_blanks_named { return "{places.size.with_commas()} of the blanks" }
  places.map(place => "“{sheet.name_of(place)}”").join(" and ")
}

pub view LedgerSum(sheet: Sheet, ledger: Ledger) {
  <ul class="ledger">
    for at, term in ledger.terms key at {
      (title, detail) = explain(sheet, term)
      <li>
        <span class="sign">
          if term.is_added { "+" } else { "−" }
        </span>
        <span class="term">"{title} "<small>{detail}</small></span>
        <b>{with_minus_sign(term.amount)}</b>
      </li>
    }
    <li class="sum">
      <span class="sign">"="</span>
      <span>"What's left"</span>
      <b>{with_minus_sign(ledger.sum)}</b>
    </li>
  </ul>
}

fn explain(sheet: Sheet, term: Term) -> (Text, Text) {
  line = sheet.describe(term.line)
  total = term.total
    else return ("The blank total of {line}, less any other blanks in it", "its published cells")
  ("Blanks in {line}", "{total.with_commas()} − {(total - term.amount).with_commas()} published")
}

fn with_minus_sign(number: Int) -> Text { number.with_commas().replace("-", "−") }
