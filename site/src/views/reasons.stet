// The arithmetic by which a reader of the table would reach a blank's bounds.
import ../rules/extremes { Extremes }
import ../rules/ledger { Ledger, Reason, Term, reasons_for }
import ../rules/sheet { Place, Sheet }

pub const most_blanks_named = 3
pub const most_subtotals_unfolded = 4

pub view Reasons(extremes: Extremes) {
  live reasons = reasons_for(extremes)

  <div class="reasons">
    if @reasons.all(reason => reason.relation == :at_most) {
      <article>
        <h3>"Why it's at least {extremes.sheet.least_blank()}"</h3>
        <p>
          if extremes.sheet.rules_out_zero {
            "No blank is 0."
          } else {
            "A count can't be negative."
          }
        </p>
      </article>
    }
    for reason in @reasons {
      others = reason.ledger.survivors.filter(place => place != extremes.place)
      <article>
        <h3>"Why it's {reason.relation.words} {reason.bound.with_commas()}"</h3>
        <LedgerSum sheet={extremes.sheet} ledger={reason.ledger}/>
        <p>{conclusion(reason, name_blanks(extremes.sheet, others))}</p>
      </article>
    }
    if extremes.bounds.high is none {
      <article>
        <h3>"Why it has no upper limit"</h3>
        <p>
          "It can grow along with other blanks, and every {kinds_of_total(extremes.sheet)} that would show that is blank too."
        </p>
      </article>
    }
  </div>
}

fn conclusion(reason: Reason, others: Str) -> Text {
  (word, sign) = match reason.relation {
    :exactly => return "This is the only blank that's left in that sum."
    :at_least => ("minus", "+")
    :at_most => ("plus", "−")
  }

  lead = "That's this blank {word} {others}"
  if reason.others_least == 0 { return "{lead}, which can't be negative." }
  least = reason.others_least.with_commas()
  worked =
    "{with_minus_sign(reason.ledger.remainder)} {sign} {least} = {reason.bound.with_commas()}"
  "{lead}, which must come to at least {least}, since no blank is 0. So it's {reason.relation.words} {worked}."
}

pub fn name_blanks(sheet: Sheet, places: [Place]) -> Text {
  if places.size > most_blanks_named { return "{places.size.with_commas()} of the blanks" }
  places.map(place => "“{sheet.name_of(place)}”").join(" and ")
}

pub view LedgerSum(sheet: Sheet, ledger: Ledger) {
  <ul class="ledger">
    for at, term in ledger.terms key at {
      (title, detail) = explain(sheet, term)
      <li>
        <span class="sign">
          if term.is_added { "+" } else { "−" }
        </span>
        <div class="term">
          "{title} "<small>{detail}</small><SubtotalsUsed sheet={sheet} term={term}/>
        </div>
        <b>{with_minus_sign(term.amount)}</b>
      </li>
    }
    <li class="sum">
      <span class="sign">"="</span>
      <span>"What's left"</span>
      <b>{with_minus_sign(ledger.remainder)}</b>
    </li>
  </ul>
}

// To check a sum by hand, one has to know which of its line's cells it leaves out.
pub view SubtotalsUsed(sheet: Sheet, term: Term) {
  live names = term.subtotals.map(at => {
    count = sheet.at(term.sum.place(at))?.with_commas() else "blank"
    "{sheet.label(term.sum.axis.other(), at)} ({count})"
  })

  if @names.size > most_subtotals_unfolded {
    <details class="subtotals-used">
      <summary>"This counts {@names.size.with_commas()} subtotals, and not their parts."</summary>
      {@names.join(", ")}
    </details>
  } else if not @names.is_empty() {
    <div class="subtotals-used">
      "This counts {@names.join(" and ")}, and not {if @names.size == 1 { "its" } else { "their" }} parts."
    </div>
  }
}

// What a sentence about all of a sheet's sums calls them.
pub fn kinds_of_total(sheet: Sheet) -> Str {
  if sheet.subtotal_count() > 0 { "subtotal and total" } else { "total" }
}

pub fn kind_of_total(sheet: Sheet, term: Term) -> Str {
  if sheet.is_within_subtotal(term.sum) { "subtotal" } else { "total" }
}

fn explain(sheet: Sheet, term: Term) -> (Text, Text) {
  name = sheet.describe(term.sum)
  total = term.total
    else return (
      "The blank {kind_of_total(sheet, term)} of {name}, less any other blanks in it",
      "its published cells",
    )
  ("Blanks in {name}", "{total.with_commas()} − {(total - term.amount).with_commas()} published")
}

fn with_minus_sign(number: Int) -> Text { number.with_commas().replace("-", "−") }
