// The arithmetic by which a reader of the table would reach a blank's bounds.
import ../rules/extremes { Extremes }
import ../rules/ledger { Reason, reasons_for }
import ../rules/phrases { kinds_of_total, name_blanks, with_minus_sign }
import ./worked_ledger { WorkedLedger }

pub view Reasons(extremes: Extremes) {
  live reasons = reasons_for(extremes)

  <div class="reasons">
    if @reasons.all(reason => reason.relation == :at_most) {
      <article>
        <h3>"Why it's at least {extremes.sheet.least_blank()}"</h3>
        <p>
          if extremes.sheet.rules_out_zero {
            "No blank is 0."
          } else {
            "A count can't be negative."
          }
        </p>
      </article>
    }
    for reason in @reasons {
      others = reason.ledger.survivors.filter(place => place != extremes.place)
      <article>
        <h3>"Why it's {reason.relation.words} {reason.bound.with_commas()}"</h3>
        <WorkedLedger sheet={extremes.sheet} ledger={reason.ledger}/>
        <p>{conclusion(reason, name_blanks(extremes.sheet, others))}</p>
      </article>
    }
    if extremes.bounds.high is none {
      <article>
        <h3>"Why it has no upper limit"</h3>
        <p>
          "It can grow along with other blanks, and every {kinds_of_total(extremes.sheet)} that would show that is blank too."
        </p>
      </article>
    }
  </div>
}

fn conclusion(reason: Reason, others: Str) -> Text {
  (word, sign) = match reason.relation {
    :exactly => return "This is the only blank that's left in that sum."
    :at_least => ("minus", "+")
    :at_most => ("plus", "−")
  }

  lead = "That's this blank {word} {others}"
  if reason.others_least == 0 { return "{lead}, which can't be negative." }
  least = reason.others_least.with_commas()
  worked =
    "{with_minus_sign(reason.ledger.remainder)} {sign} {least} = {reason.bound.with_commas()}"
  "{lead}, which must come to at least {least}, since no blank is 0. So it's {reason.relation.words} {worked}."
}
