// The answer to the page's question, and how far it can be trusted.
import icons { Icon }
import ../rules/audit { Audit }

type Standing = failed | doubtful | held | no_blanks

fn standing_of(audit: Audit) -> Standing {
  if audit.count(:exposed) > 0 { return :failed }
  if audit.count(:tight) > 0 { return :doubtful }
  if audit.blanks.size > 0 { :held } else { :no_blanks }
}

fn headline(audit: Audit) -> Text {
  blanks = audit.blanks.size.with_noun("blank", "blanks")
  (exposed, tight) = (audit.count(:exposed).with_commas(), audit.count(:tight).with_commas())
  match standing_of(audit) {
    :failed => "No. The totals give away {exposed} of {blanks}."
    :doubtful =>
      "Only just. None is exposed, but the totals narrow {tight} of {blanks} to 2 or 3 values."
    :held => "Yes. The totals give away none of the {blanks}."
    :no_blanks => "The table adds up, and has no blanks to check."
  }
}

// `added` is how many of the blanks aren't in the analyst's own copy of the table.
pub view Verdict(audit: Audit, added: Int) {
  live standing = standing_of(audit)

  <section class="verdict verdict-{@standing.name}" role="status">
    match @standing {
      :failed => <Icon name={icons.shield_x}/>
      :doubtful => <Icon name={icons.shield_alert}/>
      :held | :no_blanks => <Icon name={icons.shield_check}/>
    }
    <div>
      <h2>{headline(audit)}</h2>
      <p>
        "This verdict covers this table alone. "
        "Other tables, or what a reader already knows, may reveal more."
      </p>
    </div>
    if added > 0 {
      <p class="added-note">"Counting {added.with_noun("blank", "blanks")} that you added here"</p>
    }
  </section>
}
