// The answer to the page's question, and how far it can be trusted.
import icons { Icon }
import ../rules/audit { Contradiction }
import ../rules/draft { Draft }
import ../rules/grades { GradedAudit }
import ../rules/sheet { Sheet }
import ../rules/unread_codes { code_warning }
import ../rules/verdict { cover_warning, headline, standing_of }
import ../rules/zeros { Zeros }

// The analyst's own copy of the table lacks the draft's added blanks, and any edits.
pub view Verdict(graded: GradedAudit, draft: Draft) {
  live standing = standing_of(graded)

  <section class="verdict verdict-{@standing.name}" role="status">
    match @standing {
      :failed => <Icon name={icons.shield_x}/>
      :doubtful => <Icon name={icons.shield_alert}/>
      :held | :no_blanks => <Icon name={icons.shield_check}/>
    }
    <div>
      <h2>{headline(graded)}</h2>
      <p>
        <ZeroRule sheet={graded.sheet()}/>
        <SubtotalCount sheet={graded.sheet()}/>
        "This verdict covers this table alone. "
        "Other tables, or what a reader already knows, may reveal more."
      </p>
      if cover_warning(graded) is some(warning) {
        <p class="alert warning cover-warning">{warning}</p>
      }
      <SheetWarnings sheet={graded.sheet()} zeros={draft.zeros}/>
    </div>
    if draft.is_edited {
      <p class="added-note">"Counting the edits that you made here"</p>
    }
    if not draft.added.is_empty() {
      <p class="added-note">
        "Counting {draft.added.size.with_noun("blank", "blanks")} that you added here"
        if not graded.cover.is_empty() { " as cover" }
      </p>
    }
  </section>
}

pub view Stopped(contradiction: Contradiction, draft: Draft) {
  <section class="verdict verdict-stopped" role="alert">
    <Icon name={icons.octagon_pause}/>
    <div>
      <h2>"These totals can't be met, so the analysis has stopped."</h2>
      <p>
        <ZeroRule sheet={contradiction.sheet}/>
        <SubtotalCount sheet={contradiction.sheet}/>
        if contradiction.needs_a_zero {
          "That switch is why: these totals can be met only with a blank of 0. "
          "Turn it off, or correct the table."
        } else {
          "No counts can make this table add up. Correct it to find out whether its blanks hold."
        }
      </p>
      <SheetWarnings sheet={contradiction.sheet} zeros={draft.zeros}/>
    </div>
  </section>
}

pub view Working(sheet: Sheet, on.cancel) {
  <section class="verdict verdict-working" role="status">
    <span class="spinner"></span>
    <div>
      <h2>"Checking {sheet.blanks().size.with_noun("blank", "blanks")}…"</h2>
      <p>
        <ZeroRule sheet={sheet}/>
        "Each one is checked against the whole table, so a large one takes a little while."
      </p>
    </div>
    <button on.click={on.cancel()}>"Cancel"</button>
  </section>
}

view ZeroRule(sheet: Sheet) {
  <b class="zero-rule">
    if sheet.rules_out_zero {
      "“No blank is 0” is on, so every blank is at least 1. "
    } else {
      "A blank may be 0. "
    }
  </b>
}

view SubtotalCount(sheet: Sheet) {
  live count = sheet.subtotal_count()

  if @count > 0 {
    <b class="subtotal-count">"The check counted {@count.with_noun("subtotal", "subtotals")}. "</b>
  }
}

// The sheet that was checked may not be the one that's meant, whether it got a verdict or a stop.
view SheetWarnings(sheet: Sheet, zeros: Zeros) {
  if code_warning(sheet) is some(warning) { <p class="alert warning code-warning">{warning}</p> }
  if zeros.blanked_warning(sheet) is some(warning) {
    <p class="alert warning zero-warning">{warning}</p>
  }
  if zeros.lost_warning(sheet) is some(warning) {
    <div class="alert warning zero-warning">
      <p>{warning.text}</p>
      if warning.all_names is some(names) {
        <details><summary>"All of their old names"</summary>{names}</details>
      }
    </div>
  }
}
