// The answer to the page's question, and how far it can be trusted.
import icons { Icon }
import ../rules/audit { Audit, Contradiction }
import ../rules/phrases { most_blanks_named, name_blanks }
import ../rules/sheet { Place, Sheet }
import ../rules/unread_codes { code_warning }
import ../rules/verdict { cover_warning, headline, standing_of }

// The analyst's own copy of the table lacks the `added` blanks, and any edits.
pub view Verdict(
  audit: Audit,
  cover: Set<Place>,
  added: Int,
  is_edited: Bool,
  blanked_zeros: [Place],
  lost_zeros: [Text],
) {
  live standing = standing_of(audit, cover)

  <section class="verdict verdict-{@standing.name}" role="status">
    match @standing {
      :failed => <Icon name={icons.shield_x}/>
      :doubtful => <Icon name={icons.shield_alert}/>
      :held | :no_blanks => <Icon name={icons.shield_check}/>
    }
    <div>
      <h2>{headline(audit, cover)}</h2>
      <p>
        <ZeroRule sheet={audit.sheet}/>
        <SubtotalCount sheet={audit.sheet}/>
        "This verdict covers this table alone. "
        "Other tables, or what a reader already knows, may reveal more."
      </p>
      if cover_warning(audit, cover) is some(warning) {
        <p class="alert warning cover-warning">{warning}</p>
      }
      <CodeWarning sheet={audit.sheet}/>
      <ZeroWarning sheet={audit.sheet} blanked_zeros={blanked_zeros}/>
      <LostZeroWarning sheet={audit.sheet} lost_zeros={lost_zeros}/>
    </div>
    if is_edited {
      <p class="added-note">"Counting the edits that you made here"</p>
    }
    if added > 0 {
      <p class="added-note">
        "Counting {added.with_noun("blank", "blanks")} that you added here"
        if not cover.is_empty() { " as cover" }
      </p>
    }
  </section>
}

pub view Stopped(contradiction: Contradiction, blanked_zeros: [Place], lost_zeros: [Text]) {
  <section class="verdict verdict-stopped" role="alert">
    <Icon name={icons.octagon_pause}/>
    <div>
      <h2>"These totals can't be met, so the analysis has stopped."</h2>
      <p>
        <ZeroRule sheet={contradiction.sheet}/>
        <SubtotalCount sheet={contradiction.sheet}/>
        if contradiction.needs_a_zero {
          "That switch is why: these totals can be met only with a blank of 0. "
          "Turn it off, or correct the table."
        } else {
          "No counts can make this table add up. Correct it to find out whether its blanks hold."
        }
      </p>
      <CodeWarning sheet={contradiction.sheet}/>
      <ZeroWarning sheet={contradiction.sheet} blanked_zeros={blanked_zeros}/>
      <LostZeroWarning sheet={contradiction.sheet} lost_zeros={lost_zeros}/>
    </div>
  </section>
}

pub view Working(sheet: Sheet, on.cancel) {
  <section class="verdict verdict-working" role="status">
    <span class="spinner"></span>
    <div>
      <h2>"Checking {sheet.blanks().size.with_noun("blank", "blanks")}…"</h2>
      <p>
        <ZeroRule sheet={sheet}/>
        "Each one is checked against the whole table, so a large one takes a little while."
      </p>
    </div>
    <button on.click={on.cancel()}>"Cancel"</button>
  </section>
}

view ZeroRule(sheet: Sheet) {
  <b class="zero-rule">
    if sheet.rules_out_zero {
      "“No blank is 0” is on, so every blank is at least 1. "
    } else {
      "A blank may be 0. "
    }
  </b>
}

view SubtotalCount(sheet: Sheet) {
  live count = sheet.subtotal_count()

  if @count > 0 {
    <b class="subtotal-count">"The check counted {@count.with_noun("subtotal", "subtotals")}. "</b>
  }
}

view CodeWarning(sheet: Sheet) {
  if code_warning(sheet) is some(warning) { <p class="alert warning code-warning">{warning}</p> }
}

view ZeroWarning(sheet: Sheet, blanked_zeros: [Place]) {
  if not sheet.rules_out_zero or blanked_zeros.is_empty() { return }

  <p class="alert warning zero-warning">
    "A published 0 was blanked here, in {name_blanks(sheet, blanked_zeros)}. "
    "It's counted as at least 1, so don't rely on this verdict. "
    "Publish it again, or turn off “No blank is 0”."
  </p>
}

view LostZeroWarning(sheet: Sheet, lost_zeros: [Text]) {
  if not sheet.rules_out_zero or lost_zeros.is_empty() { return }

  names = lost_zeros.map(name => "“{name}”")
  is_many = names.size > most_blanks_named
  cells = if is_many {
    "{names[0]} or {(names.size - 1).with_commas()} other cells"
  } else {
    names.join(" or ")
  }

  <div class="alert warning zero-warning">
    <p>
      "A published 0 may have been blanked here, in what was {cells}. "
      "The page can't tell which line became which in an edit. "
      "A blanked 0 is counted as at least 1, so don't rely on this verdict. "
      "To clear this warning, undo that edit, or use “Paste a table” for a copy that has every 0 published."
    </p>
    if is_many {
      <details><summary>"All of their old names"</summary>{names.join(", ")}</details>
    }
  </div>
}
