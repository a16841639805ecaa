// The dialog in which a table is pasted or corrected.
import router
import widgets/dialog
import ../intake { Source }
import ../rules/reading { read_table }

type Preview = empty | readable(Text) | unreadable(Text)

fn preview_of(text: Str) -> Preview {
  if text.is_blank() { return :empty }
  reading = read_table(text) catch problem { return :unreadable(problem.message()) }
  rows = (reading.sheet.height() - 1).with_noun("row", "rows")
  columns = (reading.sheet.width() - 1).with_noun("column", "columns")
  blanks = reading.sheet.blanks().size.with_noun("blank", "blanks")
  var found = "Found {rows} and {columns}, their totals, and {blanks}."
  subtotals = reading.sheet.subtotal_count()
  if subtotals > 0 {
    found += " That includes {subtotals.with_noun("subtotal", "subtotals")}."
  }

  :readable(([found] + reading.notes).join(" "))
}

const layout_hint = """
  Province, Mining, Brewing, Total
  Manitoba,      x,       x,    12
  Alberta,       x,       x,    30
  Total,        25,      17,    42
  """

fn confirm_discard() -> Bool {
  await dialog.confirm(
    "Discard what you typed?",
    accept: "Discard",
    decline: "Keep editing",
    is_destructive: true,
  )
}

pub view Editor(source: Source) {
  var text = source.text

  live preview = preview_of(@text)
  live is_changed = @text != source.text

  task protect_typing {
    run while @is_changed

    await router.ask_before_leaving("Leave, and lose what you typed?")
  }

  action leave() {
    skip if running

    if not @is_changed or await confirm_discard() { intake.close_editor() }
  }

  <dialog.AlertDialog class="editor" aria-labelledby="editor-title" on.close={leave()}>
    <form on.submit={intake.finish_editing(@text)}>
      <h2 id="editor-title">"The table, as it would be published"</h2>
      <p class="muted">
        "Copy it from a spreadsheet or a CSV file, with its names, a row of totals and a column of totals. "
        "Call each of those “Total”, and write x in each confidential cell."
      </p>
      <div class="muted marking">
        <p>
          "Keep any subtotals, in the rows or in the columns, and mark their parts in one of two ways."
        </p>
        <ul>
          <li>
            <b>"Dots. "</b>
            "Put the parts after their subtotal, each with one more dot before its name: “West”, “.Prairies”, “..Manitoba”."
          </li>
          <li>
            <b>"Codes. "</b>
            "If that side has no dots, end the names in codes, in any order: “Food [311]” is a part of “Manufacturing [31-33]”."
          </li>
        </ul>
      </div>
      <textarea
        aria-label="Table"
        placeholder={layout_hint}
        wrap="off"
        spellcheck="false"
        autocomplete="off"
        autofocus
        value={edit @text}
      ></textarea>
      <p class="preview" role="status">
        match @preview {
          :empty => "It stays in this tab, and isn't sent or saved."
          :readable(summary) => <span class="success">{summary}</span>
          :unreadable(message) => <span class="danger">{message}</span>
        }
      </p>
      <footer>
        <button type="button" on.click={leave()}>"Cancel"</button>
        <button class="primary" disabled={@preview is not :readable(_)}>"Check the blanks"</button>
      </footer>
    </form>
  </dialog.AlertDialog>
}
