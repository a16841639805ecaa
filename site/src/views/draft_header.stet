// The name of the table that's open, and what can be done with it as a whole.
import icons { Icon }
import widgets/toasts
import ../desk
import ../intake
import ../rules/writing { spreadsheet_text }

pub view DraftHeader(hint: Str) {
  <header class="panel-header">
    <h2>{desk.draft.title}</h2>
    <label class="zero-switch">
      <input
        type="checkbox"
        role="switch"
        data-tip="Turn this on if readers know that a zero is never blanked"
        checked={desk.rules_out_zero}
        on.change={desk.rule_out_zero(checked)}
      />
      "No blank is 0"
    </label>
    <button
      class="ghost small icon"
      aria-label="Undo"
      data-tip="Undo"
      disabled={not desk.can_undo}
      on.click={desk.go_back()}
    >
      <Icon name={icons.undo_2}/>
    </button>
    <button
      class="ghost small icon"
      aria-label="Redo"
      data-tip="Redo"
      disabled={not desk.can_redo}
      on.click={desk.go_forward()}
    >
      <Icon name={icons.redo_2}/>
    </button>
    <button class="ghost small" on.click={intake.edit_current()}>
      <Icon name={icons.pencil}/>"Edit"
    </button>
    <button
      class="ghost small"
      data-tip="Copy the table, with an x in each blank"
      on.click={copy_table()}
    >
      <Icon name={icons.clipboard_copy}/>"Copy"
    </button>
    <p>
      {(desk.draft.notes + [hint]).join(" ")}
      if desk.rules_out_zero {
        " Since no blank is 0, a published 0 is never suggested and can't be blanked."
      }
    </p>
  </header>
}

action copy_table() {
  skip if running

  if await Clipboard.write(spreadsheet_text(desk.sheet)) {
    toasts.show("Copied the table, with an x in each blank.", kind: :success)
  } else {
    toasts.show("This browser wouldn't copy the table. You can copy it from Edit.", kind: :error)
  }
}
