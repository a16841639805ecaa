// The name of the table that's open, and what can be done with it as a whole.
import icons { Icon }
import ../desk
import ../intake

pub view DraftHeader(hint: Str) {
  <header class="draft-header">
    <h2>{desk.draft.title}</h2>
    <button class="ghost small" on.click={intake.edit_current()}>
      <Icon name={icons.pencil}/>"Edit"
    </button>
    <p>{(desk.draft.notes + [hint]).join(" ")}</p>
  </header>
}
