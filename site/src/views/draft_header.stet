// The name of the table that's open, and what can be done with it as a whole.
import ../desk

pub view DraftHeader(hint: Str) {
  <header class="draft-header">
    <h2>{desk.draft.title}</h2>
    <p>{(desk.draft.notes + [hint]).join(" ")}</p>
  </header>
}
