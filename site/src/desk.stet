// The table that the analyst is working on, and what has been found out about it.
import extra/undo
import ./examples { Example }
import ./rules/audit { analyze }
import ./rules/sheet { Place, Sheet }

// `notes` has the guesses that were made in reading the table, and `added` has the cells that have
// been blanked since.
pub data Draft { title: Text, notes: List<Text> = [], original: Sheet, added: List<Place> = [] }

pub var draft = draft_of(Example.hidden_leak)
var history = undo.History<Draft>.new(max_steps: 100)

// The cell that was last clicked, if any.
pub var chosen: Place? = none

pub live sheet = @draft.original.with_blanks(@draft.added)
pub live analysis = analyze(@sheet)
pub live can_undo = @history.can_undo()
pub live can_redo = @history.can_redo()

pub fn draft_of(example: Example) -> Draft {
  Draft {
    title: example.title,
    notes: ["This is an example, with invented counts."],
    original: example.sheet(),
  }
}

pub fn open(next: Draft) {
  @history.change(edit @draft, it => it = copy next)
  @chosen = none
}

pub fn choose(place: Place) { @chosen = place }

pub fn blank_out(places: [Place]) { @history.change(edit @draft, it => it.added.extend(places)) }

pub fn publish(place: Place) {
  @history.change(edit @draft, it => it.added.retain(other => other != place))
}

pub fn go_back() {
  was = @draft.original
  @history.undo(edit @draft)
  if @draft.original != was { @chosen = none }
}

pub fn go_forward() {
  was = @draft.original
  @history.redo(edit @draft)
  if @draft.original != was { @chosen = none }
}
