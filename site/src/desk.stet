// The table that the analyst is working on, and what has been found out about it.
import ./examples { Example }
import ./rules/audit { analyze }
import ./rules/sheet { Place, Sheet }

// `notes` has the guesses that were made in reading the table.
pub data Draft { title: Text, notes: List<Text> = [], original: Sheet }

pub var draft = draft_of(Example.hidden_leak)

// The cell that was last clicked, if any.
pub var chosen: Place? = none

pub live sheet = @draft.original
pub live analysis = analyze(@sheet)

pub fn draft_of(example: Example) -> Draft {
  Draft {
    title: example.title,
    notes: ["This is an example, with invented counts."],
    original: example.sheet(),
  }
}

pub fn open(take next: Draft) {
  @draft = next
  @chosen = none
}

pub fn choose(place: Place) { @chosen = place }
