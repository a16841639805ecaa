// The table that the analyst is working on, and the ways to change it or take a change back.
import extra/undo
import ./examples { Example }
import ./leaving
import ./rules/cover { cover_among }
import ./rules/draft { Draft }
import ./rules/sheet { Place }

pub var draft = Example.hidden_leak.draft()
var history = undo.History<Draft>.new(max_steps: 100)

// The cell that was last clicked, if any.
pub var chosen: Place? = none

// The switch "No blank is 0". It isn't part of the draft, since it stays when the table changes.
pub var rules_out_zero = false

pub live sheet = @draft.original.with_blanks(@draft.added).ruling_out_zero(@rules_out_zero)
pub live cover = cover_among(@draft.original, @draft.added)
pub live can_undo = @history.can_undo()
pub live can_redo = @history.can_redo()

pub fn open(next: Draft) {
  @history.change(edit @draft, it => it = copy next)
  @chosen = none
  Window.scroll("html", 0, 0)
}

pub fn choose(place: Place) { @chosen = place }

pub fn rule_out_zero(is_on: Bool) { @rules_out_zero = is_on }

pub fn blank_out(places: [Place]) {
  @history.change(edit @draft, it => it.added.extend(places))
  leaving.note_work()
}

pub fn publish(place: Place) {
  @history.change(edit @draft, it => it.added.retain(other => other != place))
}

pub fn go_back() { retrace(() => @history.undo(edit @draft)) }

pub fn go_forward() { retrace(() => @history.redo(edit @draft)) }

// All that an answer depends on.
pub data Snapshot { draft: Draft, rules_out_zero: Bool }

pub live snapshot = Snapshot { draft: @draft, rules_out_zero: @rules_out_zero }

// It may have been left by Undo, so it may lie either way in the history.
pub fn return_to(earlier: Snapshot) {
  @rules_out_zero = earlier.rules_out_zero
  retrace(() => {
    while @draft != earlier.draft and @history.can_undo() { @history.undo(edit @draft) }
    while @draft != earlier.draft and @history.can_redo() { @history.redo(edit @draft) }
    if @draft != earlier.draft { open(earlier.draft) }
  })
}

// A move through the history keeps the selection, unless it ends on another table.
fn retrace(steps: fn()) {
  was = @draft.original
  steps()
  if @draft.original != was { @chosen = none }
}
