// The table that the analyst is working on, and what has been found out about it.
import router
import tasks
import worker
import extra/undo
import ./examples { Example }
import ./rules/audit { Analysis, analyze }
import ./rules/cover { cover_among }
import ./rules/draft { Draft }
import ./rules/sheet { Place, Sheet }

// The work grows as the cells times the blanks. Beyond this, it would make the page stutter.
const most_work_at_once = 100_000

pub var draft = Example.hidden_leak.draft()
var history = undo.History<Draft>.new(max_steps: 100)

// The cell that was last clicked, if any.
pub var chosen: Place? = none

// The switch "No blank is 0". It isn't part of the draft, since it stays when the table changes.
pub var rules_out_zero = false

pub live sheet = @draft.original.with_blanks(@draft.added).ruling_out_zero(@rules_out_zero)
pub live cover = cover_among(@draft.original, @draft.added)
pub live can_undo = @history.can_undo()
pub live can_redo = @history.can_redo()

live is_large = @sheet.places().size * @sheet.blanks().size > most_work_at_once
var from_worker: Analysis? = none

// A check that refuses an answer panics. This is the last table for which that happened.
var failed_on: Sheet? = none
pub live has_fault = @failed_on == @sheet

// This is none until a large table is done, so that no table is shown with another one's verdict.
pub live analysis: Analysis? = if not @is_large {
  analyze(@sheet)
} else if @from_worker is some(done) and done.is_of(@sheet) {
  done
} else {
  none
}

task analyze_large_table {
  run while @is_large
  restart on @sheet

  // No error boundary hears of a panic in a task, so the page would go on saying "Checking".
  large = @sheet
  @from_worker = await tasks.isolated(() => await analyze_in_worker(large)) catch _ {
    @failed_on = large
    return
  }
}

// If no worker can be started, it's better to be slow than to give no answer.
fn analyze_in_worker(large: Sheet) -> Analysis {
  await worker.run(() => analyze(large)) else analyze(large)
}

pub fn report_fault() { @failed_on = @sheet }

pub fn open(next: Draft) {
  @history.change(edit @draft, it => it = copy next)
  @chosen = none
  Window.scroll("html", 0, 0)
}

pub fn choose(place: Place) { @chosen = place }

pub fn rule_out_zero(is_on: Bool) { @rules_out_zero = is_on }

pub fn blank_out(places: [Place]) {
  @history.change(edit @draft, it => it.added.extend(places))
  note_work()
}

pub fn publish(place: Place) {
  @history.change(edit @draft, it => it.added.retain(other => other != place))
}

pub fn go_back() {
  was = @draft.original
  @history.undo(edit @draft)
  if @draft.original != was { @chosen = none }
}

pub fn go_forward() {
  was = @draft.original
  @history.redo(edit @draft)
  if @draft.original != was { @chosen = none }
}

// Cancel goes back to these. A small table's analysis isn't read here, since it may panic.
var last_shown = @draft
var last_ruled_out_zero = @rules_out_zero
live is_checking = @is_large and @analysis is none and not @has_fault

// A table that has only just been opened has no place in it to keep.
pub live is_opening = @is_checking and @draft.original != @last_shown.original

task remember_what_is_shown {
  run while not @is_checking
  restart on @draft, @rules_out_zero

  @last_shown = @draft
  @last_ruled_out_zero = @rules_out_zero
}

// The check may have been started by Undo, so the last table that was shown may lie either way.
pub fn cancel_check() {
  was = @draft.original
  @rules_out_zero = @last_ruled_out_zero
  while @draft != @last_shown and @history.can_undo() { @history.undo(edit @draft) }
  while @draft != @last_shown and @history.can_redo() { @history.redo(edit @draft) }
  if @draft != @last_shown { open(@last_shown) }
  if @draft.original != was { @chosen = none }
}

// Nothing is saved, so what was typed or tried here would go with the page, as would its history.
var has_work = false

pub fn note_work() { @has_work = true }

task protect_work {
  run while @has_work

  await router.ask_before_leaving("Leave, and lose the changes that you made here?")
}
