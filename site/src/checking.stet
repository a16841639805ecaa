// Analyzes the sheet that's on the desk. A large one goes to a worker, and can be canceled.
import tasks
import worker
import ./desk
import ./rules/audit { Analysis, analyze }
import ./rules/sheet { Sheet }

// The work grows as the cells times the blanks. Beyond this, it would make the page stutter.
const most_work_at_once = 100_000

live is_large = desk.sheet.places().size * desk.sheet.blanks().size > most_work_at_once
var from_worker: Analysis? = none

// A check that refuses an answer panics. This is the last table for which that happened.
var failed_on: Sheet? = none
pub live has_fault = @failed_on == desk.sheet

// This is none until a large table is done, so that no table is shown with another one's verdict.
pub live analysis: Analysis? = if not @is_large {
  analyze(desk.sheet)
} else if @from_worker is some(done) and done.is_of(desk.sheet) {
  done
} else {
  none
}

task analyze_large_table {
  run while @is_large
  restart on desk.sheet

  // No error boundary hears of a panic in a task, so the page would go on saying "Checking".
  large = desk.sheet
  @from_worker = await tasks.isolated(() => await analyze_in_worker(large)) catch _ {
    @failed_on = large
    return
  }
}

// If no worker can be started, it's better to be slow than to give no answer.
fn analyze_in_worker(large: Sheet) -> Analysis {
  await worker.run(() => analyze(large)) else analyze(large)
}

pub fn report_fault() { @failed_on = desk.sheet }

// Cancel goes back to this. A small table's analysis isn't read here, since it may panic.
var last_shown = desk.snapshot
live is_checking = @is_large and @analysis is none and not @has_fault

// A table that has only just been opened has no place in it to keep.
pub live is_opening = @is_checking and desk.draft.original != @last_shown.draft.original

task remember_what_is_shown {
  run while not @is_checking
  restart on desk.snapshot

  @last_shown = desk.snapshot
}

pub fn cancel() { desk.return_to(@last_shown) }
