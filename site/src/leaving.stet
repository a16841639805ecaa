// Asks before the page is left. Nothing is saved, so what was typed or tried here would go with the
// page, as would its history.
import router

var has_work = false

pub fn note_work() { @has_work = true }

task protect_work {
  run while @has_work

  await router.ask_before_leaving("Leave, and lose the changes that you made here?")
}
