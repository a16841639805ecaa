// The table that the analyst is working on, and what has been found out about it.
import ./examples { Example }
import ./rules/audit { analyze }
import ./rules/sheet { Place }

pub var sheet = Example.hidden_leak.sheet()

// The cell that was last clicked, if any.
pub var chosen: Place? = none

pub live analysis = analyze(@sheet)

pub fn choose(place: Place) { @chosen = place }
