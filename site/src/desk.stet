// The table that the analyst is working on, and what has been found out about it.
import ./examples { Example }
import ./rules/audit { analyze }

pub var sheet = Example.hidden_leak.sheet()

pub live analysis = analyze(@sheet)
