// A reason that the log can't show the run to be safe. `line` is none if no one line shows it.
pub data Doubt { reason: Text, line: Int? }
