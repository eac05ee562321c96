// Checks a run's log, and writes the report.
pub module

import printf
import records/floor { Floor }
import ./excerpts { Excerpts }
import ./findings { Finding }
import ./history { History }

pub table Verdict | exit_code: u8 | text: Str {
  safe            | 0             | "SAFE"
  unsafe          | 1             | "UNSAFE"
  inconclusive    | 3             | "INCONCLUSIVE"
}

fn verdict_of(found: [Finding]) -> Verdict {
  claim (result == :safe) == found.is_empty()
  claim (result == :unsafe) == found.any(finding => finding.kind is :conflict | :trespass)

  if found.is_empty() { return :safe }
  if found.all(finding => finding.kind == :doubt) { :inconclusive } else { :unsafe }
}

fn summary(seen: History, found: [Finding]) -> Text {
  vehicle_kills = seen.kills.count((source, _) => source is :vehicle(_))
  checked = [
    seen.grants.size.with_noun("grant", "grants"),
    seen.stays.size.with_noun("entry", "entries"),
    vehicle_kills.with_noun("vehicle kill", "vehicle kills"),
    (seen.kills.size - vehicle_kills).with_noun("controller kill", "controller kills"),
  ]
  counts = [
    found.count(finding => finding.kind == :conflict).with_noun("conflict", "conflicts"),
    found.count(finding => finding.kind == :trespass).with_noun("trespass", "trespasses"),
    found.count(finding => finding.kind == :doubt).with_noun("doubt", "doubts"),
  ]

  var text = "Checked {checked.join(", ")}.\n"
  if seen.run is some(run) {
    text.add("Run with --seed {run.seed} {printf.replace_control_chars(run.options)}\n")
  }

  text + "{verdict_of(found).text}: {counts.join(", ")}\n"
}

// `read_log` passes each line of the log to its argument, and is called once or twice.
pub fn check<E>(floor: Floor, read_log: fn(fn([u8])) fails E, write: fn([u8]) fails E) -> Verdict
    fails E {
  var reader = history.Reader.new(floor)
  read_log(line => reader.add_line(line))
  seen = reader.close()
  found = findings.find_all(seen)

  var excerpts = Excerpts.new(seen.line_count)
  for finding in found { excerpts.want(finding.lines) }
  if not found.is_empty() { read_log(line => excerpts.add_line(line)) }

  seed = if seen.run is some(run) { "seed {run.seed}" } else { "seed unknown" }
  for finding in found {
    write(
      "{finding.kind.name.upper_ascii()} ({seed}): {finding.text}\n{excerpts.show(finding.lines)}\n"
    )
  }

  write(summary(seen, found))
  verdict_of(found)
}
