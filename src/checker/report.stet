// Checks a run's log, and writes the report.
pub module

import printf
import records/floor { Floor }
import ./excerpts { Excerpts }
import ./findings { Finding }
import ./history { History, Reader }
import ./rules { has_conflict, has_trespass, is_whole }

pub table Verdict | exit_code: u8 | text: Str {
  safe            | 0             | "SAFE"
  unsafe          | 1             | "UNSAFE"
  inconclusive    | 3             | "INCONCLUSIVE"
}

// The verdict that a log deserves, by its records and where its other lines are.
spec fn right_verdict(seen: History) -> Verdict {
  if has_conflict(seen.log, seen.floor) or has_trespass(seen.log) { return :unsafe }
  if is_whole(seen.log, seen.text_places, seen.line_count) { :safe } else { :inconclusive }
}

fn verdict_of(found: [Finding]) -> Verdict {
  claim (result == :safe) == found.is_empty()
  claim (result == :unsafe) == found.any(finding => finding.kind is :conflict | :trespass)

  if found.is_empty() { return :safe }
  if found.all(finding => finding.kind == :doubt) { :inconclusive } else { :unsafe }
}

fn summary(seen: History, found: [Finding]) -> Text {
  kills = seen.roster.kill_counts()
  var checked: List<Text> = [
    seen.grants.size.with_noun("grant", "grants"),
    seen.stays.size.with_noun("entry", "entries"),
    kills.vehicles.with_noun("vehicle kill", "vehicle kills"),
    kills.controllers.with_noun("controller kill", "controller kills"),
  ]
  if seen.vehicle_pause_lines > 0 or seen.controller_pause_lines > 0 {
    checked.push(seen.vehicle_pause_lines.with_noun("vehicle pause", "vehicle pauses"))
    checked.push(seen.controller_pause_lines.with_noun("controller pause", "controller pauses"))
  }

  counts = [
    found.count(finding => finding.kind == :conflict).with_noun("conflict", "conflicts"),
    found.count(finding => finding.kind == :trespass).with_noun("trespass", "trespasses"),
    found.count(finding => finding.kind == :doubt).with_noun("doubt", "doubts"),
  ]

  var text = ""
  if seen.cover_line_count > 0 {
    text.add("Skipped {seen.cover_line_count.with_noun("line", "lines")} of cover text.\n")
  }

  text.add("Checked {checked.join(", ")}.\n")
  if seen.run is some(run) {
    text.add("Run with --seed {run.seed} {printf.replace_control_chars(run.options)}\n")
  }

  text + "{verdict_of(found).text}: {counts.join(", ")}\n"
}

fn write_finding<E>(finding: Finding, seed: Str, excerpts: Excerpts, write: fn([u8]) fails E)
    fails E {
  heading = "{finding.kind.name.upper_ascii()} ({seed}): {finding.text}"
  write("{heading}\n{excerpts.show(finding.lines)}\n")
}

fn write_report<E>(
  seen: History,
  read_log: fn(fn([u8], Bool)) fails E,
  write: fn([u8]) fails E,
) -> Verdict fails E {
  claim if succeeds { result == right_verdict(seen) }
  claim if succeeds {
    write_finding.calls.size == findings.find_all(seen).size
      and every each in findings.find_all(seen) { write_finding(finding: each) returned _ }
  } except [read_log, write]

  found = findings.find_all(seen)
  var excerpts = Excerpts.new(seen.line_count)
  for finding in found { excerpts.want(finding.lines) }
  if not found.is_empty() { read_log((line, _) => excerpts.add_line(line)) }

  seed = if seen.run is some(run) { "seed {run.seed}" } else { "seed unknown" }
  for finding in found { write_finding(finding, seed, excerpts, write) }

  write(summary(seen, found))
  verdict_of(found)
}

// `read_log` passes each line of the log to its argument, and says whether it had a line ending.
// It's called once or twice.
pub fn check<E>(
  floor: Floor,
  read_log: fn(fn([u8], Bool)) fails E,
  write: fn([u8]) fails E,
) -> Verdict fails E {
  claim if succeeds {
    any Reader.close returned seen { result == right_verdict(seen) }
  }

  var reader = Reader.new(floor)
  read_log((line, has_ending) => reader.add_line(line, has_ending))
  write_report(reader.close(), read_log, write)
}
