// These tests put cover text, and lines that mustn't pass for it, around generated logs.
import records/events
import ./model { Step, close_call, docks, play }
import ./printed { expect_evidence, marked_lines, report_on }

// The lines of a report that aren't excerpts.
fn words_of(report: Str) -> List<Text> {
  report.lines()
    .filter(line => not line.starts_with("   ") and not line.starts_with("  > "))
    .map(line => copy line)
}

test "cover text changes only a report's excerpts, and adds its count" (
  steps: List<Step>,
  top: List<Text>,
  bottom: List<Text>,
) {
  plain = play(each(steps, close_call)).lines
  lines = top + plain + bottom
  (verdict, report) = report_on(lines)

  // What's typed may happen to be a record, which is damage.
  if (top + bottom).any(line => events.parse(line, docks) is not none) {
    expect verdict != :safe
    return
  }

  var expected = words_of(report_on(plain).1)
  count = top.size + bottom.size
  if count > 0 {
    expected.insert(expected.size - 3, "Skipped {count.with_noun("line")} of cover text.")
  }

  expect verdict == report_on(plain).0 and words_of(report) == expected
  expect_evidence(report, lines)
}

table Line | words: Str {
  begin    | "0 runner begin 42 x"
  finish   | "9 runner finish"
  note     | "5 runner note a"
  typed    | "Signed off"
}

fn is_cover_text(lines: [Line], index: Int) -> Bool {
  above = lines[..index]
  is_at_top = lines.has(:begin) and not above.has(:begin)
  is_at_bottom = above.last_where(line => line is :begin | :finish) == :finish
  lines[index] == :typed and (is_at_top or is_at_bottom)
}

test "in any order of lines, typed text is skipped or else doubted, as the model says" (
  lines: List<Line>,
) {
  report = report_on(lines.map(line => copy line.words)).1
  var skipped = 0, doubted = List<Int>()
  for index, line in lines {
    if is_cover_text(lines, index) {
      skipped += 1
    } else if line == :typed {
      doubted.push(index + 1)
    }
  }

  expect report.lines().filter(line => line.starts_with("Skipped ")).join("")
    == if skipped == 0 { "" } else { "Skipped {skipped.with_noun("line")} of cover text." }

  var unread = List<Int>()
  for finding in report.split_text("\n\n") {
    for marked in marked_lines(finding) {
      expect not is_cover_text(lines, marked.number - 1)
      if finding.contains("a line can't be read") { unread.push(marked.number) }
    }
  }

  expect unread == doubted
}

test "no line of a safe log passes for cover text if it's moved or copied outside" {
  var lines = play(close_call).lines
  index = each(1..lines.size - 1)
  line = if each(true, false) { lines.remove(index) } else { copy lines[index] }
  outside: List<Text> = ["Build 4", line, "Signed off"]
  expect report_on(each(outside + lines, lines + outside)).0 != :safe
}

test "a second beginning isn't cover text" {
  expect report_on(play(close_call).lines + ["0 runner begin 2 "]).0 == :inconclusive
}

test "a safe log doesn't hide an unsafe one that's joined to it" {
  safe = play(close_call).lines
  unsafe = play([:move(1, :yard)]).lines
  expect report_on(each(safe + unsafe, unsafe + safe, safe + unsafe[1..])).0 == :unsafe
}
