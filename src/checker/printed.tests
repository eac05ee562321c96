// Helpers that have the checker print a report, and read it back.
import ./model { docks }
import ./report { Verdict, check }

pub fn report_on(lines: [Text]) -> (Verdict, Text) {
  var report = ""
  verdict = check(
    docks,
    each => for line in lines { each(line, true) },
    bytes => report.add(bytes.utf8_lossy()),
  )
  (verdict, report)
}

// A line of the log, as an excerpt shows it.
pub data ShownLine { number: Int, text: Text }

// The lines that one finding's excerpt marks.
pub fn marked_lines(finding: Str) -> List<ShownLine> {
  finding.lines().filter_map(line => line.strip_prefix("  > ")).map(line => {
    (number, text) = line.trim_start().cut_text("  ")
    ShownLine {
      number: number.to_int() else panic("not a line's number"),
      text: text else panic("a line's text follows its number"),
    }
  })
}

// Each finding has the seed, and marks some lines, which it shows as the log has them.
pub fn expect_evidence(report: Str, lines: [Text]) {
  parts = report.split_text("\n\n").list()
  for finding in parts[..parts.size - 1] {
    expect finding.cut(' ').1?.starts_with("(seed 42): ") == true
    marked = marked_lines(finding)
    expect not marked.is_empty() or finding.contains("no vehicle entered")
    for line in marked { expect line.text == lines[line.number - 1] }
  }
}
