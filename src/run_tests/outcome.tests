// Helpers that look at what a simulated run with `--out out` left behind.
import server/scenarios { CommandResult, read_file }

pub fn log() -> Text { read_file("out/run.log") else panic("there's no log") }

pub fn verdict(result: CommandResult) -> Str { result.stdout.lines().last() else "" }

// The log's trouble lines, without their times.
pub fn troubles() -> List<Text> {
  log()
    .lines()
    .filter(line => line.contains(" trouble "))
    .map(line => copy (line.cut(' ').1 else ""))
}

// Every process that the log starts also ends in it, and nothing follows the runner's last line.
pub fn expect_all_collected(log_text: Str) {
  lines = log_text.lines()
  started = lines.filter(line => line.ends_with(" start")).map(line => copy line.words().list()[1])
  ended = lines.filter(line => line.contains(" end ")).map(line => copy line.words().list()[1])
  expect not started.is_empty() and started.sorted() == ended.sorted()
  expect lines[lines.size - 1].ends_with(" runner finish")
}
