import records/floor as floors

const docks = floors.parse("dock 0 0 4 4\nramp 3 0 9 4")

fn read(lines: [Str]) -> History {
  var reader = Reader.new(docks)
  for line in lines { reader.add_line(line, has_ending: true) }
  reader.close()
}

// Reads these lines as the middle of a run in which v1.1 ends at time 90.
fn read_run(middle: Str) -> History {
  read("0 runner begin 7 x\n0 v1.1 start\n{middle}\n90 v1.1 end gone\n99 runner finish".lines())
}

fn stays(middle: Str) -> List<(Int, Int)> {
  history = read_run(middle)
  expect history.doubts.is_empty()
  history.stays.map(stay => (stay.from, stay.to))
}

fn reasons(history: History) -> List<Text> { history.doubts.map(doubt => doubt.reason) }

test "a vehicle can be in two zones at once" {
  expect stays("10 v1.1 enter dock\n20 v1.1 enter ramp\n25 v1.1 exit dock\n40 v1.1 exit ramp")
    == [(10, 25), (20, 40)]
}

test "a stay with no exit ends at the kill, or else when the process does" {
  expect stays("10 v1.1 enter dock\n30 v1.1 kill") == [(10, 30)]
  expect stays("10 v1.1 enter dock") == [(10, 90)]
}

test "a stay with no exit ends at the first kill or stop, even if its process has no end line" {
  halts = "30 v1.1 {each("kill", "stop")}\n{each(20, 40)} v1.1 {each("kill", "stop", "note a")}"
  lines = "10 v1.1 enter dock\n{halts}\n{each("90 v1.1 end gone", "")}"
  expect read(lines.lines()).stays.map(stay => (stay.from, stay.to, stay.last_line))
    == [(10, 30, 2)]
}

test "a stay with an exit lasts until then, despite a kill or a stop" {
  expect stays("10 v1.1 enter dock\n30 v1.1 {each("kill", "stop")}\n40 v1.1 exit dock")
    == [(10, 40)]
}

test "an entry counts even if it's at the exit's time, or just after the kill's" {
  expect stays("10 v1.1 enter dock\n10 v1.1 exit dock") == [(10, 11)]
  expect stays("30 v1.1 {each("kill", "stop")}\n31 v1.1 enter dock") == [(31, 32)]
}

test "a line that makes no sense is a doubt, at that line" {
  (line, reason) = each(
    ("nonsense", "a line can't be read"),
    ("20 v1.1 enter dock", "v1.1 entered a zone that it was already in"),
    ("20 v1.1 exit ramp", "v1.1 left a zone that it wasn't in"),
    ("9 v1.1 exit dock", "v1.1 left a zone before it entered it"),
    ("20 v1.1 trouble ended by itself", "v1.1 ended by itself"),
    ("20 runner begin 8 x", "the log holds more than one run"),
  )
  expect read_run("10 v1.1 enter dock\n{line}").doubts == [Doubt { reason, line: 4 }]
}

test "a line outside its process's start and end is a doubt, at that line" {
  (lines, reason) = each(
    ("20 v2.1 start\n30 v2.1 end gone\n25 v2.1 note late", "has a line after its end"),
    ("20 v2.1 start\n30 v2.1 end gone\n40 v2.1 kill", "has a line after its end"),
    ("20 v2.1 start\n30 v2.1 end gone\n30 v2.1 end gone", "has a line after its end"),
    ("20 v1.1 note a\n20 v1.1 note b\n30 v2.1 end gone", "has a line with no start before it"),
    ("20 v1.1 note a\n20 v2.1 start\n20 v2.1 start\n30 v2.1 end gone", "was started twice"),
    (
      "20 v1.1 note a\n20 v2.1 start\n19 v2.1 note early\n30 v2.1 end gone",
      "has a line that's timed before its start",
    ),
    ("20 v2.1 start\n31 v2.1 note late\n30 v2.1 end gone", "has a line that's timed after its end"),
  )
  process = each("v2.1", "controller.1")
  expect read_run("10 v1.1 enter dock\n{lines.replace("v2.1", process)}").doubts
    == [Doubt { reason: "{process} {reason}", line: 6 }]
}

test "a grant or an entry after its process's end is still checked" {
  history = read_run("""
    10 controller.1 start
    20 controller.1 end gone
    30 controller.1 grant v1.1 1 dock 50
    40 v1.1 end gone
    50 v1.1 enter dock
    """)
  expect history.grants.size == 1 and history.stays.size == 1
}

test "the trouble that the runner logs after an end is one doubt" {
  lines = "10 v1.1 enter dock\n20 v2.1 start\n30 v2.1 end gone\n31 v2.1 trouble ended by itself"
  expect reasons(read_run(lines)) == ["v2.1 ended by itself"]
}

test "a log that's cut short anywhere is in doubt" {
  lines: List<Str> = [
    "0 runner begin 7 x",
    "0 v1.1 start",
    "10 v1.1 enter dock",
    "20 v1.1 exit dock",
    "90 v1.1 end gone",
    "99 runner finish",
  ]
  expect read(lines).doubts.is_empty()
  expect reasons(read(lines[..each(0..6)])).has("the log stops before the run's end")
  expect reasons(read(lines[1..])) == ["the log has no beginning"]
  expect reasons(read(lines.filter(line => not line.contains("end"))))
    == ["the log stops before the run's end"]
}

const short_run =
  "0 runner begin 7 x\n0 v1.1 start\n10 v1.1 enter dock\n90 v1.1 end gone\n99 runner finish"

test "lines before the run's beginning, or after its end, are one doubt" {
  extra = "99 v2.1 start\n99 v2.1 end gone"
  expect read("{extra}\n{short_run}".lines()).doubts
    == [Doubt { reason: "the log has lines before the run's beginning", line: 3 }]
  expect read("{short_run}\n{each(extra, "99 runner finish")}".lines()).doubts
    == [Doubt { reason: "the log goes on after the run's end", line: 6 }]
}

test "a record among the cover text at the top is a doubt, at the beginning" {
  history = read("Build 4\n0 runner note early\n\n{short_run}".lines())
  expect history.doubts
    == [Doubt { reason: "the log has lines before the run's beginning", line: 4 }]
  expect history.cover_line_count == 2
}

test "a log with no beginning has cover text only at its bottom, and its doubts stay in order" {
  history = read("Build 4\n5 v1.1 enter dock\nnonsense\n9 runner finish\nSigned off".lines())
  expect history.cover_line_count == 1
  expect history.doubts == [
    Doubt { reason: "a line can't be read", line: 1 },
    Doubt { reason: "v1.1 has a line with no start before it", line: 2 },
    Doubt { reason: "a line can't be read", line: 3 },
    Doubt { reason: "the log has no beginning", line: none },
    Doubt { reason: "the log stops before the run's end", line: 4 },
  ]
}

test "cover text needn't be UTF-8" {
  var reader = Reader.new(docks)
  reader.add_line(['Z', 0xfc, 'r', 'i', 'c', 'h'], has_ending: true)
  for line in short_run.lines() { reader.add_line(line, has_ending: true) }
  reader.add_line([0xff, 0], has_ending: false)
  history = reader.close()
  expect history.doubts.is_empty() and history.cover_line_count == 2
}

test "a record among the cover text at the bottom is a doubt, at that record" {
  history = read("{short_run}\nSigned off\n\n99 runner note late\nAnn".lines())
  expect history.doubts == [Doubt { reason: "the log goes on after the run's end", line: 8 }]
  expect history.cover_line_count == 3
}

test "a log that stops early is marked at its last line, and not in its cover text" {
  expect read("{short_run.replace("end gone", "note a")}\nSigned off".lines()).doubts
    == [Doubt { reason: "the log stops before the run's end", line: 5 }]
}

test "text between two runs is cover text, but not text inside the second" {
  history = read("{short_run}\nSigned off\n0 runner begin 8 x\nnonsense".lines())
  expect history.cover_line_count == 1
  expect history.doubts == [
    Doubt { reason: "the log holds more than one run", line: 7 },
    Doubt { reason: "a line can't be read", line: 8 },
    Doubt { reason: "the log goes on after the run's end", line: 7 },
  ]
}

test "an entry in a log that's cut short is still a stay" {
  expect read(["10 v1.1 enter dock"]).stays.size == 1
}

test "a run in which nothing moved is in doubt" {
  expect reasons(read_run("5 v1.1 note idle"))
    == ["no vehicle entered a zone, so nothing was tried"]
}

test "a pause of what isn't running, or a resume of what isn't paused, is a doubt at that line" {
  (lines, reason) = each(
    ("20 v2.1 note a\n21 v2.1 pause\n22 v2.1 pause", "was paused when it wasn't running"),
    ("20 v2.1 note a\n21 v2.1 kill\n22 v2.1 pause", "was paused when it wasn't running"),
    ("20 v2.1 pause\n21 v2.1 kill\n22 v2.1 pause", "was paused when it wasn't running"),
    ("20 v2.1 note a\n21 v1.1 pause\n22 v2.1 resume", "was resumed when it wasn't paused"),
    ("20 v2.1 pause\n21 v2.1 resume\n22 v2.1 resume", "was resumed when it wasn't paused"),
    ("20 v2.1 pause\n21 v2.1 kill\n22 v2.1 resume", "was resumed when it wasn't paused"),
    ("20 v2.1 note a\n22 v2.1 pause\n21 v2.1 resume", "was resumed when it wasn't paused"),
  )
  process = each("v2.1", "controller.1")
  life = "15 v2.1 start\n{lines}\n30 v2.1 end gone".replace("v2.1", process)
  expect read_run("10 v1.1 enter dock\n{life}").doubts
    == [Doubt { reason: "{process} {reason}", line: 7 }]
}

test "a pause or a resume that's a doubt neither begins nor ends a pause" {
  (lines, doubted) = each(
    ("20 v1.1 pause\n21 v1.1 pause\n22 v1.1 resume\n23 v1.1 resume", [5, 7]),
    ("20 v1.1 kill\n21 v1.1 pause\n22 v1.1 resume", [5, 6]),
  )
  expect read_run("10 v1.1 enter dock\n{lines}").doubts.filter_map(doubt => doubt.line) == doubted
}

test "a pause ends at its process's end" {
  lines = "10 v1.1 enter dock\n20 v2.1 start\n25 v2.1 pause\n30 v2.1 end gone"
  expect reasons(read_run(lines)).is_empty()
  expect reasons(read_run("{lines}\n40 v2.1 resume"))
    == ["v2.1 has a line after its end", "v2.1 was resumed when it wasn't paused"]
}

test "a frozen vehicle stays where it is, and its own lines still count" {
  expect stays("10 v1.1 enter dock\n20 v1.1 pause\n30 v1.1 resume\n40 v1.1 exit dock") == [(10, 40)]
  expect stays("10 v1.1 enter dock\n20 v1.1 pause\n30 v1.1 kill") == [(10, 30)]
  expect stays("10 v1.1 pause\n20 v1.1 enter dock\n30 v1.1 exit dock\n40 v1.1 resume") == [(20, 30)]
}
