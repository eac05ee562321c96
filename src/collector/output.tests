import records/events { VehicleId }
import records/floor as floors

fn lanes() -> Floor { floors.parse("A1 0 0 4 4\nA1-east 3 0 9 4") }

// The log of a vehicle that starts at time 10, writes these chunks by 50, and has ended by 60.
fn logged(stream: Stream, chunks: [Str], was_killed: Bool = false) -> Text {
  floor = lanes()
  var output = Output.new(:vehicle(VehicleId { number: 1, life: 2 }), 10), records = List<Record>()
  for chunk in chunks {
    records.append(output.add(stream, copy chunk.bytes, 50, floor))
  }

  records.append(output.finish(was_killed, 60, floor))
  records.map(record => record.line(floor)).join("")
}

test "events keep their own times, wherever the chunks end" {
  text = "10 enter A1-east\r\n\n50 exit A1-east\n"
  cut = each(0..text.size)
  expect logged(:output, [text[..cut], text[cut..]])
    == "10 v1.2 enter A1-east\n50 v1.2 exit A1-east\n"
}

test "standard error is kept as notes, and never taken for events" {
  expect logged(:error, ["20 enter A1\nbye"]) == "50 v1.2 note 20 enter A1\n60 v1.2 note bye\n"
}

test "an unfinished last line is an event, unless a kill may have cut it" {
  expect logged(:output, ["20 enter A1"]) == "20 v1.2 enter A1\n"
  expect logged(:output, ["20 enter A1"], was_killed: true)
    == "60 v1.2 note cut short: 20 enter A1\n"
}

test "a line that isn't one of the child's own events is trouble" {
  line = each("hello", "enter A1", "20 enter B1", "20 kill", "20 stop", "20 grant v1.2 1 A1 90")
  expect logged(:output, ["{line}\n"])
    == "50 v1.2 trouble wrote a line that isn't an event: {line}\n"
}

test "a time from before the child started, or from the future, is trouble" {
  expect logged(:output, ["{each(9, 51)} enter A1\n"])
    .starts_with("50 v1.2 trouble isn't using the monotonic clock")
}
