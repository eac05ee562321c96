// Turns what one child writes into records for the run's log.
import children { Stream }
import streams { LineReader }
import system
import records/events { Record, Source, Time }
import records/floor { Floor }

pub type Output {
  pub readonly source: Source,
  started: Time,
  events: LineReader,
  notes: LineReader,
}

pub fn Output.new(source: Source, started: Time) -> Output {
  Output {
    source,
    started,
    events: LineReader.new(system.no_limit),
    notes: LineReader.new(system.no_limit),
  }
}

// Takes a chunk that was read by `now`, and returns a record for each line that it completes.
pub fn Output.add(
  edit self,
  stream: Stream,
  take bytes: List<u8>,
  now: Time,
  floor: Floor,
) -> List<Record> {
  @read_lines(stream, bytes, false)
    .map(line => if stream == :output { @event(line, now, floor) } else { @note(line, now) })
}

// Returns what the child wrote after its last line endings.
pub fn Output.finish(edit self, was_killed: Bool, now: Time, floor: Floor) -> List<Record> {
  // A kill can cut a line anywhere, and "enter A1" may be the start of "enter A1-east". A child
  // logs before it acts, so nothing has come of such a line.
  last = @read_lines(:output, [], true).map(line => {
    if was_killed { @note("cut short: {line}", now) } else { @event(line, now, floor) }
  })

  last + @read_lines(:error, [], true).map(line => @note(line, now))
}

fn Output.read_lines(
  edit self,
  stream: Stream,
  take bytes: List<u8>,
  has_ended: Bool,
) -> List<Text> {
  edit reader = if stream == :output { @events } else { @notes }
  var lines = List<Text>()
  while reader.next_from_buffer(edit bytes, has_ended) catch _ { panic("lines have no limit") } {
    line = reader.line().utf8_lossy()
    if not line.is_blank() { lines.push(line) }
  }

  lines
}

fn Output.note(self, line: Str, now: Time) -> Record {
  Record { at: now, source: @source, event: :note(line) }
}

// A line that isn't an event is never skipped, since it may have been meant as a grant.
fn Output.event(self, line: Str, now: Time, floor: Floor) -> Record {
  trouble = Record {
    at: now,
    source: @source,
    event: :trouble("wrote a line that isn't an event: {line}"),
  }

  (time, some(rest)) = line.cut(' ') else return trouble
  at = events.parse_time(time) else return trouble
  event = events.parse_child_event(rest, @source, floor) else return trouble

  // Times from another clock would hide conflicts, or invent them.
  if not (@started <= at <= now) {
    return Record {
      ..trouble,
      event: :trouble("isn't using the monotonic clock, in microseconds: {line}"),
    }
  }

  Record { at, source: @source, event }
}
