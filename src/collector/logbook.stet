// The run's log file.
import io
import records/events { Entry, Event, Source }
import records/floor { Floor }

pub type Logbook {
  pub readonly floor: read Floor,
  // The run can no longer be shown to be safe, so there's no point in going on.
  pub readonly has_trouble: Bool = false,
  file: io.File,
  unwritten: Text = "",
  failure: io.Error? = none,
}

pub fn Logbook.create(path: Path, floor: Floor) -> Logbook {
  Logbook { floor, file: io.create_new(path, replacing: none) }
}

pub fn Logbook.add_all(edit self, entries: [Entry]) {
  for entry in entries {
    @unwritten.add(entry.line(@floor))
    if entry.event is :trouble(_) { @has_trouble = true }
  }
}

pub fn Logbook.add(edit self, source: Source, event: Event) {
  @add_all([Entry { at: Clock.monotonic_micros(), source, event }])
}

// A failure is kept for `close`, since the children have to be stopped first. Nothing is written
// after one, so a log with a hole in it never gets its last line.
pub fn Logbook.flush(edit self) {
  if @failure is none and not @unwritten.is_empty() {
    @file.add(@unwritten) catch e {
      @failure = e
      @has_trouble = true
    }
  }

  @unwritten.clear()
}

pub fn Logbook.close(edit self) {
  @flush()
  if @failure is some(e) { fail e }
  @file.sync()
}
