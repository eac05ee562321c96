// The run's log file.
import io
import chaos/schedule { Span }
import records/events { Entry, Event, Source }
import records/floor { Floor }
import ./idle { IdleTimer }

pub type Logbook {
  pub readonly floor: read Floor,
  // The run can no longer be shown to be safe, so there's no point in going on.
  pub readonly has_trouble: Bool = false,
  pub readonly idle: IdleTimer,
  file: io.File,
  unwritten: Text = "",
  failure: io.Error? = none,
}

// Creates the file, and logs the run's beginning.
pub fn Logbook.begin(path: Path, floor: Floor, seed: u64, options: Str, max_idle: Span) -> Logbook {
  file = io.create_new(path, replacing: none)
  at = Clock.monotonic_micros()
  var log = Logbook { floor, idle: IdleTimer.new(at, max_idle), file }
  log.add_all([Entry { at, source: :runner, event: :begin(seed, options) }])
  log
}

pub fn Logbook.add_all(edit self, entries: [Entry]) {
  for entry in entries {
    @unwritten.add(entry.line(@floor))
    @idle.add(entry)
    if entry.event is :trouble(_) { @has_trouble = true }
  }
}

pub fn Logbook.add(edit self, source: Source, event: Event) {
  @add_all([Entry { at: Clock.monotonic_micros(), source, event }])
}

// The time after which the floor will have stood still for too long, by what's been logged.
pub fn Logbook.idle_deadline(edit self) -> Int { @idle.deadline() }

// A failure is kept for `close`, since the children have to be stopped first. Nothing is written
// after one, so a log with a hole in it never gets its last line.
pub fn Logbook.flush(edit self) {
  if @failure is none and not @unwritten.is_empty() {
    @file.add(@unwritten) catch e {
      @failure = e
      @has_trouble = true
    }
  }

  @unwritten.clear()
}

pub fn Logbook.close(edit self) {
  @flush()
  if @failure is some(e) { fail e }
  @file.sync()
}
