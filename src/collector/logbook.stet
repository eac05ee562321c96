// The run's log file.
import io
import chaos/schedule { Span }
import records/events { Event, Record, Source }
import records/floor { Floor }
import ./idle { IdleTimer }

// A grant that lasts for more leases than this probably has its expiry in the wrong unit.
const max_leases = 100

// What the children have to keep to, or the run ends early.
pub data Limits { lease: Span, max_idle: Span }

pub type Logbook {
  pub readonly floor: read Floor,
  // The run can no longer be shown to be safe, so there's no point in going on.
  pub readonly has_trouble: Bool = false,
  pub readonly idle: IdleTimer,
  lease: Span,
  has_long_grant: Bool = false,
  file: io.File,
  unwritten: Text = "",
  failure: io.Error? = none,
}
  claim if @has_long_grant { @shows_trouble() }

// The run will end, and its log has a trouble line. The timer is given every record of the log.
spec fn Logbook.shows_trouble(self) -> Bool {
  @has_trouble and any record in @idle.log { record.event is :trouble(_) }
}

fn is_long_grant(record: Record, lease: Span) -> Bool {
  claim result
    == (record.event is :grant(_, _, _, expires) and expires > record.at + 100 * lease.micros())

  :grant(_, _, _, expires) = record.event else return false
  i128(expires - record.at) > i128(lease.micros()) * max_leases
}

// Creates the file, and logs the run's beginning.
pub fn Logbook.begin(path: Path, floor: Floor, seed: u64, options: Str, limits: Limits) -> Logbook {
  file = io.create_new(path, replacing: none)
  at = Clock.monotonic_micros()
  var log = Logbook { floor, idle: IdleTimer.new(at, limits.max_idle), lease: limits.lease, file }
  log.add_all([Record { at, source: :runner, event: :begin(seed, options) }])
  log
}

fn Logbook.write(edit self, record: Record) {
  @unwritten.add(record.line(@floor))
  @idle.add(record)
  if record.event is :trouble(_) { @has_trouble = true }
}

pub fn Logbook.add_all(edit self, records: [Record]) {
  claim if records.any(record => is_long_grant(record, @lease)) {
    @shows_trouble()
  } else {
    @idle.log == old @idle.log + records
  }

  for record in records {
    @write(record)
    if not @has_long_grant and is_long_grant(record, @lease) {
      event: Event = :trouble("granted a zone for more than {max_leases} times --lease")
      @write(Record { at: Clock.monotonic_micros(), source: record.source, event })
      @has_long_grant = true
    }
  }
}

pub fn Logbook.add(edit self, source: Source, event: Event) {
  @add_all([Record { at: Clock.monotonic_micros(), source, event }])
}

// The time after which the floor will have stood still for too long, by what's been logged.
pub fn Logbook.idle_deadline(edit self) -> Int { @idle.deadline() }

// A failure is kept for `close`, since the children have to be stopped first. Nothing is written
// after one, so a log with a hole in it never gets its last line.
pub fn Logbook.flush(edit self) {
  if @failure is none and not @unwritten.is_empty() {
    @file.add(@unwritten) catch e {
      @failure = e
      @has_trouble = true
    }
  }

  @unwritten.clear()
}

pub fn Logbook.close(edit self) {
  @flush()
  if @failure is some(e) { fail e }
  @file.sync()
}
