// Compares the times of the run's beginning and finish with those of its processes.
import records/events { Entry }

// The rule: no `begin` is timed after a start below it, and no `finish` before an end above it.
pub spec fn is_within_run(log: [Entry], next: Entry) -> Bool {
  every entry in log {
    if (entry.event, next.event) is (:begin(_, _), :start) | (:end(_), :finish) {
      entry.at <= next.at
    }
  }
}
