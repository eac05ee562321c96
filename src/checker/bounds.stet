// Compares the times of the run's beginning and finish with those of its processes.
import records/events { Entry, Time }
import ./doubts { Doubt }
import ./marks { Mark }

// The rule: no `begin` is timed after a start below it, and no `finish` before an end above it.
pub spec fn is_within_run(log: [Entry], next: Entry) -> Bool {
  every entry in log {
    if (entry.event, next.event) is (:begin(_, _), :start) | (:end(_), :finish) {
      entry.at <= next.at
    }
  }
}

pub spec fn is_all_within_run(log: [Entry]) -> Bool {
  last = log.last() else return true
  is_all_within_run(log[..log.size - 1]) and is_within_run(log[..log.size - 1], last)
}

pub type Bounds {
  // A `begin` is only doubted once, however many starts are timed before it.
  undoubted_begins: List<Mark> = [],
  latest_end: Time = 0,
  pub readonly log: ProofOnly<List<Entry>> = proof_only([]),
}
  claim every begin in @undoubted_begins {
    any entry in @log { entry.event is :begin(_, _) and entry.at == begin.at }
  }
  claim every entry in @log {
    if entry.event is :begin(_, _) and is_all_within_run(@log) {
      any begin in @undoubted_begins { begin.at == entry.at }
    }
  }
  claim every entry in @log {
    if entry.event is :end(_) { entry.at <= @latest_end }
  }
  claim @latest_end == 0 or any entry in @log { entry.event is :end(_) and entry.at == @latest_end }

pub fn Bounds.new() -> Bounds {
  claim result.log.is_empty()

  Bounds {}
}

// Takes each entry of the log in turn, and returns the doubts that it raises. Those of a `start`
// are about the `begin` lines above it.
pub fn Bounds.add(edit self, entry: Entry, line: Int) -> List<Doubt> {
  claim @log == old @log + [entry]
  claim if is_all_within_run(old @log) { result.is_empty() == is_within_run(old @log, entry) }

  @log = proof_only(@log + [entry])
  match entry.event {
    :begin(_, _) => @undoubted_begins.push(Mark { at: entry.at, line })
    :start => {
      late = @undoubted_begins.filter(begin => begin.at > entry.at)
      @undoubted_begins.retain(begin => begin.at <= entry.at)
      return late.map(begin => Doubt { reason: "the run begins too late", line: begin.line })
    }
    :end(_) => @latest_end = max(@latest_end, entry.at)
    :finish => if entry.at < @latest_end {
      return [Doubt { reason: "the run finishes too early", line }]
    }
    else => {}
  }

  []
}
