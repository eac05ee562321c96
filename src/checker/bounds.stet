// Compares the times of the run's beginning and finish with those of its processes.
import records/events { Record, Time }
import ./doubts { Doubt }
import ./marks { Mark }

// The rule: no `begin` is timed after a start below it, and no `finish` before an end above it.
pub spec fn is_within_run(log: [Record], next: Record) -> Bool {
  every record in log {
    if (record.event, next.event) is (:begin(_, _), :start) | (:end(_), :finish) {
      record.at <= next.at
    }
  }
}

pub spec fn is_all_within_run(log: [Record]) -> Bool {
  last = log.last() else return true
  is_all_within_run(log[..log.size - 1]) and is_within_run(log[..log.size - 1], last)
}

pub type Bounds {
  // A `begin` is only doubted once, however many starts are timed before it.
  undoubted_begins: List<Mark> = [],
  latest_end: Time = 0,
  pub readonly log: ProofOnly<List<Record>> = proof_only([]),
}
  claim every begin in @undoubted_begins {
    any record in @log { record.event is :begin(_, _) and record.at == begin.at }
  }
  claim every record in @log {
    if record.event is :begin(_, _) and is_all_within_run(@log) {
      any begin in @undoubted_begins { begin.at == record.at }
    }
  }
  claim every record in @log {
    if record.event is :end(_) { record.at <= @latest_end }
  }
  claim @latest_end == 0
    or any record in @log { record.event is :end(_) and record.at == @latest_end }

pub fn Bounds.new() -> Bounds {
  claim result.log.is_empty()

  Bounds {}
}

// Takes each record of the log in turn, and returns the doubts that it raises. Those of a `start`
// are about the `begin` lines above it.
pub fn Bounds.add(edit self, record: Record, line: Int) -> List<Doubt> {
  claim @log == old @log + [record]
  claim if is_all_within_run(old @log) { result.is_empty() == is_within_run(old @log, record) }

  @log = proof_only(@log + [record])
  match record.event {
    :begin(_, _) => @undoubted_begins.push(Mark { at: record.at, line })
    :start => {
      late = @undoubted_begins.filter(begin => begin.at > record.at)
      @undoubted_begins.retain(begin => begin.at <= record.at)
      return late.map(begin => Doubt { reason: "the run begins too late", line: begin.line })
    }
    :end(_) => @latest_end = max(@latest_end, record.at)
    :finish => if record.at < @latest_end {
      return [Doubt { reason: "the run finishes too early", line }]
    }
    else => {}
  }

  []
}
