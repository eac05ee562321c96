// Works out how long the floor has stood still, by the times at which vehicles entered zones. Those
// can be read late, and out of order.
import chaos/schedule { Span }
import records/events { Record, Time }

// Some vehicle entered a zone after `from`, and no more than `limit` after it.
spec fn has_entry_within(log: [Record], from: Int, limit: Span) -> Bool {
  any record in log {
    record.event is :enter(_) and from < record.at <= from + limit.micros()
  }
}

pub type IdleTimer {
  pub readonly began: Time,
  pub readonly limit: Span,
  // The floor is known to have kept moving until this time.
  moving_until: Time,
  // The entries that may be later than that.
  pending: List<Time> = [],
  pub readonly log: ProofOnly<List<Record>> = proof_only([]),
}
  claim @began <= @moving_until
  claim every from in @began..@moving_until { has_entry_within(@log, from, @limit) }
  claim every record in @log {
    if record.event is :enter(_) { record.at <= @moving_until or @pending.has(record.at) }
  }
  claim every at in @pending {
    any record in @log { record.event is :enter(_) and record.at == at }
  }

// The rule: between the run's beginning and `now`, more than the limit passed with no entry.
spec fn IdleTimer.stood_still_by(self, now: Int) -> Bool {
  any from in @began..now - @limit.micros() { not has_entry_within(@log, from, @limit) }
}

pub fn IdleTimer.new(began: Time, limit: Span) -> IdleTimer {
  claim result.began == began and result.limit == limit and result.log.is_empty()

  IdleTimer { began, limit, moving_until: began }
}

// Takes each line of the log in turn.
pub fn IdleTimer.add(edit self, record: Record) {
  claim @log == old @log + [record] and @began == old @began and @limit == old @limit

  @log = proof_only(@log + [record])
  if record.event is :enter(_) { @pending.push(record.at) }
}

// The last instant at which the floor hasn't yet stood still for too long, by the lines so far. An
// entry that comes after it doesn't move it, until others fill the gap.
pub fn IdleTimer.deadline(edit self) -> Int {
  claim @log == old @log and @began == old @began and @limit == old @limit
  claim every now: Int { (now > result) == @stood_still_by(now) }

  var until = @moving_until
  @pending.sort()
  for index, at in @pending {
    // The entries are in order, so once one lies beyond a gap, the rest do too.
    invariant every done in @pending[..index] { done <= until or done > until + @limit.micros() }

    if until < at <= until + @limit.micros() { until = at }
  }

  prove not has_entry_within(@log, until, @limit)
  @moving_until = until
  @pending.retain(at => at > until)
  until + @limit.micros()
}
