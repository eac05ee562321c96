// Follows each process from its start to its end. The other modules ask it whether a process has
// been killed, halted or seen to end.
import records/events { Record, Source, Time }
import ./marks { Mark }

pub table Problem | text: Str {
  no_start        | "has a line with no start before it"
  second_start    | "was started twice"
  after_end       | "has a line after its end"
  too_early       | "has a line that's timed before its start"
  too_late        | "has a line that's timed after its end"
}

// Here and in the other modules, a `log` is the records so far, in the order of their lines.
pub spec fn has_ended(log: [Record], source: Source) -> Bool {
  any record in log { record.source == source and record.event is :end(_) }
}

pub spec fn was_killed(log: [Record], source: Source) -> Bool {
  any record in log { record.source == source and record.event is :kill }
}

// A process is halted by its first `kill` or `stop` line.
pub spec fn halted_at(log: [Record], source: Source) -> Time? {
  last = log.last() else return none
  earlier = halted_at(log[..log.size - 1], source)
  if earlier is none and last.source == source and last.event is :kill | :stop { return last.at }
  earlier
}

// The rule: a process's first line is its only start, and nothing follows its end. No line is timed
// before that start or after that end. The runner logs the start before anything that the process
// says, and the end after all of it, so a line outside them shows a damaged log.
pub spec fn is_within_life(log: [Record], next: Record) -> Bool {
  next.source == :runner
    or ((next.event is :start) == (every record in log { record.source != next.source })
      and not has_ended(log, next.source)
      and every record in log {
        if record.source == next.source and (record.event is :start or next.event is :end(_)) {
          record.at <= next.at
        }
      })
}

pub spec fn has_every_end(log: [Record]) -> Bool {
  every record in log { record.source == :runner or has_ended(log, record.source) }
}

// What one process's lines say of it. Only a damaged log kills or stops a process twice, so
// otherwise a `last_kill` is the same line as the `first_halt`.
data Life {
  started: Time = 0,
  // The greatest time on any of its lines.
  latest: Time = 0,
  // Its first `kill` or `stop` line, where a stay with no exit ends.
  first_halt: Mark? = none,
  // Its last `kill` line, which is the one that a report shows.
  last_kill: Mark? = none,
  has_ended: Bool = false,
}

spec fn Life.is_of(self, source: Source, log: [Record]) -> Bool {
  @has_ended == has_ended(log, source)
    and (@last_kill is not none) == was_killed(log, source)
    and (every record in log {
      if record.source == source {
        record.at <= @latest and (record.event is not :start or record.at <= @started)
      }
    })
    and (any record in log { record.source == source and record.at == @latest })
    and (@started == 0 or any record in log {
      record.source == source and record.event is :start and record.at == @started
    })
}

pub type Roster {
  // The runner has one too, though it has no start or end.
  lives: Map<Source, Life> = Map(),
  pub readonly log: ProofOnly<List<Record>> = proof_only([]),
}
  claim every record in @log { @lives.has(record.source) }
  claim every source, life in @lives { life.is_of(source, @log) }
  claim every source: Source {
    @lives.get(source)?.first_halt?.at == halted_at(@log, source)
  }

pub fn Roster.new() -> Roster {
  claim result.log.is_empty()

  Roster {}
}

// Takes each record of the log in turn, and returns what's wrong with it, if anything.
pub fn Roster.add(edit self, record: Record, line: Int) -> Problem? {
  claim @log == old @log + [record]
  claim (result is none) == is_within_life(old @log, record)
  claim (result == :after_end) == (record.source != :runner and has_ended(old @log, record.source))

  @log = proof_only(@log + [record])
  if edit @lives.get(record.source) is some(life) {
    problem = life.problem_with(record)
    life.add(record, line)
    return problem
  }

  @lives.get_or_insert(record.source, Life {}).add(record, line)
  if record.event is :start or record.source == :runner { none } else { :no_start }
}

fn Life.problem_with(self, record: Record) -> Problem? {
  if record.source == :runner { return none }
  if @has_ended { return :after_end }
  if record.event is :start { return :second_start }
  if record.at < @started { return :too_early }
  if record.event is :end(_) and record.at < @latest { return :too_late }
  none
}

fn Life.add(edit self, record: Record, line: Int) {
  mark = Mark { at: record.at, line }
  @latest = max(@latest, record.at)
  if record.event is :start { @started = max(@started, record.at) }
  if record.event is :kill | :stop and @first_halt is none { @first_halt = mark }
  if record.event is :kill { @last_kill = mark }
  if record.event is :end(_) { @has_ended = true }
}

pub fn Roster.first_halt(self, source: Source) -> Mark? {
  claim result?.at == halted_at(@log, source)

  @lives.get(source)?.first_halt
}

pub fn Roster.last_kill(self, source: Source) -> Mark? { @lives.get(source)?.last_kill }

pub fn Roster.has_kill(self, source: Source) -> Bool {
  claim result == was_killed(@log, source)

  @last_kill(source) is not none
}

pub fn Roster.has_end(self, source: Source) -> Bool {
  claim result == has_ended(@log, source)

  @lives.get(source) is some(life) and life.has_ended
}

pub fn Roster.have_all_ended(self) -> Bool {
  claim result == has_every_end(@log)

  @lives.all((source, life) => source == :runner or life.has_ended)
}

// How many processes of each kind were killed. One with several `kill` lines counts once.
pub data KillCounts { vehicles: Int = 0, controllers: Int = 0 }

pub fn Roster.kill_counts(self) -> KillCounts {
  var counts = KillCounts {}
  for source, life in @lives {
    if life.last_kill is none { continue }
    if source is :vehicle(_) { counts.vehicles += 1 } else { counts.controllers += 1 }
  }

  counts
}
