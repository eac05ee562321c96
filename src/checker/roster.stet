// Follows each process from its start to its end. The other modules ask it whether a process has
// been killed, halted or seen to end.
import records/events { Entry, Source, Time }
import ./marks { Mark }

pub table Problem | text: Str {
  no_start        | "has a line with no start before it"
  second_start    | "was started twice"
  after_end       | "has a line after its end"
  too_early       | "has a line that's timed before its start"
  too_late        | "has a line that's timed after its end"
}

// Here and in the other modules, a `log` is the entries so far, in the order of their lines.
pub spec fn has_ended(log: [Entry], source: Source) -> Bool {
  any entry in log { entry.source == source and entry.event is :end(_) }
}

pub spec fn was_killed(log: [Entry], source: Source) -> Bool {
  any entry in log { entry.source == source and entry.event is :kill }
}

// A process is halted by its first `kill` or `stop` line.
pub spec fn halted_at(log: [Entry], source: Source) -> Time? {
  last = log.last() else return none
  earlier = halted_at(log[..log.size - 1], source)
  if earlier is none and last.source == source and last.event is :kill | :stop { return last.at }
  earlier
}

// The rule: a process's first line is its only start, and nothing follows its end. No line is timed
// before that start or after that end. The runner logs the start before anything that the process
// says, and the end after all of it, so a line outside them shows a damaged log.
pub spec fn is_within_life(log: [Entry], next: Entry) -> Bool {
  next.source == :runner
    or ((next.event is :start) == (every entry in log { entry.source != next.source })
      and not has_ended(log, next.source)
      and every entry in log {
        if entry.source == next.source and (entry.event is :start or next.event is :end(_)) {
          entry.at <= next.at
        }
      })
}

pub spec fn has_every_end(log: [Entry]) -> Bool {
  every entry in log { entry.source == :runner or has_ended(log, entry.source) }
}

// What one process's lines say of it. Only a damaged log kills or stops a process twice, so
// otherwise a `last_kill` is the same line as the `first_halt`.
data Life {
  started: Time = 0,
  // The greatest time on any of its lines.
  latest: Time = 0,
  // Its first `kill` or `stop` line, where a stay with no exit ends.
  first_halt: Mark? = none,
  // Its last `kill` line, which is the one that a report shows.
  last_kill: Mark? = none,
  has_ended: Bool = false,
}

spec fn Life.is_of(self, source: Source, log: [Entry]) -> Bool {
  @has_ended == has_ended(log, source)
    and (@last_kill is not none) == was_killed(log, source)
    and (every entry in log {
      if entry.source == source {
        entry.at <= @latest and (entry.event is not :start or entry.at <= @started)
      }
    })
    and (any entry in log { entry.source == source and entry.at == @latest })
    and (@started == 0 or any entry in log {
      entry.source == source and entry.event is :start and entry.at == @started
    })
}

pub type Roster {
  // The runner has one too, though it has no start or end.
  lives: Map<Source, Life> = Map(),
  pub readonly log: ProofOnly<List<Entry>> = proof_only([]),
}
  claim every entry in @log { @lives.has(entry.source) }
  claim every source, life in @lives { life.is_of(source, @log) }
  claim every source: Source {
    @lives.get(source)?.first_halt?.at == halted_at(@log, source)
  }

pub fn Roster.new() -> Roster {
  claim result.log.is_empty()

  Roster {}
}

// Takes each entry of the log in turn, and returns what's wrong with it, if anything.
pub fn Roster.add(edit self, entry: Entry, line: Int) -> Problem? {
  claim @log == old @log + [entry]
  claim (result is none) == is_within_life(old @log, entry)
  claim (result == :after_end) == (entry.source != :runner and has_ended(old @log, entry.source))

  @log = proof_only(@log + [entry])
  if edit @lives.get(entry.source) is some(life) {
    problem = life.problem_with(entry)
    life.add(entry, line)
    return problem
  }

  @lives.get_or_insert(entry.source, Life {}).add(entry, line)
  if entry.event is :start or entry.source == :runner { none } else { :no_start }
}

fn Life.problem_with(self, entry: Entry) -> Problem? {
  if entry.source == :runner { return none }
  if @has_ended { return :after_end }
  if entry.event is :start { return :second_start }
  if entry.at < @started { return :too_early }
  if entry.event is :end(_) and entry.at < @latest { return :too_late }
  none
}

fn Life.add(edit self, entry: Entry, line: Int) {
  mark = Mark { at: entry.at, line }
  @latest = max(@latest, entry.at)
  if entry.event is :start { @started = max(@started, entry.at) }
  if entry.event is :kill | :stop and @first_halt is none { @first_halt = mark }
  if entry.event is :kill { @last_kill = mark }
  if entry.event is :end(_) { @has_ended = true }
}

pub fn Roster.first_halt(self, source: Source) -> Mark? {
  claim result?.at == halted_at(@log, source)

  @lives.get(source)?.first_halt
}

pub fn Roster.last_kill(self, source: Source) -> Mark? { @lives.get(source)?.last_kill }

pub fn Roster.has_kill(self, source: Source) -> Bool {
  claim result == was_killed(@log, source)

  @last_kill(source) is not none
}

pub fn Roster.has_end(self, source: Source) -> Bool {
  claim result == has_ended(@log, source)

  @lives.get(source) is some(life) and life.has_ended
}

pub fn Roster.have_all_ended(self) -> Bool {
  claim result == has_every_end(@log)

  @lives.all((source, life) => source == :runner or life.has_ended)
}

// How many processes of each kind were killed. One with several `kill` lines counts once.
pub data KillCounts { vehicles: Int = 0, controllers: Int = 0 }

pub fn Roster.kill_counts(self) -> KillCounts {
  var counts = KillCounts {}
  for source, life in @lives {
    if life.last_kill is none { continue }
    if source is :vehicle(_) { counts.vehicles += 1 } else { counts.controllers += 1 }
  }

  counts
}
