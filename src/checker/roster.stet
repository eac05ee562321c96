// Follows each process from its start to its end. The runner logs the start before anything that
// the process says, and the end after all of it, so a line outside them shows a damaged log.
import records/events { Entry, Source, Time }

pub table Problem | text: Str {
  no_start        | "has a line with no start before it"
  second_start    | "was started twice"
  after_end       | "has a line after its end"
  too_early       | "has a line that's timed before its start"
  too_late        | "has a line that's timed after its end"
}

// Here and in the other modules, a `log` is the entries so far, in the order of their lines.
pub spec fn has_ended(log: [Entry], source: Source) -> Bool {
  any entry in log { entry.source == source and entry.event is :end(_) }
}

// The rule: a process's first line is its only start, and nothing follows its end. No line is timed
// before that start or after that end.
pub spec fn is_within_life(log: [Entry], next: Entry) -> Bool {
  next.source == :runner
    or ((next.event is :start) == (every entry in log { entry.source != next.source })
      and not has_ended(log, next.source)
      and every entry in log {
        if entry.source == next.source and (entry.event is :start or next.event is :end(_)) {
          entry.at <= next.at
        }
      })
}

pub spec fn has_every_end(log: [Entry]) -> Bool {
  every entry in log { entry.source == :runner or has_ended(log, entry.source) }
}

// `latest` is the greatest time on any of its lines.
data Life { started: Time = 0, latest: Time = 0, has_ended: Bool = false }

spec fn Life.is_of(self, source: Source, log: [Entry]) -> Bool {
  @has_ended == has_ended(log, source)
    and (every entry in log {
      if entry.source == source {
        entry.at <= @latest and (entry.event is not :start or entry.at <= @started)
      }
    })
    and (any entry in log { entry.source == source and entry.at == @latest })
    and (@started == 0 or any entry in log {
      entry.source == source and entry.event is :start and entry.at == @started
    })
}

pub type Roster {
  lives: Map<Source, Life> = Map(),
  pub readonly log: ProofOnly<List<Entry>> = proof_only([]),
}
  claim every entry in @log { entry.source == :runner or @lives.has(entry.source) }
  claim every source, life in @lives { source != :runner and life.is_of(source, @log) }

pub fn Roster.new() -> Roster {
  claim result.log.is_empty()

  Roster {}
}

// Takes each entry of the log in turn, and returns what's wrong with it, if anything.
pub fn Roster.add(edit self, entry: Entry) -> Problem? {
  claim @log == old @log + [entry]
  claim (result is none) == is_within_life(old @log, entry)
  claim (result == :after_end) == (entry.source != :runner and has_ended(old @log, entry.source))

  @log = proof_only(@log + [entry])
  if entry.source == :runner { return none }

  if edit @lives.get(entry.source) is some(life) {
    problem = life.problem_with(entry)
    life = life.after(entry)
    return problem
  }

  @lives[entry.source] = Life {}.after(entry)
  if entry.event is :start { none } else { :no_start }
}

fn Life.problem_with(self, entry: Entry) -> Problem? {
  if @has_ended { return :after_end }
  if entry.event is :start { return :second_start }
  if entry.at < @started { return :too_early }
  if entry.event is :end(_) and entry.at < @latest { return :too_late }
  none
}

fn Life.after(self, entry: Entry) -> Life {
  Life {
    started: if entry.event is :start { max(@started, entry.at) } else { @started },
    latest: max(@latest, entry.at),
    has_ended: @has_ended or entry.event is :end(_),
  }
}

pub fn Roster.have_all_ended(self) -> Bool {
  claim result == has_every_end(@log)

  @lives.all((_, life) => life.has_ended)
}
