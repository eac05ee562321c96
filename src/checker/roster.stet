// Follows each process from its start to its end. The runner logs the start before anything that
// the process says, and the end after all of it, so a line outside them shows a damaged log.
import records/events { Entry, Source, Time }

pub table Problem | text: Str {
  no_start        | "has a line with no start before it"
  second_start    | "was started twice"
  after_end       | "has a line after its end"
  too_early       | "has a line that's timed before its start"
  too_late        | "has a line that's timed after its end"
}

// `latest` is the greatest time on any of its lines.
data Life { started: Time = 0, latest: Time = 0, has_ended: Bool = false }

pub type Roster { lives: Map<Source, Life> = Map() }

pub fn Roster.new() -> Roster { Roster {} }

// Takes each entry of the log in turn, and returns what's wrong with it, if anything.
pub fn Roster.add(edit self, entry: Entry) -> Problem? {
  if entry.source == :runner { return none }

  if edit @lives.get(entry.source) is some(life) {
    problem = life.problem_with(entry)
    life = life.after(entry)
    return problem
  }

  @lives[entry.source] = Life {}.after(entry)
  if entry.event is :start { none } else { :no_start }
}

fn Life.problem_with(self, entry: Entry) -> Problem? {
  if @has_ended { return :after_end }
  if entry.event is :start { return :second_start }
  if entry.at < @started { return :too_early }
  if entry.event is :end(_) and entry.at < @latest { return :too_late }
  none
}

fn Life.after(self, entry: Entry) -> Life {
  Life {
    started: if entry.event is :start { max(@started, entry.at) } else { @started },
    latest: max(@latest, entry.at),
    has_ended: @has_ended or entry.event is :end(_),
  }
}

pub fn Roster.have_all_ended(self) -> Bool { @lives.all((_, life) => life.has_ended) }
