// Follows the processes as they're frozen and thawed. No hold or stay depends on this.
import records/events { Record, Source, Time, VehicleId }
import ./marks { Mark }
import ./roster { Roster, was_killed }

// `to` is none if the log never ends the pause.
pub data Pause { source: Source, from: Mark, to: Mark? }

pub table Problem | text: Str {
  not_running     | "was paused when it wasn't running"
  not_paused      | "was resumed when it wasn't paused"
}

// When the process's pause began, if it's in one.
spec fn paused_since(log: [Record], source: Source) -> Time? {
  last = log.last() else return none
  earlier = log[..log.size - 1]
  since = paused_since(earlier, source)
  if last.source != source { return since }
  match last.event {
    :pause => if since is none and not was_killed(earlier, source) { last.at } else { since }
    :resume => if since is some(from) and from <= last.at { none } else { since }
    :kill | :end(_) => none
    else => since
  }
}

// The rule: a process is paused only if it's neither paused nor killed, and resumed only if it was
// paused by then.
pub spec fn is_possible_pause_or_resume(log: [Record], next: Record) -> Bool {
  match next.event {
    :pause => paused_since(log, next.source) is none and not was_killed(log, next.source)
    :resume => paused_since(log, next.source) is some(from) and from <= next.at
    else => true
  }
}

pub type PauseTracker {
  // How many `pause` lines there are, including those that are doubts.
  pub readonly vehicle_lines: Int = 0,
  pub readonly controller_lines: Int = 0,
  paused: Map<Source, Mark> = Map(),
  ended: List<Pause> = [],
  pub readonly log: ProofOnly<List<Record>> = proof_only([]),
}
  claim every source: Source { @paused.get(source)?.at == paused_since(@log, source) }

pub fn PauseTracker.new() -> PauseTracker {
  claim result.log.is_empty()

  PauseTracker {}
}

// Takes each record of the log in turn, and returns what's wrong with it, if anything. `roster` has
// the lines above it.
pub fn PauseTracker.add(edit self, record: Record, line: Int, roster: Roster) -> Problem? {
  proved require roster.log == @log
  claim @log == old @log + [record]
  claim (result is none) == is_possible_pause_or_resume(old @log, record)

  @log = proof_only(@log + [record])
  Record { at, source, event } = record
  match event {
    :pause => {
      if source is :vehicle(_) { @vehicle_lines += 1 } else { @controller_lines += 1 }
      if @paused.has(source) or roster.has_kill(source) { return :not_running }
      @paused[source] = Mark { at, line }
    }
    :resume => {
      from = @paused.get(source) else return :not_paused
      if at < from.at { return :not_paused }
    }
    else => {}
  }

  if event is :resume | :kill | :end(_) and @paused.swap_remove(source) is some(from) {
    @ended.push(Pause { source, from, to: Mark { at, line } })
  }

  none
}

// Call this after the last line.
pub fn PauseTracker.into_pauses(take self) -> Pauses {
  PauseTracker { paused, ended, .. } = take self
  var all = ended
  for source, from in paused { all.push(Pause { source, from, to: none }) }
  all.sort_by(pause => pause.key())
  Pauses { all }
}

// A log's pauses, ready to be looked up.
pub type Pauses { all: List<Pause> }
  claim @all.sorted((a, b) => a.key() < b.key())

// A violation names one pause of each party to it. Each vehicle process is a party of its own, and
// the controller's processes are one together. This is a record so that it can be sorted.
data Party { is_vehicle: Bool, number: Int = 0, life: Int = 0 }

Party is Ordered

const any_controller = Party { is_vehicle: false }

fn vehicle_party(id: VehicleId) -> Party {
  Party { is_vehicle: true, number: id.number, life: id.life }
}

fn Pause.party(self) -> Party {
  if @source is :vehicle(id) { vehicle_party(id) } else { any_controller }
}

fn Pause.key(self) -> (Party, Mark) { (@party(), @from) }

// The party's last pause to begin by `time`.
fn Pauses.latest(self, party: Party, time: Time) -> Pause? {
  claim if result is some(pause) {
    @all.has(pause) and pause.party() == party and pause.from.at <= time
  }

  claim every other in @all {
    if other.party() == party and other.from.at <= time {
      result is some(pause) and other.key() <= pause.key()
    }
  }

  index = @all.partition_point(each => (each.party(), each.from.at) <= (party, time))
  pause = try @all.get(index - 1)
  if pause.party() == party { pause } else { none }
}

// The pauses that led up to a violation of these vehicles' at `time`, in order of beginning.
// `since` is when the earliest of its holds and stay began.
pub fn Pauses.leading_up_to(self, vehicles: [VehicleId], since: Time, time: Time) -> List<Pause> {
  var parties: List<Party> = [any_controller]
  for vehicle in vehicles { parties.push_unique(vehicle_party(vehicle)) }
  parties
    .filter_map(party => @latest(party, time))
    .filter(pause => pause.to is not some(end) or end.at > since)
    .sorted_by(pause => pause.from)
}
