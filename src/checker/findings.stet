// Puts a history's violations and doubts into words.
import records/events { Time, VehicleId }
import ./conflicts { Conflict }
import ./doubts { Doubt }
import ./history { History }
import ./holds { Hold }
import ./rules { has_conflict, has_trespass, is_whole }
import ./trespasses { Stay, Trespass }
import ./violations { Violations }

pub type Kind = conflict | trespass | doubt

// `lines` are the lines of the log that show it.
pub data Finding { kind: Kind, text: Text, lines: List<Int> }

type Describer { history: read History }

spec fn shows_conflict(finding: Finding, conflict: Conflict) -> Bool {
  finding.kind == :conflict
    and finding.lines.has(conflict.first.grant_line)
    and finding.lines.has(conflict.second.grant_line)
}

spec fn shows_trespass(finding: Finding, trespass: Trespass) -> Bool {
  finding.kind == :trespass and finding.lines.has(trespass.stay.enter_line)
}

// Each violation has a finding of its own, and the rest are doubts.
spec fn shows_each(found: [Finding], wrong: Violations, doubt_count: Int) -> Bool {
  first_trespass = wrong.conflicts.size
  first_doubt = first_trespass + wrong.trespasses.size
  found.size == first_doubt + doubt_count and every i, finding in found {
    if i < first_trespass {
      shows_conflict(finding, wrong.conflicts[i])
    } else if i < first_doubt {
      shows_trespass(finding, wrong.trespasses[i - first_trespass])
    } else {
      finding.kind == :doubt
    }
  }
}

// Returns the conflicts, then the trespasses and then the doubts.
pub fn find_all(history: History) -> List<Finding> {
  claim result.any(each => each.kind == :conflict) == has_conflict(history.log, history.floor)
  claim result.any(each => each.kind == :trespass) == has_trespass(history.log)
  claim result.any(each => each.kind == :doubt)
    == not is_whole(history.log, history.text_places, history.line_count)
  claim shows_each(result, violations.find(history), history.doubts.size)

  describer = Describer { history }
  var wrong = violations.find(history)
  wrong.holds.sort_by(hold => (group_of(hold), hold.from))

  var found = wrong.conflicts.map(conflict => describer.conflict(conflict))
  found.append(wrong.trespasses.map(trespass => {
    describer.trespass(trespass, latest_hold(trespass.stay, trespass.at, wrong.holds))
  }))

  found.append(history.doubts.map(describe_doubt))

  prove shows_each(found, wrong, history.doubts.size)
  prove wrong.conflicts.is_empty() or found[0].kind == :conflict
  prove wrong.trespasses.is_empty() or found[wrong.conflicts.size].kind == :trespass
  prove history.doubts.is_empty() or found[found.size - 1].kind == :doubt
  found
}

fn describe_doubt(doubt: Doubt) -> Finding {
  lines: List<Int> = if doubt.line is some(line) { [line] } else { [] }
  Finding { kind: :doubt, text: doubt.reason, lines }
}

// A hold is real unless its grant had expired by the time that it was made.
data HoldGroup { vehicle: Int, zone: Int, is_real: Bool }

HoldGroup is Ordered

fn group_of(hold: Hold) -> HoldGroup {
  HoldGroup { vehicle: hold.holder.number, zone: hold.zone.number, is_real: hold.from < hold.to }
}

// The vehicle's last real hold on that zone to begin by `time`, or else the last that isn't real.
// The holds are sorted by group, and then by their beginnings.
fn latest_hold(stay: Stay, time: Time, held: [Hold]) -> Hold? {
  for is_real in [true, false] {
    group = HoldGroup { vehicle: stay.vehicle.number, zone: stay.zone.number, is_real }
    index = held.partition_point(each => (group_of(each), each.from) <= (group, time))
    if held.get(index - 1) is some(hold) and group_of(hold) == group { return hold }
  }

  none
}

// A time as the seconds since the run began.
fn Describer.time(self, time: Int) -> Text {
  micros = time - (@history.run?.began else 0)
  sign = if micros < 0 { "-" } else { "" }
  "{sign}{micros.abs() / 1_000_000}.{(micros.abs() % 1_000_000).zero_pad(6)}s"
}

fn Describer.add_hold(self, edit finding: Finding, hold: Hold) {
  claim finding.kind == old finding.kind and finding.lines.has(hold.grant_line)
  claim every line in old finding.lines { finding.lines.has(line) }

  zone = @history.floor.name(hold.zone)
  finding.text.add("\n  {hold.holder} held {zone} from {@time(hold.from)} until ")
  finding.lines.push(hold.grant_line)
  match hold.ending {
    :released(line) => {
      finding.text.add("it released it at {@time(hold.to)}.")
      finding.lines.push(line)
    }
    :expired(line) => {
      finding.text.add("its grant expired at {@time(hold.to)}.")
      if line != hold.grant_line { finding.lines.push(line) }
      if @history.roster.last_kill(:vehicle(hold.holder)) is some(kill) and kill.at < hold.to {
        finding.text.add(" It was killed at {@time(kill.at)}.")
        finding.lines.push(kill.line)
      }
    }
  }
}

fn Describer.add_pauses(self, edit finding: Finding, vehicles: [VehicleId], since: Time, at: Time) {
  claim finding.kind == old finding.kind
  claim every line in old finding.lines { finding.lines.has(line) }

  for pause in @history.pauses.leading_up_to(vehicles, since, at) {
    finding.text.add("\n  {pause.source} was paused from {@time(pause.from.at)} ")
    finding.lines.push(pause.from.line)
    if pause.to is some(end) {
      finding.text.add("to {@time(end.at)}.")
      finding.lines.push(end.line)
    } else {
      finding.text.add("on.")
    }
  }
}

fn Describer.conflict(self, conflict: Conflict) -> Finding {
  claim shows_conflict(result, conflict)

  Conflict { first, second } = conflict
  both = "{first.holder} and {second.holder} held the same floor"
  text = "{both} from {@time(conflict.from())} to {@time(conflict.to())}"
  var finding = Finding { kind: :conflict, text, lines: [] }
  @add_hold(edit finding, first)
  @add_hold(edit finding, second)

  starts = @history.controller_starts
  if starts.get(starts.partition_point(start => start.at <= second.from) - 1) is some(start)
      and start.at > first.from {
    finding.text.add("\n  The controller restarted between the two grants, at {@time(start.at)}.")
    finding.lines.push(start.line)
  }

  @add_pauses(edit finding, [first.holder, second.holder], first.from, conflict.from())
  finding
}

fn Describer.trespass(self, trespass: Trespass, latest: Hold?) -> Finding {
  claim shows_trespass(result, trespass)

  Trespass { stay, at } = trespass
  zone = @history.floor.name(stay.zone)
  text = "{stay.vehicle} was inside {zone} without a grant at {@time(at)}"
  var finding = Finding { kind: :trespass, text, lines: [stay.enter_line, stay.last_line] }
  finding.text.add("\n  It was inside from {@time(stay.from)} to {@time(stay.to)}.")
  if latest is some(hold) {
    @add_hold(edit finding, hold)

    // The hold may be that of another of the vehicle's processes.
    @add_pauses(edit finding, [stay.vehicle, hold.holder], min(stay.from, hold.from), at)
  } else {
    @add_pauses(edit finding, [stay.vehicle], stay.from, at)
  }

  finding
}
