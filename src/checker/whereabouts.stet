// Follows the vehicles in and out of zones, to find their stays.
import records/events { Record, Time, VehicleId }
import records/floor { Zone }
import ./marks { Mark }
import ./roster { Roster, halted_at }
import ./trespasses { Stay }

pub table Problem | text: Str {
  already_inside  | "entered a zone that it was already in"
  not_inside      | "left a zone that it wasn't in"
  left_too_early  | "left a zone before it entered it"
}

pub spec fn enters(record: Record, vehicle: VehicleId, zone: Zone) -> Bool {
  record.source == :vehicle(vehicle) and record.event == :enter(zone)
}

spec fn leaves(record: Record, vehicle: VehicleId, zone: Zone) -> Bool {
  record.source == :vehicle(vehicle) and (record.event == :exit(zone) or record.event is :end(_))
}

// When the process entered the zone, if it hasn't left since.
pub spec fn inside_since(log: [Record], vehicle: VehicleId, zone: Zone) -> Time? {
  last = log.last() else return none
  if leaves(last, vehicle, zone) { return none }
  earlier = inside_since(log[..log.size - 1], vehicle, zone)
  if earlier is none and enters(last, vehicle, zone) { last.at } else { earlier }
}

// Whether `next` ends a stay that includes `time`. A stay with no exit lasts until the process is
// halted, or else until its end.
spec fn ends_stay(log: [Record], next: Record, vehicle: VehicleId, zone: Zone, time: Int) -> Bool {
  to = if next.event is :end(_) { halted_at(log, next.source) else next.at } else { next.at }
  leaves(next, vehicle, zone)
    and inside_since(log, vehicle, zone) is some(from)
    and (time == from or from <= time < to)
}

pub spec fn has_ended_stay(log: [Record], vehicle: VehicleId, zone: Zone, time: Int) -> Bool {
  last = log.last() else return false
  earlier = log[..log.size - 1]
  ends_stay(earlier, last, vehicle, zone, time) or has_ended_stay(earlier, vehicle, zone, time)
}

// The rule: a process is inside a zone from when it enters until it leaves. If the log stops first,
// it's inside until it was halted, or else only the instant of entering is known.
pub spec fn is_inside(log: [Record], vehicle: VehicleId, zone: Zone, time: Int) -> Bool {
  has_ended_stay(log, vehicle, zone, time)
    or (inside_since(log, vehicle, zone) is some(from)
      and (time == from or from <= time < (halted_at(log, :vehicle(vehicle)) else from)))
}

// A process enters only a zone that it isn't in, and exits only one that it entered by then.
pub spec fn is_possible_move(log: [Record], next: Record) -> Bool {
  :vehicle(vehicle) = next.source else return true
  match next.event {
    :enter(zone) => inside_since(log, vehicle, zone) is none
    :exit(zone) => inside_since(log, vehicle, zone) is some(from) and from <= next.at
    else => true
  }
}

pub spec fn has_stay(stays: [Stay], vehicle: VehicleId, zone: Zone, time: Int) -> Bool {
  any stay in stays {
    stay.vehicle == vehicle and stay.zone == zone and stay.from <= time < stay.to
  }
}

pub spec fn are_stays_of(stays: [Stay], log: [Record]) -> Bool {
  every vehicle: VehicleId {
    every zone: Zone {
      every time: Int {
        has_stay(stays, vehicle, zone, time) == is_inside(log, vehicle, zone, time)
      }
    }
  }
}

// A vehicle's entry into a zone that it hasn't left yet.
data Visit { zone: Zone, entered: Mark }

pub type Whereabouts {
  visits: Map<VehicleId, List<Visit>> = Map(),
  stays: List<Stay> = [],
  pub readonly log: ProofOnly<List<Record>> = proof_only([]),
}
  claim every vehicle: VehicleId { are_visits_of(@visits.get(vehicle) else [], vehicle, @log) }
  claim every vehicle: VehicleId {
    every zone: Zone {
      every time: Int {
        has_stay(@stays, vehicle, zone, time) == has_ended_stay(@log, vehicle, zone, time)
      }
    }
  }

spec fn are_visits_of(visits: [Visit], vehicle: VehicleId, log: [Record]) -> Bool {
  (every visit in visits { inside_since(log, vehicle, visit.zone) == visit.entered.at })
    and (every zone: Zone {
      inside_since(log, vehicle, zone) is none or any visit in visits { visit.zone == zone }
    })
    and every j, b in visits {
      every a in visits[..j] { a.zone != b.zone }
    }
}

pub fn Whereabouts.new() -> Whereabouts {
  claim result.log.is_empty()

  Whereabouts {}
}

// Takes each record of the log in turn, and returns what's wrong with it, if anything. `roster` has
// the lines above it.
pub fn Whereabouts.add(edit self, record: Record, line: Int, roster: Roster) -> Problem? {
  proved require roster.log == @log
  claim @log == old @log + [record]
  claim (result is none) == is_possible_move(old @log, record)

  @log = proof_only(@log + [record])
  mark = Mark { at: record.at, line }
  :vehicle(vehicle) = record.source else return none

  match record.event {
    :enter(zone) => {
      edit visits = @visits.get_or_insert(vehicle, [])
      if visits.any(visit => visit.zone == zone) { return :already_inside }
      visits.push(Visit { zone, entered: mark })
    }
    :exit(zone) => {
      edit visits = @visits.get(vehicle) else return :not_inside
      visit = visits.remove(visits.find_where(each => each.zone == zone) else return :not_inside)
      @stays.push(visit.until(mark, vehicle))
      if mark.at < visit.entered.at { return :left_too_early }
    }
    // A halted vehicle's stays end there and then, though its holds don't.
    :end(_) => if @visits.swap_remove(vehicle) is some(visits) {
      add_stays(edit @stays, vehicle, visits, roster.first_halt(record.source) else mark)
    }
    else => {}
  }

  none
}

// However short a stay is, it includes the instant of entering.
fn Visit.until(self, last: Mark, vehicle: VehicleId) -> Stay {
  Stay {
    vehicle,
    zone: @zone,
    from: @entered.at,
    to: max(last.at, @entered.at + 1),
    enter_line: @entered.line,
    last_line: last.line,
  }
}

// Ends each visit at `last`, or with none, as soon as it began.
fn add_stays(edit stays: List<Stay>, vehicle: VehicleId, visits: [Visit], last: Mark?) {
  claim every who: VehicleId {
    every zone: Zone {
      every time: Int {
        has_stay(stays, who, zone, time)
          == (has_stay(old stays, who, zone, time)
            or (who == vehicle and any visit in visits {
              visit.zone == zone
                and (time == visit.entered.at or visit.entered.at <= time < (last?.at else 0))
            }))
      }
    }
  }

  for visit in visits { stays.push(visit.until(last else visit.entered, vehicle)) }
}

// Call this after the last line.
pub fn Whereabouts.into_stays(take self, roster: Roster) -> List<Stay> {
  proved require roster.log == @log
  claim are_stays_of(result, old @log)

  Whereabouts { visits: unfinished, stays: ended, log } = take self
  var stays = ended

  // Only a kill or a stop says how long these went on, but the entries can still be checked.
  for vehicle, visits in unfinished {
    invariant every who: VehicleId {
      every zone: Zone {
        every time: Int {
          has_stay(stays, who, zone, time)
            == (has_ended_stay(log, who, zone, time)
              or (not _rest.has(who)
                and inside_since(log, who, zone) is some(from)
                and (time == from or from <= time < (halted_at(log, :vehicle(who)) else from))))
        }
      }
    }

    add_stays(edit stays, vehicle, visits, roster.first_halt(:vehicle(vehicle)))
  }

  stays
}

// The harm: a vehicle that has entered a zone counts as inside it, until a line says that it left.
pub proof fn entering_counts(log: [Record], i: Int, vehicle: VehicleId, zone: Zone, time: Int) {
  require 0 <= i < log.size, enters(log[i], vehicle, zone), is_possible_move(log[..i], log[i])
  claim is_inside(log, vehicle, zone, log[i].at)
  claim every j in i + 1..log.size {
    if log[j] == Record { ..log[j], source: :vehicle(vehicle), event: :exit(zone) }
        and log[i].at <= time < log[j].at
        and every record in log[i + 1..j] { not leaves(record, vehicle, zone) } {
      is_inside(log, vehicle, zone, time)
    }
  }

  entering_counts_by_induction(log, i, vehicle, zone, time)
}

// This is the induction behind `entering_counts`, which can't do its own: `is_inside` doesn't say
// whether a stay is still open or has ended, and the step to the next line has to know which.
proof fn entering_counts_by_induction(
  log: [Record],
  i: Int,
  vehicle: VehicleId,
  zone: Zone,
  time: Int,
) {
  require 0 <= i < log.size, enters(log[i], vehicle, zone), is_possible_move(log[..i], log[i])
  claim if every record in log[i + 1..] { not leaves(record, vehicle, zone) } {
    inside_since(log, vehicle, zone) == log[i].at
  } else {
    has_ended_stay(log, vehicle, zone, log[i].at)
  }

  claim every j in i + 1..log.size {
    if log[j] == Record { ..log[j], source: :vehicle(vehicle), event: :exit(zone) }
        and log[i].at <= time < log[j].at
        and every record in log[i + 1..j] { not leaves(record, vehicle, zone) } {
      has_ended_stay(log, vehicle, zone, time)
    }
  }

  if i < log.size - 1 {
    entering_counts_by_induction(log[..log.size - 1], i, vehicle, zone, time)
  }
}

// The opposite harm: however late a process's end is, it isn't inside a zone after it was halted,
// unless it says so itself.
pub proof fn a_late_end_lengthens_no_stay(
  log: [Record],
  vehicle: VehicleId,
  zone: Zone,
  time: Int,
) {
  require halted_at(log, :vehicle(vehicle)) is some(halt) and halt <= time
  claim every end: Record {
    if end.event is :end(_) and is_inside(log + [end], vehicle, zone, time) {
      has_ended_stay(log, vehicle, zone, time) or inside_since(log, vehicle, zone) == time
    }
  }
}
