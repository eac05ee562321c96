// What a log means, in terms of its records alone. The checker is proved to follow these rules.
import records/events { Record, Source, VehicleId }
import records/floor { Floor, Zone }
import ./bounds { is_all_within_run, is_within_run }
import ./holds { Ticket, is_same_ticket }
import ./pauses { is_possible_pause_or_resume }
import ./roster { halted_at, has_ended, has_every_end, is_within_life }
import ./turns { is_in_turn }
import ./whereabouts { has_ended_stay, inside_since, is_inside, is_possible_move }

pub spec fn log_grants(log: [Record], ticket: Ticket, time: Int) -> Bool {
  any record in log {
    record.event is :grant(holder, number, zone, expires)
      and is_same_ticket(Ticket { holder, number, zone }, ticket)
      and record.at <= time < expires
  }
}

// Only the process that got a grant can release it, and only before its end.
pub spec fn log_releases(log: [Record], ticket: Ticket, time: Int) -> Bool {
  any i, record in log {
    record.source is :vehicle(holder)
      and record.event is :release(number, zone)
      and is_same_ticket(Ticket { holder, number, zone }, ticket)
      and record.at <= time
      and not has_ended(log[..i], record.source)
  }
}

pub spec fn holds_zone(log: [Record], ticket: Ticket, time: Int) -> Bool {
  log_grants(log, ticket, time) and not log_releases(log, ticket, time)
}

// Two vehicles hold zones of the floor that intersect. A vehicle is the same one after a restart.
pub spec fn is_conflict(log: [Record], floor: Floor, a: Ticket, b: Ticket, time: Int) -> Bool {
  a.holder.number != b.holder.number
    and floor.has(a.zone)
    and floor.has(b.zone)
    and a.zone.area.intersects(b.zone.area)
    and holds_zone(log, a, time)
    and holds_zone(log, b, time)
}

// Any of the vehicle's processes may hold the zone, by any ticket.
pub spec fn has_grant_for(log: [Record], vehicle: VehicleId, zone: Zone, time: Int) -> Bool {
  any ticket: Ticket {
    ticket.holder.number == vehicle.number
      and ticket.zone.number == zone.number
      and holds_zone(log, ticket, time)
  }
}

pub spec fn is_trespass(log: [Record], vehicle: VehicleId, zone: Zone, time: Int) -> Bool {
  is_inside(log, vehicle, zone, time) and not has_grant_for(log, vehicle, zone, time)
}

pub spec fn has_conflict(log: [Record], floor: Floor) -> Bool {
  any a: Ticket {
    any b: Ticket {
      any time: Int { is_conflict(log, floor, a, b, time) }
    }
  }
}

pub spec fn has_trespass(log: [Record]) -> Bool {
  any vehicle: VehicleId {
    any zone: Zone {
      any time: Int { is_trespass(log, vehicle, zone, time) }
    }
  }
}

// Whether the runner could have written `next` after `log`, in a run that had no trouble.
spec fn can_follow(log: [Record], next: Record) -> Bool {
  (next.event is :begin(_, _)) == log.is_empty()
    and next.event is not :trouble(_)
    and (every record in log { record.event != :finish })
    and is_within_run(log, next)
    and is_within_life(log, next)
    and is_in_turn(log, next)
    and is_possible_move(log, next)
    and is_possible_pause_or_resume(log, next)
}

pub spec fn is_undamaged(log: [Record]) -> Bool {
  claim if result { is_all_within_run(log) }

  last = log.last() else return true
  is_undamaged(log[..log.size - 1]) and can_follow(log[..log.size - 1], last)
}

spec fn has_a_stay(log: [Record]) -> Bool {
  any vehicle: VehicleId {
    any zone: Zone {
      any time: Int { is_inside(log, vehicle, zone, time) }
    }
  }
}

// Text is any line that doesn't read as a record, and its place is the number of records above it.
// This says that each line is a record, or else text that's above them all or below a `finish` that
// ends them.
pub spec fn has_only_cover_text(log: [Record], text_places: [Int], line_count: Int) -> Bool {
  log.size + text_places.size == line_count and every place in text_places {
    place == 0 or (place == log.size and log.last()?.event == :finish)
  }
}

// Every line is a record or cover text, and the log isn't damaged, cut short or empty.
pub spec fn is_whole(log: [Record], text_places: [Int], line_count: Int) -> Bool {
  has_only_cover_text(log, text_places, line_count)
    and is_undamaged(log)
    and log.last()?.event == :finish
    and has_every_end(log)
    and has_a_stay(log)
}

// The rest are harms, which check the rules above from another side.

// Once a process has gone, no later line can take a zone from it early.
pub proof fn holds_outlast_their_process(
  log: [Record],
  later: [Record],
  ticket: Ticket,
  time: Int,
) {
  require has_ended(log, :vehicle(ticket.holder)), holds_zone(log, ticket, time)
  claim holds_zone(log + later, ticket, time)
}

pub proof fn a_line_after_its_end_is_damage(log: [Record], i: Int, j: Int) {
  require 0 <= i < j < log.size, log[i].event is :end(_), log[i].source != :runner
  require log[j].source == log[i].source
  claim not is_undamaged(log)
}

// It makes no difference what's typed around the part.
pub proof fn no_part_of_a_log_is_whole(
  log: [Record],
  cut: Int,
  text_places: [Int],
  line_count: Int,
) {
  require is_whole(log, [], log.size), 0 <= cut < log.size
  claim not is_whole(log[..cut], text_places, line_count)
}

// So neither a misplaced line nor a second run can pass for cover text.
pub proof fn an_entry_outside_the_run_is_damage(log: [Record], i: Int, j: Int) {
  require 0 <= i < j < log.size, log[i].event == :finish or log[j].event is :begin(_, _)
  claim not is_undamaged(log)
}

// Cover text neither spoils a whole log nor mends one that isn't.
pub proof fn cover_text_changes_no_wholeness(log: [Record], text_places: [Int]) {
  require every place in text_places { place == 0 or place == log.size }
  claim is_whole(log, text_places, log.size + text_places.size) == is_whole(log, [], log.size)
}

// Two vehicles can't be on the same floor at once without a conflict or a trespass.
pub proof fn a_collision_is_a_violation(
  log: [Record],
  floor: Floor,
  a: VehicleId,
  b: VehicleId,
  a_zone: Zone,
  b_zone: Zone,
  time: Int,
) {
  require floor.has(a_zone), is_inside(log, a, a_zone, time)
  require floor.has(b_zone), is_inside(log, b, b_zone, time)
  require a.number != b.number, a_zone.area.intersects(b_zone.area)
  claim is_trespass(log, a, a_zone, time)
    or is_trespass(log, b, b_zone, time)
    or has_conflict(log, floor)

  prove every first: Ticket {
    every second: Ticket {
      if (first.holder.number, first.zone.number) == (a.number, a_zone.number)
          and (second.holder.number, second.zone.number) == (b.number, b_zone.number)
          and holds_zone(log, first, time)
          and holds_zone(log, second, time) {
        is_conflict(
          log,
          floor,
          Ticket { ..first, zone: a_zone },
          Ticket { ..second, zone: b_zone },
          time,
        )
      }
    }
  }
}

spec fn without_pauses(log: [Record]) -> [Record] {
  last = log.last() else return []
  earlier = without_pauses(log[..log.size - 1])
  if last.event is :pause | :resume { earlier } else { earlier + [last] }
}

// A pause never excuses a violation or makes one up, even if its lines make no sense.
pub proof fn pauses_change_no_conflict(
  log: [Record],
  floor: Floor,
  a: Ticket,
  b: Ticket,
  time: Int,
) {
  claim is_conflict(log, floor, a, b, time) == is_conflict(without_pauses(log), floor, a, b, time)

  pauses_change_no_hold(log, a, time)
  pauses_change_no_hold(log, b, time)
}

pub proof fn pauses_change_no_trespass(log: [Record], vehicle: VehicleId, zone: Zone, time: Int) {
  claim is_trespass(log, vehicle, zone, time)
    == is_trespass(without_pauses(log), vehicle, zone, time)

  pauses_change_no_stay(log, vehicle, zone, time)
  prove every ticket: Ticket {
    holds_zone(log, ticket, time) == holds_zone(without_pauses(log), ticket, time)
  } by {
    pauses_change_no_hold(log, ticket, time)
  }
}

proof fn pauses_change_no_hold(log: [Record], ticket: Ticket, time: Int) {
  spec plain = without_pauses(log)
  claim log_grants(log, ticket, time) == log_grants(plain, ticket, time)
  claim log_releases(log, ticket, time) == log_releases(plain, ticket, time)
  claim every source: Source { has_ended(log, source) == has_ended(plain, source) }

  if not log.is_empty() { pauses_change_no_hold(log[..log.size - 1], ticket, time) }
}

proof fn pauses_change_no_stay(log: [Record], vehicle: VehicleId, zone: Zone, time: Int) {
  spec plain = without_pauses(log)
  claim inside_since(log, vehicle, zone) == inside_since(plain, vehicle, zone)
  claim halted_at(log, :vehicle(vehicle)) == halted_at(plain, :vehicle(vehicle))
  claim has_ended_stay(log, vehicle, zone, time) == has_ended_stay(plain, vehicle, zone, time)

  if not log.is_empty() {
    pauses_change_no_stay(log[..log.size - 1], vehicle, zone, time)
  }
}
