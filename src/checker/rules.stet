// What a log means, in terms of its entries alone. The checker is proved to follow these rules.
import records/events { Entry, VehicleId }
import records/floor { Floor, Zone }
import ./holds { Request, is_same_ticket }
import ./roster { has_ended, has_every_end, is_within_life }
import ./whereabouts { is_inside, is_possible_move }

pub spec fn log_grants(log: [Entry], request: Request, time: Int) -> Bool {
  any entry in log {
    entry.event is :grant(holder, ticket, zone, expires)
      and is_same_ticket(Request { holder, ticket, zone }, request)
      and entry.at <= time < expires
  }
}

// Only the process that got a grant can release it, and only before its end.
pub spec fn log_releases(log: [Entry], request: Request, time: Int) -> Bool {
  any i, entry in log {
    entry.source is :vehicle(holder)
      and entry.event is :release(ticket, zone)
      and is_same_ticket(Request { holder, ticket, zone }, request)
      and entry.at <= time
      and not has_ended(log[..i], entry.source)
  }
}

pub spec fn holds_zone(log: [Entry], request: Request, time: Int) -> Bool {
  log_grants(log, request, time) and not log_releases(log, request, time)
}

// Whether the runner could have written `next` after `log`, in a run that had no trouble.
spec fn can_follow(log: [Entry], next: Entry) -> Bool {
  (next.event is :begin(_, _)) == log.is_empty()
    and next.event is not :trouble(_)
    and (every entry in log { entry.event != :finish })
    and is_within_life(log, next)
    and is_possible_move(log, next)
}

pub spec fn is_undamaged(log: [Entry]) -> Bool {
  last = log.last() else return true
  is_undamaged(log[..log.size - 1]) and can_follow(log[..log.size - 1], last)
}

spec fn has_a_stay(log: [Entry]) -> Bool {
  any vehicle: VehicleId {
    any zone: Zone {
      any time: Int { is_inside(log, vehicle, zone, time) }
    }
  }
}

// Every line is an entry, and the log isn't damaged, cut short or empty.
pub spec fn is_whole(log: [Entry], line_count: Int) -> Bool {
  log.size == line_count
    and is_undamaged(log)
    and log.last()?.event == :finish
    and has_every_end(log)
    and has_a_stay(log)
}
