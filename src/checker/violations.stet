// Runs the checks on a history. The claims here join what they find to the records of the log.
import records/events { VehicleId }
import records/floor { Zone }
import ./conflicts { Conflict, has_no_repeats }
import ./history { History }
import ./holds { Hold, Ticket, has_hold }
import ./rules { has_conflict, has_grant_for, has_trespass, holds_zone, is_conflict, is_trespass }
import ./trespasses { Trespass, is_granted }
import ./whereabouts { has_stay, is_inside }

pub data Violations { conflicts: List<Conflict>, trespasses: List<Trespass>, holds: List<Hold> }

spec fn are_holds_of(held: [Hold], history: History) -> Bool {
  (every hold in held { history.floor.has(hold.zone) }) and every ticket: Ticket {
    every time: Int {
      has_hold(ticket, time, held) == holds_zone(history.log, ticket, time)
    }
  }
}

spec fn shows(found: Conflict, a: Ticket, b: Ticket, time: Int) -> Bool {
  found.from() <= time < found.to()
    and ((found.first.ticket(), found.second.ticket()) == (a, b)
      or (found.first.ticket(), found.second.ticket()) == (b, a))
}

// Each conflict in the log is found, and each that's found is in the log from its start to its end.
pub spec fn are_conflicts_of(found: [Conflict], history: History) -> Bool {
  (every a: Ticket {
    every b: Ticket {
      every time: Int {
        is_conflict(history.log, history.floor, a, b, time)
          == any each in found { shows(each, a, b, time) }
      }
    }
  })
    and every each in found {
      is_conflict(
        history.log,
        history.floor,
        each.first.ticket(),
        each.second.ticket(),
        each.from(),
      )
    }
}

// Each trespass in the log is found, from then or earlier in its stay, and none is made up.
pub spec fn are_trespasses_of(found: [Trespass], history: History) -> Bool {
  (every vehicle: VehicleId {
    every zone: Zone {
      every time: Int {
        if is_trespass(history.log, vehicle, zone, time) {
          any each in found {
            each.stay.vehicle == vehicle
              and each.stay.zone == zone
              and each.at <= time < each.stay.to
          }
        }
      }
    }
  })
    and every each in found {
      is_trespass(history.log, each.stay.vehicle, each.stay.zone, each.at)
    }
}

fn find_conflicts(history: History, held: [Hold]) -> List<Conflict> {
  proved require are_holds_of(held, history) and holds.are_separate(held)
  claim are_conflicts_of(result, history) and has_no_repeats(result)

  conflicts.find(held)
}

fn find_trespasses(history: History, held: [Hold]) -> List<Trespass> {
  proved require are_holds_of(held, history)
  claim are_trespasses_of(result, history)

  prove every hold in held {
    every time in hold.from..hold.to { holds_zone(history.log, hold.ticket(), time) }
  }

  prove every stay in history.stays {
    every time in stay.from..stay.to {
      is_granted(stay, time, held) == has_grant_for(history.log, stay.vehicle, stay.zone, time)
    }
  }

  found = trespasses.find(history.stays, held)
  prove every stay in history.stays {
    every time in stay.from..stay.to {
      has_grant_for(history.log, stay.vehicle, stay.zone, time)
        or any each in found { each.stay == stay and each.at <= time }
    }
  }

  prove are_trespasses_of(found, history)
  found.sorted_by(trespass => trespass.at)
}

pub fn find(history: History) -> Violations {
  claim are_conflicts_of(result.conflicts, history) and has_no_repeats(result.conflicts)
  claim are_trespasses_of(result.trespasses, history)
  claim result.conflicts.is_empty() == not has_conflict(history.log, history.floor)
  claim result.trespasses.is_empty() == not has_trespass(history.log)

  held = holds.rebuild(history.grants, history.releases)
  Violations {
    conflicts: find_conflicts(history, held),
    trespasses: find_trespasses(history, held),
    holds: held,
  }
}
