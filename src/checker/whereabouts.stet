// Follows the vehicles in and out of zones, to find their stays.
import records/events { Entry, Source, Time, VehicleId }
import records/floor { Zone }
import ./trespasses { Stay }

// When something happened, and the number of the line that says so.
pub data Mark { at: Time, line: Int }

pub table Problem | text: Str {
  already_inside  | "entered a zone that it was already in"
  not_inside      | "left a zone that it wasn't in"
  left_too_early  | "left a zone before it entered it"
}

// A vehicle's entry into a zone that it hasn't left yet.
data Visit { zone: Zone, entered: Mark }

pub type Whereabouts {
  pub readonly kills: Map<Source, Mark> = Map(),
  visits: Map<VehicleId, List<Visit>> = Map(),
  stays: List<Stay> = [],
}

pub fn Whereabouts.new() -> Whereabouts { Whereabouts {} }

// Takes each entry of the log in turn, and returns what's wrong with it, if anything.
pub fn Whereabouts.add(edit self, entry: Entry, line: Int) -> Problem? {
  mark = Mark { at: entry.at, line }
  if entry.event is :kill { @kills[entry.source] = mark }
  :vehicle(vehicle) = entry.source else return none

  match entry.event {
    :enter(zone) => {
      edit visits = @visits.get_or_insert(vehicle, [])
      if visits.any(visit => visit.zone == zone) { return :already_inside }
      visits.push(Visit { zone, entered: mark })
    }
    :exit(zone) => {
      edit visits = @visits.get(vehicle) else return :not_inside
      visit = visits.remove(visits.find_where(each => each.zone == zone) else return :not_inside)
      @stays.push(visit.until(mark, vehicle))
      if mark.at < visit.entered.at { return :left_too_early }
    }
    // A killed vehicle's stays end at the kill, though its holds don't.
    :end(_) => if @visits.swap_remove(vehicle) is some(visits) {
      last = @kills.get(entry.source) else mark
      for visit in visits { @stays.push(visit.until(last, vehicle)) }
    }
    else => {}
  }

  none
}

// However short a stay is, it includes the instant of entering.
fn Visit.until(self, last: Mark, vehicle: VehicleId) -> Stay {
  Stay {
    vehicle,
    zone: @zone,
    from: @entered.at,
    to: max(last.at, @entered.at + 1),
    enter_line: @entered.line,
    last_line: last.line,
  }
}

// Call this after the last line.
pub fn Whereabouts.into_stays(take self) -> List<Stay> {
  var stays = take @stays

  // Nothing says how long these went on, but the entries can still be checked.
  for vehicle, visits in @visits {
    for visit in visits { stays.push(visit.until(visit.entered, vehicle)) }
  }

  stays
}
