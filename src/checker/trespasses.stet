// Finds the vehicles that were inside a zone without holding it.
import records/events { Time, VehicleId }
import records/floor { Zone }
import ./holds { Hold }

// A vehicle's time inside a zone, from `from` until just before `to`.
pub data Stay {
  vehicle: VehicleId,
  zone: Zone,
  from: Time,
  to: Int,
  enter_line: Int,
  last_line: Int,
} where from < to

// `at` is the first time in the stay that no grant covers.
pub data Trespass { stay: Stay, at: Time }

// The grant has to be for that very zone, but may have gone to an earlier process of the vehicle.
pub spec fn is_granted(stay: Stay, time: Int, holds: [Hold]) -> Bool {
  any hold in holds {
    hold.holder.number == stay.vehicle.number
      and hold.zone.number == stay.zone.number
      and hold.from <= time < hold.to
  }
}

// Every instant of the stay had a grant, or else the stay is reported from then or before.
spec fn is_accounted_for(stay: Stay, holds: [Hold], found: [Trespass]) -> Bool {
  every time in stay.from..stay.to {
    is_granted(stay, time, holds) or any each in found { each.stay == stay and each.at <= time }
  }
}

// Holds and stays are both sorted by vehicle, zone and time, and then merged.
fn hold_key(hold: Hold, time: Time) -> (Int, Int, Int) {
  (hold.holder.number, hold.zone.number, time)
}

fn stay_key(stay: Stay, time: Time) -> (Int, Int, Int) {
  (stay.vehicle.number, stay.zone.number, time)
}

// The holds before `first` have to be of no use to this stay.
fn first_gap(stay: Stay, holds: [Hold], first: Size) -> Time? {
  proved require first <= holds.size
  proved require holds.sorted((a, b) => hold_key(a, a.from) < hold_key(b, b.from))
  proved require every i in 0..first {
    hold_key(holds[i], holds[i].to) <= stay_key(stay, stay.from)
  }

  claim if result is some(gap) {
    stay.from <= gap < stay.to and not is_granted(stay, gap, holds)
  }

  claim every time in stay.from..(result else stay.to) { is_granted(stay, time, holds) }

  var covered = stay.from
  for index in first..holds.size {
    invariant covered >= stay.from
    invariant every time in stay.from..covered { is_granted(stay, time, holds) }
    invariant every i in 0..index { hold_key(holds[i], holds[i].to) <= stay_key(stay, covered) }

    hold = holds[index]
    if covered >= stay.to or hold_key(hold, hold.from) > stay_key(stay, covered) { break }
    if hold_key(hold, hold.to) > stay_key(stay, covered) { covered = hold.to }
  }

  if covered < stay.to { covered } else { none }
}

pub fn find(stays: [Stay], holds: [Hold]) -> List<Trespass> {
  claim every found in result {
    stays.has(found.stay)
      and found.stay.from <= found.at < found.stay.to
      and not is_granted(found.stay, found.at, holds)
  }

  claim every stay in stays { is_accounted_for(stay, holds, result) }

  sorted_holds = holds.sorted_by(hold => hold_key(hold, hold.from))
  sorted_stays = stays.sorted_by(stay => stay_key(stay, stay.from))
  var found = List<Trespass>(), first: Size = 0
  for index, stay in sorted_stays {
    invariant first <= sorted_holds.size
    invariant every done in sorted_stays[..index] { is_accounted_for(done, sorted_holds, found) }
    invariant every later in sorted_stays[index..] {
      every i in 0..first {
        hold_key(sorted_holds[i], sorted_holds[i].to) <= stay_key(later, later.from)
      }
    }

    while sorted_holds.get(first) is some(hold)
        and hold_key(hold, hold.to) <= stay_key(stay, stay.from) {
      first += 1
    }

    if first_gap(stay, sorted_holds, first) is some(at) { found.push(Trespass { stay, at }) }
  }

  found
}
