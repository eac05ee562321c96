import records/events { VehicleId }
import records/floor { Area, Zone }

// Zone n is two units wide and begins at n, so it intersects its neighbors and touches the next.
fn hold(vehicle: Int, zone: u8, from: Time, to: Time, life: Int = 1) -> Hold {
  area = Area { left: zone, top: 0, right: i32(zone) + 2, bottom: 1 }
  holder = VehicleId { number: vehicle, life }
  Hold {
    holder,
    ticket_number: 1,
    zone: Zone { number: zone, area },
    from,
    to,
    grant_line: 0,
    ending: :expired(0),
  }
}

test "one microsecond of overlap is a conflict, and a handover isn't" {
  first = hold(1, 0, 10, 20)
  expect find([hold(2, 0, 19, 30), first]) == [Conflict { first, second: hold(2, 0, 19, 30) }]
  expect find([first, hold(2, 0, 20, 30)]).is_empty()
}

test "different zones conflict only if they intersect" {
  expect find([hold(1, 0, 10, 20), hold(2, 1, 10, 20)]).size == 1
  expect find([hold(1, 0, 10, 20), hold(2, 2, 10, 20)]).is_empty()
}

test "a vehicle doesn't conflict with itself, even after a restart" {
  expect find([hold(1, 0, 10, 20), hold(1, 0, 15, 25, life: 2)]).is_empty()
}

test "a grant that had already expired conflicts with nothing" {
  expect find([hold(1, 0, 10, 20), hold(2, 0, 15, each(12, 15))]).is_empty()
}

test "a long hold conflicts with one that comes after many others" {
  var holds: List<Hold> = [hold(1, 0, 0, 5000), hold(2, 0, 4999, 6000)]
  for time in 0..1000 { holds.push(hold(3, 9, time, time + 1)) }
  expect find(holds).map(found => (found.from(), found.to())) == [(4999, 5000)]
}

type Small = u8 where it <= 5

test "each pair that shares a spot at some instant is reported once" (
  drawn: List<(Small, Small, Small, Small)>,
) {
  holds = drawn.map(((vehicle, zone, from, to)) => hold(vehicle, zone, from, to))
  var pairs = 0
  for index, a in holds {
    for b in holds[..index] {
      is_near = (a.zone.number - b.zone.number).abs() <= 1
      is_simultaneous =
        [0, 1, 2, 3, 4, 5].any(time => a.from <= time < a.to and b.from <= time < b.to)
      if a.holder != b.holder and is_near and is_simultaneous { pairs += 1 }
    }
  }

  expect find(holds).size == pairs
}
