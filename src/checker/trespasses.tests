import records/floor { Area }

// All of these zones cover the same floor, so only their numbers tell them apart.
fn zone(number: Size) -> Zone {
  Zone { number, area: Area { left: 0, top: 0, right: 1, bottom: 1 } }
}

fn hold(from: Time, to: Time, vehicle: Int = 1, life: Int = 1, zone_number: Size = 0) -> Hold {
  holder = VehicleId { number: vehicle, life }
  Hold {
    holder,
    ticket_number: 1,
    zone: zone(zone_number),
    from,
    to,
    grant_line: 0,
    ending: :expired(0),
  }
}

// When vehicle 1 first lacks a grant, if it's in zone 0 from 10 to 20.
fn gap(holds: [Hold]) -> Time? {
  vehicle = VehicleId { number: 1, life: 1 }
  stay = Stay { vehicle, zone: zone(0), from: 10, to: 20, enter_line: 0, last_line: 0 }
  find([stay], holds).first()?.at
}

test "a grant has to cover the whole stay" {
  expect gap([hold(10, 20)]) is none
  expect gap([]) == 10
  expect gap([hold(11, 20)]) == 10
  expect gap([hold(10, 19)]) == 19
}

test "several grants may cover a stay, if they leave no gap" {
  expect gap([hold(15, 30), hold(6, 7), hold(5, 15)]) is none
  expect gap([hold(16, 30), hold(5, 15)]) == 15
}

test "a grant covers a stay only if it's that vehicle's, for that zone" {
  expect gap([hold(0, 30, vehicle: 0), hold(0, 30, vehicle: 2), hold(0, 30, zone_number: 1)]) == 10
  expect gap([hold(0, 30, life: 0)]) is none
}
