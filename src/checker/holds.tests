import records/floor { Area }

const dock = Zone { number: 0, area: Area { left: 0, top: 0, right: 4, bottom: 4 } }
const request = Request { holder: VehicleId { number: 1, life: 1 }, ticket: 5, zone: dock }

// When a grant from 10 to 50 stops being held, and the line that released it.
fn ending(releases: [Release]) -> (Int, Int?) {
  hold = rebuild([Grant { request, at: 10, expires: 50, line: 1 }], releases)[0]
  expect hold.from == 10 and hold.grant_line == 1
  (hold.to, hold.release_line)
}

test "a hold ends at its first release" {
  expect ending([Release { request, at: 40, line: 2 }, Release { request, at: 30, line: 3 }])
    == (30, 3)
  expect ending([Release { request, at: 11, line: 2 }]) == (11, 2)
}

test "a hold that isn't released in time ends when it expires" {
  expect ending([]) == (50, none)
  expect ending([Release { request, at: 51, line: 2 }]) == (50, none)
}

test "a grant at or after its ticket's first release isn't a hold" {
  grant = Grant { request, at: 10, expires: each(5, 10, 50), line: 1 }
  releases = [Release { request, at: 30, line: 2 }, Release { request, at: each(9, 10), line: 3 }]
  expect rebuild([grant], releases).is_empty()
}

test "a release by a restarted or another vehicle, or of another ticket or zone, doesn't count" {
  other = each(
    Request { ..request, holder: VehicleId { number: 1, life: 2 } },
    Request { ..request, holder: VehicleId { number: 2, life: 1 } },
    Request { ..request, ticket: 6 },
    Request { ..request, zone: Zone { ..dock, number: 1 } },
  )
  expect ending([Release { request: other, at: each(9, 30), line: 2 }]) == (50, none)
}
