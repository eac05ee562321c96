import records/floor { Area }

const dock = Zone { number: 0, area: Area { left: 0, top: 0, right: 4, bottom: 4 } }
const ticket = Ticket { holder: VehicleId { number: 1, life: 1 }, number: 5, zone: dock }

// Each of these differs from `ticket` in one way.
const others = [
  Ticket { ..ticket, holder: VehicleId { number: 1, life: 2 } },
  Ticket { ..ticket, holder: VehicleId { number: 2, life: 1 } },
  Ticket { ..ticket, number: 6 },
  Ticket { ..ticket, zone: Zone { ..dock, number: 1 } },
]

// When a grant from 10 to 50 stops being held, and the line that says so.
fn ending(releases: [Release]) -> (Int, Ending) {
  hold = rebuild([Grant { ticket, at: 10, expires: 50, line: 1 }], releases)[0]
  expect hold.from == 10 and hold.grant_line == 1
  (hold.to, hold.ending)
}

test "a hold ends at its first release" {
  expect ending([Release { ticket, at: 40, line: 2 }, Release { ticket, at: 30, line: 3 }])
    == (30, :released(3))
  expect ending([Release { ticket, at: 11, line: 2 }]) == (11, :released(2))
}

test "a hold that isn't released in time ends when it expires" {
  expect ending([]) == (50, :expired(1))
  expect ending([Release { ticket, at: 51, line: 2 }]) == (50, :expired(1))
}

test "a grant at or after its ticket's first release isn't a hold" {
  grant = Grant { ticket, at: 10, expires: each(5, 10, 50), line: 1 }
  releases = [Release { ticket, at: 30, line: 2 }, Release { ticket, at: each(9, 10), line: 3 }]
  expect rebuild([grant], releases).is_empty()
}

test "a release by a restarted or another vehicle, or of another ticket or zone, doesn't count" {
  other = each(others)
  expect ending([Release { ticket: other, at: each(9, 30), line: 2 }]) == (50, :expired(1))
}

// Each grant is its time and its expiry, and the first is on line 1.
fn renewed(times: [(Time, Time)]) -> List<(Int, Int, Int, Ending)> {
  grants = List.filled_by(times.size, i => Grant {
    ticket,
    at: times[i].0,
    expires: times[i].1,
    line: i + 1,
  })

  rebuild(grants, []).map(hold => (hold.from, hold.to, hold.grant_line, hold.ending))
}

test "a hold's first grant, and the one that it ends with, go by time and then by line" {
  expect renewed([(30, 70), (20, 70), (10, 50)]) == [(10, 70, 3, :expired(2))]
  expect renewed([(10, 50), (10, 70), (10, 70)]) == [(10, 70, 1, :expired(2))]
}

test "a renewal that has already expired neither splits a hold nor bridges a gap" {
  expect renewed([(10, 50), (20, 15), (40, 60)]) == [(10, 60, 1, :expired(3))]
  expect renewed([(10, 50), (50, 50), (51, 60)])
    == [(10, 50, 1, :expired(1)), (51, 60, 3, :expired(3))]
}

// One ticket's holds, found by walking through time up to its release.
fn walk(grants: [Grant], releases: [Release]) -> List<Hold> {
  var holds = List<Hold>(), open: Hold? = none
  for time in 0..=20 {
    if releases.first_where(each => each.at == time) is some(release) {
      if open is some(hold) {
        holds.push(Hold { ..hold, to: time, ending: :released(release.line) })
      }

      break
    }

    for grant in grants.filter(each => each.at == time) {
      Ticket { holder, number, zone } = grant.ticket
      to = grant.expires
      ending = Ending.expired(grant.line)
      hold = open else Hold {
        holder,
        ticket_number: number,
        zone,
        from: time,
        to,
        grant_line: grant.line,
        ending,
      }

      open = if to > hold.to { Hold { ..hold, to, ending } } else { hold }
    }

    if open is some(hold) and hold.to == time {
      holds.push(hold)
      open = none
    }
  }

  holds
}

type Small = u8 where it <= 9
type Step = grant(at: Small, lease: Small) | release(at: Small)

test "holds and their lines agree with a walk through time" (steps: List<(Bool, Step)>) {
  other = each(others)
  var grants = List<Grant>(), releases = List<Release>()
  for line, (is_other, step) in steps {
    chosen = if is_other { other } else { ticket }
    match step {
      :grant(at, lease) => grants.push(Grant { ticket: chosen, at, expires: at + lease, line })
      :release(at) => releases.push(Release { ticket: chosen, at, line })
    }
  }

  expected = [ticket, other].flat_map(
    chosen => walk(
      grants.filter(each => each.ticket == chosen),
      releases.filter(each => each.ticket == chosen),
    )
  )
  expect rebuild(grants, releases) == expected.sorted_by(hold => hold.grant_line)
}
