// Works out who held which zones, and when.
import records/events { Time, VehicleId }
import records/floor { Zone }

// One process's number for one zone. A grant, its renewals and its release have this in common.
pub data Ticket { holder: VehicleId, number: Int, zone: Zone }

// Here and below, a `line` is a line's number in the log.
pub data Grant { ticket: Ticket, at: Time, expires: Time, line: Int }
pub data Release { ticket: Ticket, at: Time, line: Int }

// The line is that of the release, or else of the earliest grant that has the final expiry.
pub type Ending = released(line: Int) | expired(line: Int)

// It lasts from `from` until just before `to`. `grant_line` is the line of its first grant.
pub data Hold {
  holder: VehicleId,
  ticket_number: Int,
  zone: Zone,
  from: Time,
  to: Time,
  grant_line: Int,
  ending: Ending,
}

pub fn Hold.ticket(self) -> Ticket {
  Ticket { holder: @holder, number: @ticket_number, zone: @zone }
}

pub spec fn is_same_ticket(a: Ticket, b: Ticket) -> Bool {
  a.holder == b.holder and a.number == b.number and a.zone.number == b.zone.number
}

pub spec fn is_released(ticket: Ticket, time: Int, releases: [Release]) -> Bool {
  any release in releases {
    is_same_ticket(release.ticket, ticket) and release.at <= time
  }
}

// The rule: some grant of the ticket has begun and hasn't expired, and it hasn't been released yet.
pub spec fn is_held(ticket: Ticket, time: Int, grants: [Grant], releases: [Release]) -> Bool {
  not is_released(ticket, time, releases) and any grant in grants {
    is_same_ticket(grant.ticket, ticket) and grant.at <= time < grant.expires
  }
}

pub spec fn has_hold(ticket: Ticket, time: Int, holds: [Hold]) -> Bool {
  any hold in holds {
    is_same_ticket(hold.ticket(), ticket) and hold.from <= time < hold.to
  }
}

spec fn begins_with_a_grant(hold: Hold, grants: [Grant], releases: [Release]) -> Bool {
  not is_released(hold.ticket(), hold.from, releases)
    and any grant in grants { grant.ticket == hold.ticket() and grant.at == hold.from }
}

// No two holds of one ticket overlap or touch.
pub spec fn are_separate(holds: [Hold]) -> Bool {
  every j, b in holds {
    every a in holds[..j] {
      not is_same_ticket(a.ticket(), b.ticket()) or a.to < b.from or b.to < a.from
    }
  }
}

fn Ticket.key(self) -> (Int, Int, Int, Int) {
  (@holder.number, @holder.life, @number, @zone.number)
}

// What this grant alone would hold: until its expiry or its ticket's first release, whichever is
// sooner. That's none if the ticket has already been released.
fn hold_of(grant: Grant, releases: [Release]) -> Hold? {
  proved require releases.sorted((a, b) => (a.ticket.key(), a.at) < (b.ticket.key(), b.at))
  claim (result is none) == is_released(grant.ticket, grant.at, releases)
  claim if result is some(hold) {
    hold.ticket() == grant.ticket
      and hold.from == grant.at
      and hold.to <= grant.expires
      and not is_released(grant.ticket, hold.to - 1, releases)
      and (hold.to == grant.expires or is_released(grant.ticket, hold.to, releases))
  }

  Ticket { holder, number, zone } = grant.ticket
  until_expiry = Hold {
    holder,
    ticket_number: number,
    zone,
    from: grant.at,
    to: grant.expires,
    grant_line: grant.line,
    ending: :expired(grant.line),
  }

  key = grant.ticket.key()
  index = releases.partition_point(release => release.ticket.key() < key)
  release = releases.get(index) else return until_expiry
  if release.ticket.key() != key { return until_expiry }
  if release.at <= grant.at { return none }
  if release.at > grant.expires { return until_expiry }
  Hold { ..until_expiry, to: release.at, ending: :released(release.line) }
}

// Adds `next`, or joins it to the last hold if they're of one ticket and overlap or touch.
fn add_hold(edit holds: List<Hold>, next: Hold) {
  proved require every hold in holds {
    (hold.ticket().key(), hold.from) <= (next.ticket().key(), next.from)
  }

  claim every ticket: Ticket {
    every time: Int {
      has_hold(ticket, time, holds)
        == (has_hold(ticket, time, old holds) or has_hold(ticket, time, [next]))
    }
  }

  if edit holds.last() is some(last)
      and last.ticket().key() == next.ticket().key()
      and next.from <= last.to {
    if next.to > last.to { last = Hold { ..last, to: next.to, ending: next.ending } }
  } else {
    holds.push(next)
  }
}

// Kills play no part here: a killed process releases nothing, and nobody else can release for it.
pub fn rebuild(grants: [Grant], releases: [Release]) -> List<Hold> {
  claim every ticket: Ticket {
    every time: Int {
      has_hold(ticket, time, result) == is_held(ticket, time, grants, releases)
    }
  }

  // So each hold is a whole, unbroken time for which its ticket was held.
  claim are_separate(result)

  // A grant that comes after its release isn't even shown as an empty hold.
  claim every hold in result { begins_with_a_grant(hold, grants, releases) }

  // What a process never releases, as when it's killed, it holds until every renewal has expired.
  claim every grant in grants {
    if every release in releases { not is_same_ticket(release.ticket, grant.ticket) } {
      every time in grant.at..grant.expires { has_hold(grant.ticket, time, result) }
    }
  }

  sorted_releases = releases.sorted_by(release => (release.ticket.key(), release.at))
  sorted_grants = grants.sorted_by(grant => (grant.ticket.key(), grant.at))
  var holds = List<Hold>()
  for index, grant in sorted_grants {
    invariant every ticket: Ticket {
      every time: Int {
        has_hold(ticket, time, holds)
          == is_held(ticket, time, sorted_grants[..index], sorted_releases)
      }
    }

    invariant every hold in holds { begins_with_a_grant(hold, sorted_grants, sorted_releases) }
    invariant every j, b in holds {
      every a in holds[..j] { (a.ticket().key(), a.to) < (b.ticket().key(), b.from) }
    }

    invariant every hold in holds {
      every later in sorted_grants[index..] {
        (hold.ticket().key(), hold.from) <= (later.ticket.key(), later.at)
      }
    }

    if hold_of(grant, sorted_releases) is some(hold) { add_hold(edit holds, hold) }
  }

  // Holds that begin at the same time are reported in the log's order.
  holds.sort_by(hold => hold.grant_line)
  holds
}
