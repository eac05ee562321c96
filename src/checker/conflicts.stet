// Finds the vehicles that held the same floor at the same time.
import records/events { Time }
import ./holds { Grant, Hold, Release, are_separate, is_held, rebuild }

// `second` began while `first` was held.
pub data Conflict { first: Hold, second: Hold }

spec fn is_held_at(hold: Hold, time: Int) -> Bool { hold.from <= time < hold.to }

// This is the specification's rule. A vehicle is the same one after a restart.
spec fn are_in_conflict(a: Hold, b: Hold) -> Bool {
  a.holder.number != b.holder.number
    and a.zone.area.intersects(b.zone.area)
    and max(a.from, b.from) < min(a.to, b.to)
}

spec fn reports(found: [Conflict], a: Hold, b: Hold) -> Bool {
  found.has(Conflict { first: a, second: b }) or found.has(Conflict { first: b, second: a })
}

// No pair of holds is there twice, in either order.
pub spec fn has_no_repeats(found: [Conflict]) -> Bool {
  every j, b in found {
    every a in found[..j] {
      a != b and a != Conflict { first: b.second, second: b.first }
    }
  }
}

// The conflicts between `first` and the holds in `later`. It only looks at those that begin before
// `first` ends, so a run takes time in proportion to its length.
fn conflicts_with(first: Hold, later: [Hold]) -> List<Conflict> {
  proved require later.sorted((a, b) => a.from < b.from)
  proved require every hold in later { first.from <= hold.from }
  claim every found in result {
    found.first == first and later.has(found.second) and are_in_conflict(first, found.second)
  }

  claim every second in later {
    if are_in_conflict(first, second) { result.has(Conflict { first, second }) }
  }

  claim if are_separate(later) { has_no_repeats(result) }

  var found = List<Conflict>()
  for index, second in later {
    invariant every each in found {
      each.first == first
        and later[..index].has(each.second)
        and are_in_conflict(first, each.second)
    }

    invariant if are_separate(later) { has_no_repeats(found) }

    if second.from >= first.to { break }
    if second.from < second.to
        and second.holder.number != first.holder.number
        and second.zone.area.intersects(first.zone.area) {
      found.push(Conflict { first, second })
    }
  }

  found
}

pub fn find(holds: [Hold]) -> List<Conflict> {
  claim every found in result {
    holds.has(found.first)
      and holds.has(found.second)
      and are_in_conflict(found.first, found.second)
  }

  claim every a in holds {
    every b in holds {
      if are_in_conflict(a, b) { reports(result, a, b) }
    }
  }

  claim if are_separate(holds) { has_no_repeats(result) }

  in_order = holds.sorted_by(hold => hold.from)
  prove if are_separate(holds) { are_separate(in_order) }
  var found = List<Conflict>()
  for index, first in in_order {
    invariant every i in 0..index {
      every j in i + 1..in_order.size {
        if are_in_conflict(in_order[i], in_order[j]) {
          found.has(Conflict { first: in_order[i], second: in_order[j] })
        }
      }
    }

    invariant every each in found {
      in_order[..index].has(each.first) and are_in_conflict(each.first, each.second)
    }

    invariant if are_separate(in_order) { has_no_repeats(found) }

    found.append(conflicts_with(first, in_order[index + 1..]))
  }

  found
}

// The harm: if nothing is reported, then no spot on the floor ever had two vehicles' holds on it.
pub proof fn silence_means_exclusive_use(
  holds: [Hold],
  a: Hold,
  b: Hold,
  time: Int,
  x: Int,
  y: Int,
) {
  require holds.has(a), is_held_at(a, time), a.zone.area.has_point(x, y)
  require holds.has(b), is_held_at(b, time), b.zone.area.has_point(x, y)
  claim if find(holds).is_empty() { a.holder.number == b.holder.number }
}

// The opposite harm: a conflict only covers times when, by the log, both vehicles held their zones.
pub proof fn no_false_alarm(grants: [Grant], releases: [Release], found: Conflict, time: Int) {
  require found.from() <= time < found.to()
  claim if find(rebuild(grants, releases)).has(found) {
    is_held(found.first.ticket(), time, grants, releases)
      and is_held(found.second.ticket(), time, grants, releases)
  }
}

pub fn Conflict.from(self) -> Time { max(@first.from, @second.from) }

pub fn Conflict.to(self) -> Time { min(@first.to, @second.to) }
