// A vehicle's or the controller's processes take turns. The runner kills or stops each just once,
// and only starts the next when the one that it killed has gone.
import records/events { Entry, Source, VehicleId }
import ./pauses { was_killed }
import ./roster { has_ended }
import ./whereabouts { halted_at }

pub table Problem | text: Str {
  out_of_turn     | "started out of turn"
  halted_twice    | "was killed or stopped twice"
}

spec fn is_numbered_just_before(a: Source, b: Source) -> Bool {
  match (a, b) {
    (:controller(first), :controller(second)) => first >= 1 and second == first + 1
    (:vehicle(first), :vehicle(second)) =>
      first.number == second.number and first.life >= 1 and second.life == first.life + 1
    else => false
  }
}

// The rule: a restart follows both the kill and the end of the process before it, and no process is
// killed or stopped twice.
pub spec fn is_in_turn(log: [Entry], next: Entry) -> Bool {
  match next.event {
    :start => every other: Source {
      if is_numbered_just_before(other, next.source) {
        was_killed(log, other) and has_ended(log, other)
      }
    }
    :kill | :stop => halted_at(log, next.source) is none
    else => true
  }
}

pub type Turns {
  killed: Set<Source> = Set(),
  halted: Set<Source> = Set(),
  ended: Set<Source> = Set(),
  pub readonly log: ProofOnly<List<Entry>> = proof_only([]),
}
  claim every source: Source { @killed.has(source) == was_killed(@log, source) }
  claim every source: Source { @halted.has(source) == (halted_at(@log, source) is not none) }
  claim every source: Source { @ended.has(source) == has_ended(@log, source) }

pub fn Turns.new() -> Turns {
  claim result.log.is_empty()

  Turns {}
}

fn predecessor(source: Source) -> Source? {
  claim every other: Source { is_numbered_just_before(other, source) == (result == other) }

  match source {
    :controller(life) if life > 1 => :controller(life - 1)
    :vehicle(id) if id.life > 1 => :vehicle(VehicleId { ..id, life: id.life - 1 })
    else => none
  }
}

// Takes each entry of the log in turn, and returns what's wrong with it, if anything.
pub fn Turns.add(edit self, entry: Entry) -> Problem? {
  claim @log == old @log + [entry]
  claim (result is none) == is_in_turn(old @log, entry)

  @log = proof_only(@log + [entry])
  match entry.event {
    :start => if predecessor(entry.source) is some(previous) {
      if not (@killed.has(previous) and @ended.has(previous)) { return :out_of_turn }
    }
    :kill | :stop => {
      if entry.event is :kill { @killed.add(entry.source) }
      if not @halted.add(entry.source) { return :halted_twice }
    }
    :end(_) => @ended.add(entry.source)
    else => {}
  }

  none
}
