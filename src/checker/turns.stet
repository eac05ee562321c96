// A vehicle's or the controller's processes take turns. The runner kills or stops each just once,
// and only starts the next when the one that it killed has gone.
import records/events { Record, Source, VehicleId }
import ./roster { Roster, halted_at, has_ended, was_killed }

pub table Problem | text: Str {
  out_of_turn     | "started out of turn"
  halted_twice    | "was killed or stopped twice"
}

spec fn is_numbered_just_before(a: Source, b: Source) -> Bool {
  match (a, b) {
    (:controller(first), :controller(second)) => first >= 1 and second == first + 1
    (:vehicle(first), :vehicle(second)) =>
      first.number == second.number and first.life >= 1 and second.life == first.life + 1
    else => false
  }
}

// The rule: a restart follows both the kill and the end of the process before it, and no process is
// killed or stopped twice.
pub spec fn is_in_turn(log: [Record], next: Record) -> Bool {
  match next.event {
    :start => every other: Source {
      if is_numbered_just_before(other, next.source) {
        was_killed(log, other) and has_ended(log, other)
      }
    }
    :kill | :stop => halted_at(log, next.source) is none
    else => true
  }
}

fn predecessor(source: Source) -> Source? {
  claim every other: Source { is_numbered_just_before(other, source) == (result == other) }

  match source {
    :controller(life) if life > 1 => :controller(life - 1)
    :vehicle(id) if id.life > 1 => :vehicle(VehicleId { ..id, life: id.life - 1 })
    else => none
  }
}

// What's wrong with the record, if anything. `roster` has the lines above it.
pub fn problem_with(record: Record, roster: Roster) -> Problem? {
  claim (result is none) == is_in_turn(roster.log, record)

  match record.event {
    :start => if predecessor(record.source) is some(previous) {
      if not (roster.has_kill(previous) and roster.has_end(previous)) { return :out_of_turn }
    }
    :kill | :stop => if roster.first_halt(record.source) is not none { return :halted_twice }
    else => {}
  }

  none
}
