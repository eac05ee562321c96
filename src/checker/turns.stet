// A vehicle's or the controller's processes take turns. The runner kills or stops each just once,
// and only starts the next when the one that it killed has gone.
import records/events { Entry, Source }
import ./pauses { was_killed }
import ./roster { has_ended }
import ./whereabouts { halted_at }

spec fn is_numbered_just_before(a: Source, b: Source) -> Bool {
  match (a, b) {
    (:controller(first), :controller(second)) => first >= 1 and second == first + 1
    (:vehicle(first), :vehicle(second)) =>
      first.number == second.number and first.life >= 1 and second.life == first.life + 1
    else => false
  }
}

// The rule: a restart follows both the kill and the end of the process before it, and no process is
// killed or stopped twice.
pub spec fn is_in_turn(log: [Entry], next: Entry) -> Bool {
  match next.event {
    :start => every other: Source {
      if is_numbered_just_before(other, next.source) {
        was_killed(log, other) and has_ended(log, other)
      }
    }
    :kill | :stop => halted_at(log, next.source) is none
    else => true
  }
}
