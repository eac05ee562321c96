// How a built-in program logs.
import io
import tasks
import records/events { Event }
import records/floor { Floor }

// The line is in the runner's pipe when this returns, so a kill can't lose it.
pub fn log(at: Int, event: Event, floor: Floor) {
  tasks.uncanceled(forever, () => io.write_stdout("{at} {event.text(floor)}\n"))
}
