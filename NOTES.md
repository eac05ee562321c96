# Notes

## Rules that must always hold
1. A conflict is reported exactly when two vehicles' holds overlap in time on zones that intersect,
   and once for each such pair of holds.
2. A process holds a ticket's zone at an instant exactly when some grant of that ticket has begun and
   hasn't expired, and the process hasn't yet released the ticket. So a killed vehicle holds its zones
   until their last renewals expire.
3. A vehicle that was inside a zone without a grant for it is reported.
4. Every violation is reported, even if the run ended early, with the seed and the log lines around it.
   A line's number there is its number in the file, counting cover text.
5. A pause never excuses a violation or makes one up: the conflicts and trespasses are those of the
   same log without its `pause` and `resume` lines.
6. The same seed always gives the same kills and starts, at the same times, with or without pauses.
   The same options give the same pauses.
7. However a run ends, no child is left frozen or running, and all that each one logged is kept. That
   includes what it logs as it shuts down, even if its wrapper script dies first.
8. A log that's damaged, cut short or empty is never SAFE. This covers only the damage that README.md
   lists. Cover text isn't damage.
9. A new run is never SAFE if a child ended by itself, no vehicle entered a zone for longer than
   `--max-idle`, or a grant was for more than 100 leases.
10. A log that the runner wrote is never doubted for a start out of turn, a second kill or stop, a late
    `begin` or an early `finish`.

## Other rules
These are the ones that neither SPEC.md nor README.md gives.

### Holds and stays
- Only the vehicle process that got a grant can end its hold early. Neither the controller nor the
  vehicle's next process can, and a `stop` frees nothing.
- A vehicle that's killed or stopped is taken to have been cleared away when its hold runs out.
- A hold or a stay doesn't include its last instant, so one may begin just as another ends.
- A vehicle is the same one after a restart. It can't conflict with itself, and a grant to any of its
  processes covers it until that expires, even one that never started.
- A renewal that's logged after a kill still lengthens the hold. Grants of different tickets stay
  separate holds.
- A grant covers only the zone that it names, and not another that lies inside that one.
- A release between a process's `kill` and its `end` counts. A grant or an entry that follows the `end`
  is still checked.
- A pause lasts until its process's next `resume`, `kill` or `end` line. The process's own lines in
  that time are checked as usual.

### Reports
- A violation describes the whole hold. Its excerpt marks the hold's first grant and its release. If
  the hold ran out, it marks the first grant, the earliest grant that has the final expiry, and the
  process's kill if that's before the expiry. Of several `kill` lines for one process, only the last is
  considered. Grants at the same time go in the log's order.
- "Between the two grants" means the first grant of each hold.
- A trespass is shown with the vehicle's last real hold on that zone to have begun by then. If there's
  none, it's shown with the last grant that held nothing, because it expired at or before its own time.
- A violation names the latest pause, to have begun by the time that it did, of each vehicle process
  that it names and of the controller's processes together. Of two that began at once, that's the later
  line. It leaves out one that had ended by the time that the earliest of its holds and stay began.
  They go in order of beginning, then in the log's order, and the excerpt marks both ends of each.
- "Checked" counts every `grant` line, even one that holds nothing, and every `pause` line, even one
  that's a doubt. It mentions pauses only if there is one.
- A `stop` isn't counted or described as a kill.

### Doubts and cover text
- A start out of turn, a second kill or stop, a late `begin` and an early `finish` are one doubt for
  each such line, besides any other that it has. They go among the other doubts in the order of their
  lines.
- A `resume` that's timed before its `pause` is a doubt. Neither that, nor a `pause` of a process that's
  paused or killed, nor a `resume` of one that isn't paused, begins or ends a pause. One that's outside
  its process's `start` and `end` is a doubt for that as well.
- Cover text needn't be UTF-8. The text around a record that's above `begin` or below `finish` is still
  cover text.
- In a file with several runs, cover text is what's above the first `begin`, or below a `finish` and
  above any next `begin`.
- A doubt never marks cover text. "The log stops" marks the last line that isn't cover text, and "the
  log goes on" marks the first such line after `finish`.

### The schedule
- A kill that's drawn for something that's already down is left out of the schedule.
- A pause is left out of the schedule if its process is down or paused, or has another step at that
  instant. A kill that's due just as a pause ends goes ahead with no resume. The next process can be
  paused once it has started, however long the last pause was meant to be.
- A step that's late is never skipped or taken out of order. A restart waits until the killed process
  has gone.

### Runs
- Unless `--out` is absolute, keep its path under 85 bytes, since the controller's socket goes there.
- A run ends early if a child can't be started, ends by itself, or logs a line that isn't an event or
  isn't on the runner's clock. SIGINT, SIGTERM and SIGHUP end it too. The log is checked either way.
- Only the runner may log `stop`, `pause` or `resume`. It logs `stop` just before it sends the SIGTERM.
- A child that has ended by itself isn't signaled, and gets no `kill`, `pause` or `stop` line.
- A child's last line that a kill may have cut short is kept as a note, and isn't an event.
- Vehicles are stopped before the controller, so that they can release their zones.
- What's resumed at the end of a run gets its `resume` line too.
- On an idle machine, a child that has crashed or been killed gets its `end` within half a second,
  even if a process outside the run holds its output open.
- A standstill goes by the times on the `enter` lines. So one that's only found afterward, as when the
  runner was suspended, still ends the run, and an entry that's waiting in a pipe counts. The runner
  looks 1 MB ahead in each pipe, which is all that Linux lets one hold by default.
- A grant of more than 100 leases is trouble even while the children are being stopped, and even if it
  holds nothing. The limit goes by `--lease` exactly, and not by the whole milliseconds of `--lease-ms`.
- The log is in the order that lines were read, so the times of different processes may be slightly
  out of order.
