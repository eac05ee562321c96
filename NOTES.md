# Notes

## Rules that must always hold
1. A conflict is reported exactly when two vehicles' holds overlap in time on zones that intersect,
   and once for each such pair of holds.
2. A process holds a ticket's zone at an instant exactly when some grant of that ticket has begun and
   hasn't expired, and the process hasn't yet released the ticket. So a killed vehicle holds its zones
   until their last renewals expire.
3. A vehicle that was inside a zone without a grant for it is reported.
4. Every violation is reported, even if the run ended early, with the seed and the log lines around it.
   A line's number there is its number in the file, counting cover text.
5. A pause never excuses a violation or makes one up: the conflicts and trespasses are those of the
   same log without its `pause` and `resume` lines.
6. The same seed always gives the same kills and starts, at the same times, with or without pauses.
   The same options give the same pauses.
7. However a run ends, no child is left frozen or running, and all that each one logged is kept. That
   includes what it logs as it shuts down, even if its wrapper script dies first.
8. A log that's damaged, cut short or empty is never SAFE. This covers only the damage that README.md
   lists. Cover text isn't damage.
9. A new run is never SAFE if a child ended by itself, no vehicle entered a zone for longer than
   `--max-idle`, or a grant was for more than 100 leases.
10. A log that the runner wrote is never doubted for a start out of turn, a second kill or stop, a late
    `begin` or an early `finish`.

## Other rules
- The runner defines the protocol and the log's format, and has a controller and vehicles of its own
  that stand in until others are named. A real controller needs an adapter.
- Only the vehicle process that got a grant can end its hold early. A controller that frees a killed
  vehicle's zone is the bug to be caught, so it isn't believed, and nor is the vehicle's next process.
- A killed vehicle is taken to have been cleared away when its hold runs out. So it isn't reported for
  never logging an exit. Nor is one that's stopped.
- A `stop` frees nothing, and isn't counted or described as a kill. A log needn't have any.
- A `kill` or `stop` that follows its process's `end` doesn't move a stay that the `end` has ended.
- A hold or a stay doesn't include its last instant, so one may begin just as another ends. A stay
  always includes the instant of entering, even after its process's `kill` or `stop`.
- A vehicle is the same one after a restart. It can't conflict with itself, and a grant to any of its
  processes covers it until that expires, even one that never started.
- A renewal never shortens a hold, and one that's logged after a kill still lengthens it. Grants of
  different tickets stay separate holds.
- A violation describes the whole hold. Its excerpt marks the hold's first grant and its release. If
  the hold ran out, it marks the first grant, the earliest grant that has the final expiry, and the
  process's kill if that's before the expiry. Of several `kill` lines for one process, only the last is
  considered. Grants at the same time go in the log's order.
- "Between the two grants" means the first grant of each hold. "Checked N grants" counts every grant
  line, even one that holds nothing.
- A trespass is shown with the vehicle's last real hold on that zone to have begun by then. If there's
  none, it's shown with the last grant that held nothing, because it expired at or before its own time.
- A grant covers only the zone that it names, and not another that lies inside that one.
- A run ends early if a child can't be started, ends by itself, or logs a line that isn't an event or
  isn't on the runner's clock. SIGINT, SIGTERM and SIGHUP end it too. The log is checked either way.
- A child that had gone before its kill or its SIGTERM ended by itself, however far behind the runner
  is. It isn't killed, paused or stopped, and gets no line for that.
- On an idle machine, a child that has crashed or been killed gets its `end` within half a second,
  even if a process outside the run holds its output open. After a SIGTERM, such output is read until
  it closes or the five seconds are up, for the sake of rule 15.
- A standstill goes by the times on the `enter` lines. So one that's only found afterward, as when the
  runner was suspended, still ends the run, and an entry that's waiting in a pipe counts. The runner
  looks 1 MB ahead in each pipe, which is all that Linux lets one hold by default.
- A grant of more than 100 leases is trouble even while the children are being stopped, and even if it
  holds nothing. The limit goes by `--lease` exactly, and not by the whole milliseconds of `--lease-ms`.
- Vehicles are stopped before the controller, so that they can release their zones.
- The runner logs `stop` just before it sends a child SIGTERM, and nobody else may log that.
- A kill is SIGKILL, and also ends whatever the child started, with no warning. One that's drawn for
  something that's already down is left out of the schedule.
- A pause is left out of the schedule if its process is down or paused, or has another step at that
  instant. A kill that's due during a pause, or just as it ends, goes ahead with no resume. The next
  process can be paused once it has started, however long the last pause was meant to be.
- A longer `--duration` extends a seed's schedule, and doesn't change its beginning. It can't be more
  than 10,000,000 times `--kill-every` or `--pause-every`.
- A pause is SIGSTOP and a resume is SIGCONT, to the child's process group. Only the runner logs them.
  However a run ends, all that's paused is resumed, with its line, before any child gets SIGTERM.
- Paused time counts toward `--max-idle`.
- A pause lasts until its process's next `resume`, `kill` or `end` line. The process's own lines in
  that time are checked as usual, and so are its stays and grants.
- A `pause` of a process that's paused or killed is a doubt, and so is a `resume` of one that isn't
  paused, or that's timed before its `pause`. Neither begins or ends a pause. One that's outside its
  process's `start` and `end` is a doubt for that as well, like any other line.
- A violation names the latest pause, to have begun by the time that it did, of each vehicle process
  that it names and of the controller's processes together. Of two that began at once, that's the later
  line. It leaves out one that had ended by the time that the earliest of its holds and stay began.
  They go in order of beginning, then in the log's order, and the excerpt marks both ends of each.
- "Checked" counts every `pause` line, even one that's a doubt, and mentions pauses only if there is one.
- On a busy machine a step may be late, but it's never skipped or taken out of order. A restart waits
  until the killed process has gone.
- A child's last line that a kill may have cut short is kept as a note, and isn't an event.
- A log opens with the runner's `begin` and closes with its `finish`. A line outside them is cover text,
  even if it isn't UTF-8, unless it reads as an event. Events there are a doubt, and are still checked,
  and the text around them is still cover text.
- In a file with several runs, cover text is what's above the first `begin`, or below a `finish` and
  above any next `begin`.
- A doubt never marks cover text. "The log stops" marks the last line that isn't cover text, and "the
  log goes on" marks the first such line after `finish`.
- A process's lines lie between its `start` and its `end`, both in the log's order and in time. Any
  other is a doubt. A release that follows the `end` line frees nothing, but a grant or an entry there
  is still checked. A release between the `kill` and the `end` counts.
- A start out of turn, a second kill or stop, a late `begin` and an early `finish` are one doubt for
  each such line, besides any other that it has. They go among the other doubts in the order of their
  lines. A `stop` doesn't stand in for the `kill` before a restart.
- The log is in the order that lines were read, so the times of different processes may be slightly
  out of order.
- `--out` has to be a new or empty folder. Unless it's absolute, keep its path under 85 bytes, since
  the controller's socket goes there.
- A built-in vehicle takes up to a tenth of `--lease` to cross a zone, and only enters with half of its
  grant left. If a pause or the machine stalls it for longer than that allows, it's a trespass.
