# Zone grant soak runner
`soak` starts a zone controller and dozens of simulated vehicles, and kills and restarts them on a
schedule that it makes from a seed. It can freeze them too. Then it checks their logs for two kinds of
violation:
- a **conflict**, where two vehicles held zones that intersect at the same time
- a **trespass**, where a vehicle was inside a zone without a grant for it

Each is reported with the seed and the log lines around it. It runs on Linux.

    stet release -o out/soak

    out/soak run --out night --duration 8h         # 36 vehicles, and about a kill a second
    out/soak check night                           # print that run's report again
    out/soak run --dry-run --seed 42 --duration 1m # print a seed's schedule

    # Freeze processes too, about five times a second.
    out/soak run --out frosty --duration 1h --pause-every 200ms

    # Plant a bug in the built-in controller, and see it caught.
    out/soak run --out demo --seed 42 --duration 10s --fault hasty

`out/soak run --help` lists the options. `--vehicles` may be 1 to 1,000, and `--duration` up to
10,000,000 times `--kill-every` and `--pause-every`. The log is run.log in the run's folder. A seed and
its options repeat the kills and pauses, but not the timing of the processes, so a rare race may take
several runs.

Eight hours make about 200 MB of log, which takes 3 seconds and 770 MB of memory to check. With 4.7
million grant lines, from a controller that renews four times a second, it takes 870 MB. A
schedule with ten million each of kills and pauses takes 1.4 GB.

| Exit code | Verdict | Meaning |
|-|-|-|
| 0 | SAFE | The run finished, and there was no violation |
| 1 | UNSAFE | There was a violation |
| 2 | none | An option or a file couldn't be used |
| 3 | INCONCLUSIVE | There was no violation, but there's a **doubt**: the run was stopped early, a child ended by itself, the floor stood still, a grant was far too long, the log is damaged or cut short, or no vehicle entered a zone |

## Cover text
To say which build a log tested, or that it's been signed off, type lines above the runner's `begin`
line or below its `finish` line. Use any editor, once the run is over, or:

    { echo 'Controller build 4.2.1'; cat night/run.log; } > covered && mv covered night/run.log
    echo 'Signed off 2027-01-07' >> night/run.log

This **cover text** needs no special mark, and may be of any length, in any language. Leave `begin` and
`finish` on lines of their own. `soak check` skips it, and counts its lines, blank ones too, just before
"Checked":

    Skipped 2 lines of cover text.

A line's number in a report is still its number in the file, and an excerpt may show cover text beside
a marked line. `soak run` writes none.

- Text between `begin` and `finish` is a doubt. A log with no `begin` has no cover text at its top, and
  one with no `finish` has none at its bottom.
- **A line that reads as one of the log's own is never cover text.** It's a doubt, and is still checked,
  so that a second run or a misplaced grant can't hide there. To quote one, put something in front of
  it, as in `> 200 v1.1 enter dock`.

## Pauses
`--pause-every TIME` is the average time between pauses, and without it nothing is paused. Each lasts
from 1ms to `--max-pause` (1s by default), and `--controller-share` aims them as it does kills. A seed
gives the same kills and starts with or without them.

A pause is SIGSTOP and a resume is SIGCONT, to the child's whole process group. So a program that has
left that group, as under `setsid` or `timeout`, isn't frozen. The runner logs `TIME v2.1 pause` and
`TIME v2.1 resume`. A process can be killed during a pause, and then gets no resume. Whatever is still
paused at the end of a run is resumed before any child gets SIGTERM.

**A frozen vehicle stays where it is, and its grants run out as usual.** So being frozen in a zone past
its grant is a trespass. A pause never excuses a violation, but the report names those that led up to
it, of its vehicles and of the controller:

    v1.1 was paused from 0.090000s to 1.500000s.
    controller.1 was paused from 0.900000s on.

The second is one that the log never ends.

**A built-in vehicle can stand a pause of up to two fifths of `--lease`,** which is 2s by default. It
only enters a zone with over half a lease left, and crosses it within a tenth. Keep `--max-pause` well
under that, since a busy machine's delays come out of the same margin, and so does a second pause that
comes before the vehicle has run again. With longer pauses, expect trespasses.

**The built-in controller can stand a pause of any length,** since the vehicles wait for it off the
floor. But paused time counts toward `--max-idle`.

## When a run ends early
**The floor stands still.** If more than `--max-idle` (60s by default) passes with no vehicle entering
a zone, the runner logs `trouble saw no vehicle enter a zone for 60s` and ends the run. It counts from
the latest entry, or else the run's beginning, until it begins to stop the children. Grants, renewals,
restarts and notes aren't entries.

A shorter standstill goes unnoticed, so a controller that hangs until its next restart, or just before
the run ends, can still be SAFE. Raise the limit if a sound run can go that long without an entry: with
a long `--lease`, since killed vehicles keep their zones until it's over, with a long `--max-downtime`
or `--max-pause`, with few or slow vehicles, or with programs that are slow to start.

**A grant is far too long.** If its EXPIRES is more than 100 times `--lease` after its own TIME, as when
it's in the wrong unit, the run ends. The grant is kept and checked like any other, and a run's first
is followed by `trouble granted a zone for more than 100 times --lease`.

Either way, the children are stopped as usual and the log is checked, so the run is UNSAFE if it had a
violation, and otherwise INCONCLUSIVE. Only `soak run` watches for these. `soak check` goes by the
`trouble` lines that it finds.

## What a verdict leaves out
- A run with no kills can be SAFE. The report's last lines count the grants and the kills.
- A violation at the very end of a cut log counts, though the lost lines might have cleared it. An entry
  can be logged just ahead of its grant, so about 1 in 1,000 cuts of a sound log is UNSAFE, with a doubt.
- SAFE doesn't mean that every vehicle moved. One that keeps entering zones is enough.
- A pause counts even if it froze nothing, or overran `--max-pause` because the runner was late.
- Only the damage that's listed for a **whole** log, under "What's proved", is noticed. Log lines have
  no numbers or checksums, so a log that has lost a grant line, or had a digit changed, can still be SAFE.
  Above `begin` or below `finish`, a line that's too damaged to read passes for cover text.
- The floor is trusted. Nothing shows that floor.txt is still the one that the run used.
- A log should be an ordinary file of one run, left alone during runs and checks. Joined logs show
  violations that never happened.
- A crash at the very moment of SIGTERM passes, and a child may end in any way after it, even by a
  segmentation fault. That moment includes the time that it takes to kill what the crashed child started.
- Hanging in a zone after SIGTERM passes too, since a stay with no `exit` ends at the `stop` line.
- A restarted vehicle that finds itself inside a zone has to log `enter` again before its `exit`.
  Otherwise that `exit` is a doubt.

## Your own floor, controller and vehicles
`--floor FILE` has a line for each zone: its name, and its left, top, right and bottom edges as whole
numbers. Zones that only touch don't intersect.

    dock 0 0 40 25
    ramp 35 10 60 15  # This reaches into the dock.

`--controller PROGRAM` and `--vehicle PROGRAM` replace the built-in programs. They're started as

    PROGRAM --floor FILE --socket PATH --state FILE --lease-ms N
    PROGRAM --floor FILE --socket PATH --id VEHICLE --seed N --lease-ms N

The state file is the controller's to keep across restarts. A VEHICLE such as `v7.2` is the second
process of vehicle 7. At the end of a run, each gets SIGTERM, and SIGKILL five seconds later. The runner
logs `TIME v7.2 stop` as it sends the SIGTERM. A child that had gone by then "ended by itself", however
far behind the runner is.

A child may hand its standard output and error to a service outside the run. If it crashes or is killed,
they're read for another tenth of a second. After its SIGTERM they're read until they close, so a service
that keeps them open adds those five seconds to the run's end.

They log these lines on standard output, and anything else on standard error. Times are microseconds
on CLOCK_MONOTONIC. A vehicle numbers its requests, and that number is the TICKET. **Each line has to
be flushed by the time given here,** or a kill could lose it.

| Who | Line | When |
|-|-|-|
| Controller | `TIME grant VEHICLE TICKET ZONE EXPIRES` | Before it tells the vehicle. To renew a grant, log it again |
| Vehicle | `TIME enter ZONE` | Before it enters |
| Vehicle | `TIME exit ZONE` | Once it has left |
| Vehicle | `TIME release TICKET ZONE` | Before it tells the controller |

A release is final: a process can't use a ticket again once it has released it. A ticket here is one
process's number for one zone. A grant of it at or after the time of its first release holds nothing,
whether that's a renewal that crossed the release or a first grant that came too late.

The grants of one ticket that overlap or touch in time are one **hold**. It lasts from the first of
them until the release or their latest expiry, whichever is sooner. A renewal that comes after the
hold has run out begins a new one, and nothing is held in between.

If you replace both, they can talk however they like. The built-in ones send lines on the Unix
socket: `request VEHICLE TICKET ZONE`, which gets `granted EXPIRES` or `refused`, and
`release VEHICLE TICKET ZONE`, which gets no reply.

## What's proved
**The verdict,** for any log. An **entry** is a line that reads as one of the log's own, and
src/checker/rules.stet says what the entries mean.
- It's UNSAFE exactly when the entries show a conflict or a trespass. Otherwise it's SAFE exactly when
  the log is whole, and INCONCLUSIVE if it isn't.
- A log is **whole** if all of these hold:
  - Its entries run from one `begin` to one `finish`, every line between those can be read, and it has
    no `trouble`.
  - Each process's lines lie between its one `start` and its `end`, both in order and in time.
  - Its `begin` isn't timed after any `start`, nor its `finish` before any `end`.
  - After a vehicle's or the controller's `.1`, each process's `start` is below both the `kill` and the
    `end` of the one numbered just before it.
  - No process has more than one `kill` or `stop` line in all. Older logs have no `stop`, and need none.
  - Some vehicle entered a zone. None entered one that it was already in, or left one that it hadn't
    entered by then.
  - No `pause` is of a process that's already paused or killed, and every `resume` is of a paused one.
- So cover text never changes the verdict. An entry above `begin` or below `finish` isn't cover text,
  and a log that has one is never SAFE.
- A vehicle's **stay** in a zone lasts from its `enter` to its `exit`. With no `exit`, it lasts until the
  process's first `kill` or `stop` line, or its next `end` line if that comes first. It always includes
  the instant of entering, and if the log has none of those lines, only that instant counts.
- A line is never read as another kind of event, so a grant line between `begin` and `finish` is either
  a grant or a doubt. No grant, release or stay that's read is then lost or made up, except that a
  release after its process's `end` line frees nothing.
- An entry on a last line that has no line ending may have been cut, so it's a doubt and not an event,
  unless it's `finish`.
- A process holds a ticket's zone at an instant exactly when some grant of that ticket has begun and
  hasn't expired, and that same process hasn't yet released the ticket. So a killed vehicle, which
  releases nothing more, holds its zones until their last renewals expire.
- No two holds of one ticket overlap or touch, so renewals never split a hold.
- The conflicts that are found are exactly the pairs of holds, by different vehicles, that overlap in
  time on zones that share a point of the floor. Each pair is found once.
- A stay is found to be a trespass exactly if, at some instant of it, the vehicle didn't hold the zone.
- Two vehicles' stays never overlap in time, on zones that intersect, without a violation.
- The conflicts and trespasses are those of the same log without its `pause` and `resume` lines.
- Each violation that's found is passed on to be printed, as an item of its own.

These proofs are about the log, and not about the run that wrote it. They take the log's times, names
and numbers as they're read, and the zones as floor.txt gives them when the log is checked. They don't
cover the report's words. A damaged log can still be whole, as when it has lost a `grant`, `stop` or
`trouble` line, or a `kill` that no restart followed.

**The schedule,** for any seed and options. This is the plan that `--dry-run` prints. A busy or suspended
runner takes its steps late, so a real outage or pause can last longer than planned.
- Its steps are in order of time, and are just these:
  - a first start of each process
  - a kill for each outage that the seed draws, and a restart unless the run is over first
  - each pause that the seed draws and that isn't left out, and a resume unless a kill or the end of
    the run comes first
- Each process's starts and kills alternate, beginning with a start. No two of its steps are at the
  same time.
- The kills and starts are the same, at the same times, with or without pauses.
- Only a running process is paused, and only a paused one is resumed.
- An outage lasts no longer than `--max-downtime`, and a pause no longer than `--max-pause`.
- It has no more than 1,000 vehicles.

The compiler also keeps the scheduler and the checker away from clocks, files and the system's random
numbers, so a schedule depends only on its seed and options.

**A scheduled kill** sends no signal but SIGKILL. That the child and whatever it started then die, and
that nothing else warns them first, is only tested.

**A crash.** Before a scheduled kill or the last SIGTERM, the runner asks the system whether a child has
ended, and only goes ahead if it hasn't. That one which has ended by itself then gets a `trouble` line,
so that the run is never SAFE, is only tested.

**A pause** sends no signal but SIGSTOP, and a resume none but SIGCONT, each to the whole group. The
runner asks no child to stop while it has any marked as paused. That the marks are right, that the
signals and their lines are sent, and that the processes freeze and go on, is only tested.

**A standstill.** From the `enter` lines that it's given, in any order, the idle timer finds exactly
whether and when more than `--max-idle` passed without one. That the runner gives it every such line,
asks it in time and then ends the run is only tested.

**A long grant.** A run that logs a grant of more than 100 leases also logs `trouble`, and a shorter
grant never causes that. The rest is only tested: what the `trouble` line says, that it comes once and
right after the grant, that both lines reach the file, and that the run ends.

**The end of a run.** Unless the runner itself crashes or is killed, it doesn't finish while a child
is still on its list of processes. That the list is right, and the child has gone, is only tested.

## What's only tested
- Reading the floor, finding where the log's lines end, and reading a line's times, names and numbers.
- The report's words, counts and excerpts, including the seed, which hold and pauses are named and which
  lines are marked, and the command's exit code. The whole checker is also compared with a slow model, on
  generated logs.
- How many lines of cover text a report counts, which lines of a damaged log those are, and that `run`
  writes none.
- That a seed's schedule stays the same from one version to the next, that a longer run only extends
  it, how often it kills and pauses, and carrying out its steps. That no pause is left out needlessly is
  compared with a slow model.
- The options that are refused, including the limit on `--duration`.
- Turning the children's output into the log, stopping every child, and reading its last output. These
  are tested with real processes too, including frozen ones, wrapped ones and ones whose output is held
  open. So is how soon a child that has crashed or been killed gets its `end`.
- That each SIGTERM gets its `stop` line, and that the runner's own logs never count as damaged.
- That a standstill or a long grant ends the run, so that it's never SAFE. That's tested on generated
  runs in simulation, and with real processes. Both include a runner that's suspended.
- The built-in controller and vehicles. The controller is also soaked with vehicles that renew their
  grants, in simulation and as real processes. The real ones need python3.

Checked at run time: a zone has some area, a stay has some length, a doubt that's found in reading has a
line, and a child isn't started while its last process is still there. A slip in the code would stop
the program at one of these.

## The layers
| Folder | What it does |
|-|-|
| src/records | The floor, and the log's format |
| src/chaos | The schedule of kills and pauses |
| src/collector | Starts, kills, pauses and stops the children, and writes the log |
| src/checker | Reads the log, rebuilds the holds, finds violations and writes the report |
| src/simulator | The built-in controller and vehicle |
