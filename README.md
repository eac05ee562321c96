# Zone grant soak runner
A zone controller grants a warehouse's driverless vehicles the sole use of zones of the floor. `soak`
tests whether such a controller stays safe through crashes. It starts the controller and dozens of
simulated vehicles as its child processes, and kills and restarts them for hours, on a schedule that it
makes from a seed. It can freeze them too. Then it checks their logs for two kinds of violation:
- In a **conflict**, two vehicles held zones that intersect at the same time.
- In a **trespass**, a vehicle was inside a zone without a grant for it.

Each is reported with the seed and the log lines around it. `soak` runs on Linux. It has a controller
and vehicles built in, so you can try it before you plug in your own.

## Running a soak
Build the program, and run it for ten seconds:

    stet release -o out/soak
    out/soak run --out first --seed 42 --duration 10s

It saves its log as first/run.log and the zones as first/floor.txt, and prints a report like this one.
Your counts of grants and entries may differ. An **entry** is one vehicle's entering one zone.

    Checked 510 grants, 499 entries, 6 vehicle kills, 0 controller kills.
    Run with --seed 42 --vehicles 36 --duration 10s --kill-every 1s --max-downtime 2s --controller-share 5 --lease 5s --max-idle 60s
    SAFE: 0 conflicts, 0 trespasses, 0 doubts

The second line has the options that repeat the run. They repeat its kills and pauses, but not the
timing of the processes, so a rare race may take several runs. The last line has the verdict.

| Exit code | Verdict | Meaning |
|-|-|-|
| 0 | SAFE | The run finished, with no violation and no doubt. |
| 1 | UNSAFE | There was a violation. |
| 2 | none | An option or a file couldn't be used. |
| 3 | INCONCLUSIVE | There was no violation, but there was a doubt. |

A **doubt** is a reason that the log can't show the run to be safe: the run was stopped early, a child
ended by itself, the floor stood still, a grant was far too long, the log is damaged or cut short, or no
vehicle entered a zone.

Here are the other usual commands:

    # Soak overnight, with 36 vehicles and about a kill a second.
    out/soak run --out night --duration 8h

    # Print that run's report again.
    out/soak check night

    # Freeze processes too, about five times a second.
    out/soak run --out frosty --duration 1h --pause-every 200ms

    # Print a seed's schedule, and start nothing.
    out/soak run --dry-run --seed 42 --duration 1m

    # Plant a bug in the built-in controller, and see it caught.
    out/soak run --out demo --seed 42 --duration 10s --fault hasty

`out/soak run --help` lists the options. `--out` has to be a new or empty folder, and `--lease` says how
long a grant should last. `--vehicles` may be 1 to 1,000, and `--duration` up to 10,000,000 times
`--kill-every` and `--pause-every`.

Eight hours make about 200 MB of log, which takes 3 seconds and 770 MB of memory to check. With 4.7
million grant lines, from a controller that renews four times a second, it takes 870 MB. A
schedule with ten million each of kills and pauses takes 1.4 GB.

## Reading a violation
The `hasty` controller above frees a killed vehicle's zones without waiting for its grants to expire.
These commands write a short log with that same bug, and check it:

    mkdir example
    printf '%s\n' 'dock 0 0 4 4' 'ramp 3 0 9 4' > example/floor.txt
    echo '0 runner begin 42 --vehicles 2
    1 controller.1 start
    2 v1.1 start
    3 v2.1 start
    100 controller.1 grant v1.1 1 dock 500
    110 v1.1 enter dock
    120 v1.1 kill
    130 v1.1 end signal 9
    300 controller.1 grant v2.1 1 ramp 900
    600 v2.1 release 1 ramp
    700 v2.1 end exit code 0
    710 controller.1 end exit code 0
    720 runner finish' > example/run.log
    out/soak check example

Each line of the log is a **record**, which has a time in microseconds, whom it's about, and what
happened. `v1.1` is the first process of vehicle 1, and after a restart that vehicle would be `v1.2`. A
grant names its vehicle, the number of that vehicle's request, its zone and its expiry. The check prints:

    CONFLICT (seed 42): v1.1 and v2.1 held the same floor from 0.000300s to 0.000500s
      v1.1 held dock from 0.000100s until its grant expired at 0.000500s. It was killed at 0.000120s.
      v2.1 held ramp from 0.000300s until it released it at 0.000600s.
         3  2 v1.1 start
         4  3 v2.1 start
      >  5  100 controller.1 grant v1.1 1 dock 500
         6  110 v1.1 enter dock
      >  7  120 v1.1 kill
         8  130 v1.1 end signal 9
      >  9  300 controller.1 grant v2.1 1 ramp 900
      > 10  600 v2.1 release 1 ramp
        11  700 v2.1 end exit code 0
        12  710 controller.1 end exit code 0

    Checked 2 grants, 1 entry, 1 vehicle kill, 0 controller kills.
    Run with --seed 42 --vehicles 2
    UNSAFE: 1 conflict, 0 trespasses, 0 doubts

The first line gives the seed, the vehicles and the time of the conflict, in seconds since the run began.
The next two say what each vehicle held. Then comes an excerpt of the log, in which each line has its
number in the file, and `>` marks those that show the violation.

Here v1.1 was killed on line 7, but its grant on line 5 kept the dock for it until 500. The ramp reaches
into the dock, so the controller was wrong to grant it at 300, on line 9.

A trespass is shown in the same way. It says when the vehicle first lacked a grant, how long it was
inside, and when it last held that zone, if it had by then.

## Holds and stays
A vehicle numbers its requests, and a **ticket** is one process's number for one zone. The grants of one
ticket that overlap or touch in time are one **hold**. It lasts from the first of them until the release
or their latest expiry, whichever is sooner, even if the vehicle is killed. A renewal that comes after
the hold has run out begins a new one, and nothing is held in between.

A release is final: a process can't use a ticket again once it has released it. A grant of it at or
after the time of its first release holds nothing, whether that's a renewal that crossed the release or
a first grant that came too late.

A vehicle's **stay** in a zone lasts from its `enter` to its `exit`. With no `exit`, it lasts until the
process's first `kill` or `stop` line, or its next `end` line if that comes first. It always includes
the instant of entering, and if the log has none of those lines, only that instant counts.

## Your own floor, controller and vehicles
`--floor FILE` has a line for each zone: its name, and its left, top, right and bottom edges as whole
numbers. Zones that only touch don't intersect.

    dock 0 0 40 25
    ramp 35 10 60 15  # This reaches into the dock.

`--controller PROGRAM` and `--vehicle PROGRAM` replace the built-in programs. The runner defines the
protocol and the log's format, so a real controller needs an adapter. The two programs are started as

    PROGRAM --floor FILE --socket PATH --state FILE --lease-ms N
    PROGRAM --floor FILE --socket PATH --id VEHICLE --seed N --lease-ms N

The state file is the controller's to keep across restarts. A VEHICLE such as `v7.2` is the second
process of vehicle 7. At the end of a run, each gets SIGTERM, and SIGKILL five seconds later. The runner
logs `TIME v7.2 stop` as it sends the SIGTERM. A child that had gone by then "ended by itself", however
far behind the runner is.

A child may hand its standard output and error to a service outside the run. If it crashes or is killed,
they're read for another tenth of a second. After its SIGTERM they're read until they close, so a service
that keeps them open adds those five seconds to the run's end.

They log these lines on standard output, and anything else on standard error. Times are microseconds
on CLOCK_MONOTONIC. TICKET is the number that the vehicle gave to its request. **Each line has to
be flushed by the time given here,** or a kill could lose it.

| Who | Line | When |
|-|-|-|
| Controller | `TIME grant VEHICLE TICKET ZONE EXPIRES` | Before it tells the vehicle. To renew a grant, log it again |
| Vehicle | `TIME enter ZONE` | Before it enters |
| Vehicle | `TIME exit ZONE` | Once it has left |
| Vehicle | `TIME release TICKET ZONE` | Before it tells the controller |

If you replace both, they can talk however they like. The built-in ones send lines on the Unix
socket: `request VEHICLE TICKET ZONE`, which gets `granted EXPIRES` or `refused`, and
`release VEHICLE TICKET ZONE`, which gets no reply.

## Pauses
`--pause-every TIME` is the average time between pauses, and without it nothing is paused. Each lasts
from 1ms to `--max-pause` (1s by default), and `--controller-share` aims them as it does kills. A seed
gives the same kills and starts with or without them.

A pause is SIGSTOP and a resume is SIGCONT, to the child's whole process group. So a program that has
left that group, as under `setsid` or `timeout`, isn't frozen. The runner logs `TIME v2.1 pause` and
`TIME v2.1 resume`. A process can be killed during a pause, and then gets no resume. Whatever is still
paused at the end of a run is resumed before any child gets SIGTERM.

**A frozen vehicle stays where it is, and its grants run out as usual.** So being frozen in a zone past
its grant is a trespass. A pause never excuses a violation, but the report names those that led up to
it, of its vehicles and of the controller:

    v1.1 was paused from 0.090000s to 1.500000s.
    controller.1 was paused from 0.900000s on.

The second is one that the log never ends.

**A built-in vehicle can stand a pause of up to two fifths of `--lease`,** which is 2s by default. It
only enters a zone with over half a lease left, and crosses it within a tenth. Keep `--max-pause` well
under that, since a busy machine's delays come out of the same margin, and so does a second pause that
comes before the vehicle has run again. With longer pauses, expect trespasses.

**The built-in controller can stand a pause of any length,** since the vehicles wait for it off the
floor. But paused time counts toward `--max-idle`.

## When a run ends early
**The floor stands still.** If more than `--max-idle` (60s by default) passes with no vehicle entering
a zone, the runner logs `trouble saw no vehicle enter a zone for 60s` and ends the run. It counts from
the latest entry, or else the run's beginning, until it begins to stop the children. Grants, renewals,
restarts and notes aren't entries.

A shorter standstill goes unnoticed, so a controller that hangs until its next restart, or just before
the run ends, can still be SAFE. Raise the limit if a sound run can go that long without an entry: with
a long `--lease`, since killed vehicles keep their zones until it's over, with a long `--max-downtime`
or `--max-pause`, with few or slow vehicles, or with programs that are slow to start.

**A grant is far too long.** If its EXPIRES is more than 100 times `--lease` after its own TIME, as when
it's in the wrong unit, the run ends. The grant is kept and checked like any other, and a run's first
is followed by `trouble granted a zone for more than 100 times --lease`.

Either way, the children are stopped as usual and the log is checked, so the run is UNSAFE if it had a
violation, and otherwise INCONCLUSIVE. Only `soak run` watches for these. `soak check` goes by the
`trouble` lines that it finds.

## Damaged logs
The runner opens a log with `begin` and closes it with `finish`. It logs each process's `start`, its
`kill` (SIGKILL) or `stop` (SIGTERM), and its `end` once it has gone. It logs `trouble` when something
goes wrong with the run itself.

A log is **whole** if all of these hold, and otherwise its report has a doubt:
- Its records run from one `begin` to one `finish`, every line between those can be read, and it has
  no `trouble`.
- Each process's lines lie between its one `start` and its `end`, both in order and in time.
- Its `begin` isn't timed after any `start`, nor its `finish` before any `end`.
- After a vehicle's or the controller's `.1`, each process's `start` is below both the `kill` and the
  `end` of the one numbered just before it.
- No process has more than one `kill` or `stop` line in all. Older logs have no `stop`, and need none.
- Some vehicle entered a zone. None entered one that it was already in, or left one that it hadn't
  entered by then.
- No `pause` is of a process that's already paused or killed, and every `resume` is of a paused one.

## Cover text
To say which build a log tested, or that it's been signed off, type lines above the runner's `begin`
line or below its `finish` line. Use any editor, once the run is over, or:

    { echo 'Controller build 4.2.1'; cat night/run.log; } > covered && mv covered night/run.log
    echo 'Signed off 2027-01-07' >> night/run.log

This **cover text** needs no special mark, and may be of any length, in any language. Leave `begin` and
`finish` on lines of their own. `soak check` skips it, and counts its lines, blank ones too, just before
"Checked":

    Skipped 2 lines of cover text.

A line's number in a report is still its number in the file, and an excerpt may show cover text beside
a marked line. `soak run` writes none.

- Text between `begin` and `finish` is a doubt. A log with no `begin` has no cover text at its top, and
  one with no `finish` has none at its bottom.
- **A line that reads as a record is never cover text.** It's a doubt, and is still checked,
  so that a second run or a misplaced grant can't hide there. To quote one, put something in front of
  it, as in `> 200 v1.1 enter dock`.

## What a verdict leaves out
- A run with no kills can be SAFE. The report's last lines count the grants and the kills.
- A violation at the very end of a cut log counts, though the lost lines might have cleared it. An entry
  can be logged just ahead of its grant, so about 1 in 1,000 cuts of a sound log is UNSAFE, with a doubt.
- SAFE doesn't mean that every vehicle moved. One that keeps entering zones is enough.
- A pause counts even if it froze nothing, or overran `--max-pause` because the runner was late.
- Only the damage that's listed under "Damaged logs" is noticed. Log lines have no numbers or
  checksums, so a log that has lost a grant line, or had a digit changed, can still be SAFE.
  Above `begin` or below `finish`, a line that's too damaged to read passes for cover text.
- The floor is trusted. Nothing shows that floor.txt is still the one that the run used.
- A log should be an ordinary file of one run, left alone during runs and checks. Joined logs show
  violations that never happened.
- A crash at the very moment of SIGTERM passes, and a child may end in any way after it, even by a
  segmentation fault. That moment includes the time that it takes to kill what the crashed child started.
- Hanging in a zone after SIGTERM passes too, since a stay with no `exit` ends at the `stop` line.
- A restarted vehicle that finds itself inside a zone has to log `enter` again before its `exit`.
  Otherwise that `exit` is a doubt.

## What's proved
**The verdict** is proved for any log. src/checker/rules.stet says what the log's records mean.
- It's UNSAFE exactly when the records show a conflict or a trespass. Otherwise it's SAFE exactly when
  the log is whole, as "Damaged logs" defines that, and INCONCLUSIVE if it isn't.
- So cover text never changes the verdict. A record above `begin` or below `finish` isn't cover text,
  and a log that has one is never SAFE.
- A stay lasts exactly as long as "Holds and stays" says.
- A line is never read as another kind of event, so a grant line between `begin` and `finish` is either
  a grant or a doubt. No grant, release or stay that's read is then lost or made up, except that a
  release after its process's `end` line frees nothing.
- A record on a last line that has no line ending may have been cut, so it counts only as a doubt,
  unless it's `finish`.
- A process holds a ticket's zone at an instant exactly when some grant of that ticket has begun and
  hasn't expired, and that same process hasn't yet released the ticket. So a killed vehicle, which
  releases nothing more, holds its zones until their last renewals expire.
- No two holds of one ticket overlap or touch, so renewals never split a hold.
- The conflicts that are found are exactly the pairs of holds, by different vehicles, that overlap in
  time on zones that share a point of the floor. Each pair is found once.
- A stay is found to be a trespass exactly if, at some instant of it, the vehicle didn't hold the zone.
- Two vehicles' stays never overlap in time, on zones that intersect, without a violation.
- The conflicts and trespasses are those of the same log without its `pause` and `resume` lines.
- Each violation that's found is passed on to be printed, as an item of its own.

These proofs are about the log, and not about the run that wrote it. They take the log's times, names
and numbers as they're read, and the zones as floor.txt gives them when the log is checked. They don't
cover the report's words. A damaged log can still be whole, as when it has lost a `grant`, `stop` or
`trouble` line, or a `kill` that no restart followed.

**The schedule** is proved for any seed and options. This is the plan that `--dry-run` prints. A busy or
suspended runner takes its steps late, so a real outage or pause can last longer than planned.
- Its steps are in order of time, and are just these:
  - a first start of each process
  - a kill for each outage that the seed draws, and a restart unless the run is over first
  - each pause that the seed draws and that isn't left out, and a resume unless a kill or the end of
    the run comes first
- Each process's starts and kills alternate, beginning with a start. No two of its steps are at the
  same time.
- The kills and starts are the same, at the same times, with or without pauses.
- Only a running process is paused, and only a paused one is resumed.
- An outage lasts no longer than `--max-downtime`, and a pause no longer than `--max-pause`.
- It has no more than 1,000 vehicles.

The compiler also keeps the scheduler and the checker away from clocks, files and the system's random
numbers, so a schedule depends only on its seed and options.

**A scheduled kill** sends no signal but SIGKILL. That the child and whatever it started then die, and
that nothing else warns them first, is only tested.

**A crash.** Before a scheduled kill or the last SIGTERM, the runner asks the system whether a child has
ended, and only goes ahead if it hasn't. That one which has ended by itself then gets a `trouble` line,
so that the run is never SAFE, is only tested.

**A pause** sends no signal but SIGSTOP, and a resume none but SIGCONT, each to the whole group. The
runner asks no child to stop while it has any marked as paused. That the marks are right, that the
signals and their lines are sent, and that the processes freeze and go on, is only tested.

**A standstill.** From the `enter` lines that it's given, in any order, the idle timer finds exactly
whether and when more than `--max-idle` passed without one. That the runner gives it every such line,
asks it in time and then ends the run is only tested.

**A long grant.** A run that logs a grant of more than 100 leases also logs `trouble`, and a shorter
grant never causes that. The rest is only tested: what the `trouble` line says, that it comes once and
right after the grant, that both lines reach the file, and that the run ends.

**The end of a run.** Unless the runner itself crashes or is killed, it doesn't finish while a child
is still on its list of processes. That the list is right, and the child has gone, is only tested.

## What's only tested
These parts have tests, but no proofs:
- The checker reads the floor, finds where the log's lines end, and reads their times, names and numbers.
- The report has the right words, counts and excerpts, and the command has the right exit code. That
  includes the seed, which hold, kill and pauses are named, and which lines are marked. The checker is
  also compared from end to end with a slow model, on generated logs.
- A report counts the right lines as cover text, even in a damaged log, and `run` writes none.
- A seed's schedule stays the same from one version to the next, a longer run only extends it, it kills
  and pauses as often as it should, and the runner carries out its steps. A slow model checks that no
  pause is left out needlessly.
- Options that can't be used are refused, including a `--duration` that's over its limit.
- The runner turns the children's output into the log, stops every child and reads its last output, and
  a child that has crashed or been killed soon gets its `end`. These are tested with real processes too,
  including frozen ones, wrapped ones and ones whose output is held open.
- Each SIGTERM gets its `stop` line, and the runner's own logs never count as damaged.
- A standstill or a long grant ends the run, so that it's never SAFE. That's tested on generated runs
  in simulation, and with real processes. Both include a runner that's suspended.
- The built-in controller and vehicles are safe. The controller is also soaked with vehicles that renew
  their grants, in simulation and as real processes.

A few things are checked as the program runs: a zone has some area, a stay has some length, a doubt
that's found in reading has a line, and a child isn't started while its last process is still there. A
slip in the code would stop the program at one of these.

## The layers and their tests
| Folder | What it does |
|-|-|
| src/records | It defines the floor, and the log's format. |
| src/chaos | It makes the schedule of kills and pauses. |
| src/collector | It starts, kills, pauses and stops the children, and writes the log. |
| src/checker | It reads the log, rebuilds the holds, finds violations and writes the report. |
| src/simulator | It has the built-in controller and vehicle. |
| src/check_tests | It tests `soak check` on saved logs, with a file for each subject. |
| src/run_tests | It tests `soak run` on a simulated machine. |
| test | Its scripts run the built program, with real processes. Some need python3. |

A module's own tests are beside it. `stet prove --thorough` checks the proofs, and
`stet test --thorough --scripts` runs all of the tests. NOTES.md has the rules that a change must keep.
