# Zone grant soak runner
`soak` starts a zone controller and dozens of simulated vehicles, and kills and restarts them on a
schedule that it makes from a seed. Then it checks their logs for two kinds of violation:
- a **conflict**, where two vehicles held zones that intersect at the same time
- a **trespass**, where a vehicle was inside a zone without a grant for it

Each is reported with the seed and the log lines around it. It runs on Linux.

    stet release -o out/soak

    out/soak run --out night --duration 8h         # 36 vehicles, and about a kill a second
    out/soak check night                           # print that run's report again
    out/soak run --dry-run --seed 42 --duration 1m # print a seed's kill schedule

    # Plant a bug in the built-in controller, and see it caught.
    out/soak run --out demo --seed 42 --duration 10s --fault hasty

`out/soak run --help` lists the options. The log is run.log in the run's folder. A seed and its
options repeat the kills, but not the timing of the processes, so a rare race may take several runs.
Eight hours make about 200 MB of log, which takes 3 seconds and 770 MB of memory to check. With 4.7
million grant lines, from a controller that renews four times a second, it takes 870 MB.

| Exit code | Verdict | Meaning |
|-|-|-|
| 0 | SAFE | The run finished, and there was no violation |
| 1 | UNSAFE | There was a violation |
| 2 | none | An option or a file couldn't be used |
| 3 | INCONCLUSIVE | There was no violation, but there's a **doubt**: the run was stopped early, a child ended by itself, a line can't be read, or no vehicle entered a zone |

## Your own floor, controller and vehicles
`--floor FILE` has a line for each zone: its name, and its left, top, right and bottom edges as whole
numbers. Zones that only touch don't intersect.

    dock 0 0 40 25
    ramp 35 10 60 15  # This reaches into the dock.

`--controller PROGRAM` and `--vehicle PROGRAM` replace the built-in programs. They're started as

    PROGRAM --floor FILE --socket PATH --state FILE --lease-ms N
    PROGRAM --floor FILE --socket PATH --id VEHICLE --seed N --lease-ms N

The state file is the controller's to keep across restarts. A VEHICLE such as `v7.2` is the second
process of vehicle 7. At the end of a run, each gets SIGTERM, and SIGKILL five seconds later.

They log these lines on standard output, and anything else on standard error. Times are microseconds
on CLOCK_MONOTONIC. A vehicle numbers its requests, and that number is the TICKET. **Each line has to
be flushed by the time given here,** or a kill could lose it.

| Who | Line | When |
|-|-|-|
| Controller | `TIME grant VEHICLE TICKET ZONE EXPIRES` | Before it tells the vehicle. To renew a grant, log it again |
| Vehicle | `TIME enter ZONE` | Before it enters |
| Vehicle | `TIME exit ZONE` | Once it has left |
| Vehicle | `TIME release TICKET ZONE` | Before it tells the controller |

A release is final: a process can't use a ticket again once it has released it. A ticket here is one
process's number for one zone. A grant of it at or after the time of its first release holds nothing,
whether that's a renewal that crossed the release or a first grant that came too late.

The grants of one ticket that overlap or touch in time are one **hold**. It lasts from the first of
them until the release or their latest expiry, whichever is sooner. A renewal that comes after the
hold has run out begins a new one, and nothing is held in between.

If you replace both, they can talk however they like. The built-in ones send lines on the Unix
socket: `request VEHICLE TICKET ZONE`, which gets `granted EXPIRES` or `refused`, and
`release VEHICLE TICKET ZONE`, which gets no reply.

## What's proved
For any grants, releases and stays in a zone:
- A process holds a ticket's zone at an instant exactly when some grant of that ticket has begun and
  hasn't expired, and that same process hasn't yet released the ticket. So a killed vehicle, which
  releases nothing more, holds its zones until their last renewals expire.
- No two holds of one ticket overlap or touch, so renewals never split a hold.
- The conflicts that are found are exactly the pairs of holds, by different vehicles, that overlap in
  time on zones that share a point of the floor. Each pair is found once.
- A stay is found to be a trespass exactly if, at some instant of it, the vehicle didn't hold the zone.
- The outages that a seed draws never kill something that's already down.

The compiler also keeps the scheduler and the checker away from clocks, files and the system's random
numbers, so a schedule depends only on its seed and options.

## What's only tested
Reading the log into grants, releases and stays, and passing what's found to the report. The report's
words and excerpts, including which of a hold's lines are marked. Turning outages into steps, and
carrying them out. Stopping every child and reading its last output, which is tested with real
processes too. The built-in controller and vehicles.

## The layers
| Folder | What it does |
|-|-|
| src/records | The floor, and the log's format |
| src/chaos | The kill schedule |
| src/collector | Starts, kills and stops the children, and writes the log |
| src/checker | Rebuilds the holds, finds violations and writes the report |
| src/simulator | The built-in controller and vehicle |
