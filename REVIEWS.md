# Reviews
What the reviews of 5114b90 and 898f89b found has since been mended, or settled as README.md says.

## 2027-01-07, of 5114b90
**Tried,** with the built program:
- Saved logs: cover text with CRLF, byte order marks, bad UTF-8, 300 MB lines, a pasted report and
  lines that look like entries. Logs that are empty, doubled, joined or missing lines, and a cut floor.
  A 1 GB log of 1,000 vehicles checks in 36 s. A separate count of the conflicts in four real runs agreed.
- Runs: each planted fault, 1,000 vehicles, too few file descriptors, the extremes of the options, odd
  and linked `--out` paths, a log that can't grow, and files replaced during the run.
- Children that crash, are wrapped in scripts, have helpers, or write 1 MB as they stop. Five signals
  to the runner, and `nohup`. No child was ever left running.

### Bugs, worst first
**1. A vehicle that crashed during the run can go unreported, and the run is SAFE.** With this as
`./crash`, and the program as `./soak`:

    #!/bin/sh
    if [ "$6" = v2.1 ]; then echo "panic: bad" >&2; exit 1; fi
    exec ./soak vehicle "$@"

    ./soak run --out k --seed 1 --vehicles 1000 --duration 1s --vehicle ./crash

- Right: INCONCLUSIVE, with "v2.1 ended by itself", as README.md's exit codes say. It exited as soon
  as it started, over a second before any SIGTERM. With `--duration 2s`, that's what is reported.
- Seen: SAFE and exit code 0, three times out of three. The log has `v2.1 note panic: bad` and
  `v2.1 end exit code 1`, and no `trouble`. Starting the vehicles took 1.4 s here, so a faster machine
  may need a shorter `--duration`.
- It also happens if the runner is suspended across the run's end. Have v2.1 do
  `sleep 2; echo panic >&2; kill -SEGV $$`, run with `--duration 3s --kill-every 100h`, and send the
  runner SIGSTOP at 1 s and SIGCONT at 4 s. That was SAFE, with `v2.1 end signal 11` in the log, four
  times out of four with 200 vehicles, and once in four with the default 36.

**2. A sound vehicle is called a trespasser, if a helper of its own is slow to stop.** With this as
`./mini`:

    #!/usr/bin/env python3
    import socket, subprocess, sys, time
    subprocess.Popen("trap '' TERM; sleep 60", shell=True)  # the helper
    time.sleep(0.5)
    s = socket.socket(socket.AF_UNIX); s.connect(sys.argv[4])
    s.send(b"request v1.1 1 A1\n"); s.recv(99)
    print(time.monotonic_ns() // 1000, "enter A1", flush=True)
    time.sleep(2)
    print(time.monotonic_ns() // 1000, "exit A1", flush=True)

    ./soak run --out m --seed 1 --vehicles 1 --duration 1s --kill-every 100h --vehicle ./mini

- Right: SAFE, as it is without the helper's line. The runner's SIGTERM killed the vehicle at 1 s, with
  4.6 s of its grant left. NOTES.md says that a killed vehicle isn't reported for never logging an exit,
  and README.md that a child may end in any way after that SIGTERM.
- Seen: UNSAFE, with no doubt: "v1.1 was inside A1 without a grant at 5.645834s. It was inside from
  0.646309s to 6.006675s." A helper that takes 2 s to shut down does the same under `--lease 1s`.

**3. Some damage that the runner couldn't have written is SAFE.** Take the log of
`soak run --out d --seed 1 --duration 10s`, and do any one of these:
- Delete the `v21.1 kill` line, so that v21.1 dies of signal 9 in mid-run with no kill and no `trouble`,
  and is restarted.
- Write that line twice.
- Change the time of `finish` to 5, which is long before `begin`.

Each should be INCONCLUSIVE, by NOTES.md's rule 7. Each is SAFE, with no doubt, and the first counts 6
kills where there were 7. So is a hand-written log in which controller.1 and controller.2 run at once.
I found no case in which such damage hid a violation.

### For the owner to decide
- **Should cover text that reads as an entry be skipped?** This is NOTES.md's open question. With
  `2027 runner note signed off by Ann` or `20270107 v4.2 note vehicle firmware` above or below it, a SAFE
  log is INCONCLUSIVE, and a quoted `350 v2.1 enter dock` makes it UNSAFE. The ticket says "whatever
  comes above" or below.
- **Should a file with several runs get a list of violations at all?** Two SAFE 2 s logs, joined, are
  UNSAFE with 120 conflicts that never happened. A SAFE log of seed 1, followed by one of seed 42 that has
  10 conflicts, gives 777, all headed "seed 1". A doubt does say that there's more than one run, but it
  comes after them. It follows from the rule that a release after its process's `end` frees nothing.
- **Should the log vouch for floor.txt?** Nothing ties them together. With `dock 0 10 4 14` and
  `ramp 3 0 9 12`, a log in which two vehicles hold those at once is UNSAFE. Cut the last two bytes off
  floor.txt, and it's SAFE with no doubt. Replacing floor.txt during a `--fault shortsighted` run made
  that SAFE too.
- **Should a run survive cover text that's added too soon?** README.md says to wait until the run is
  over. If its `… > covered && mv covered night/run.log` is used earlier, all that's logged afterward is
  lost. The run goes on for its whole duration, and then exits 2 with `"night/run.log": no such file or
  folder`, though there is one.
- **Should a pause that the runner overran be a doubt?** Suspending the runner for 7 s, in a run with
  `--pause-every 50ms`, stretched pauses to over 7 s, against a `--max-pause` of 1 s. The built-in
  programs were then UNSAFE, with no doubt. NOTES.md allows a step to be late.

## 2027-01-07, of 898f89b
The code is the same as above, so I looked elsewhere, and didn't try those bugs again.

**Tried,** with the released program, and found sound:
- 6,000 generated logs full of ties, renewals, kills and pauses. A separate model, written from README.md
  and NOTES.md, agreed on every violation's words and marked lines, and on the exit code.
- A kill and a pause every millisecond: 28,958 steps came in `--dry-run`'s order. Four minutes with
  10,900 kills leaked no memory, descriptors, processes or files.
- In a terminal, with children paused: Ctrl-C, Ctrl-\\, Ctrl-Z and then `bg` or `kill`, and hanging up.
  Closed standard streams, and four runs at once with the same `--out`.
- Children that use `tee` or `kill 0`, close their output, read the terminal, flood standard error or
  write a 300 MB line. A controller that's killed in mid-reply, and a vehicle that half-closes its socket.
- Floors with a byte order mark, CRLF or 19,200 zones, and odd durations in the "Run with" line.
- An hour's log of 1,000 vehicles checks in 10 s. It takes 40 to 50 s if each also keeps one zone throughout.

### Bugs, worst first
The first two need a process that the run didn't start to have a child's standard output and error open,
as when a wrapper hands them to a service that's already running. This stands in for the service:

    python3 -c "
    import socket as s
    l = s.socket(s.AF_UNIX); l.bind('service.sock'); l.listen(99); l.settimeout(30)
    while True: s.recv_fds(l.accept()[0], 9, 2)" &

This is `./hand`, and the program is `./soak`:

    #!/bin/sh
    python3 -c "import socket as s
    c = s.socket(s.AF_UNIX); c.connect('service.sock'); s.send_fds(c, [b'x'], [1, 2])"
    if [ "$6" = "$CRASH" ]; then echo panic >&2; exit 1; fi
    exec ./soak vehicle "$@"

**1. A crashed vehicle isn't noticed while something else has its output open, and the run is SAFE.**

    CRASH=v2.1 ./soak run --out a --seed 1 --vehicles 8 --duration 10s --kill-every 100h --vehicle ./hand

- Right: INCONCLUSIVE, with "v2.1 ended by itself", and an early end, as README.md and NOTES.md say.
- Seen: SAFE and exit code 0. The log has `v2.1 note panic` in the first second, `v2.1 end exit code 1`
  at 10 s, and no `trouble`. Unlike in the first review's bug 1, the runner is never behind. If a
  scheduled kill reaches v2.1 first, the crash is reported, five seconds after that kill.

**2. In the same setup, each restart holds up the schedule for seconds, and sound vehicles are UNSAFE.**

    ./soak run --out b --seed 1 --vehicles 8 --duration 10s --pause-every 200ms --vehicle ./hand

- Right: SAFE after 10 s, as it is without `--vehicle`. README.md says that a built-in vehicle can stand
  a pause of 2 s, and `--max-pause` is 1 s. NOTES.md lets a step be late on a busy machine, or until a
  killed process has gone, but the machine was idle and SIGKILL ended each process at once.
- Seen: the run took 26 s, and was UNSAFE, with trespasses and no doubt. Six of the seven kills got their
  `end` five seconds later, and the report said "v8.1 was paused from 1.708043s to 6.408224s".

**3. Adding cover text during a check makes its excerpts mark the wrong lines, with no warning.** Take
an UNSAFE log that's long enough to take a moment. Mine was that of `--seed 42 --duration 10s --fault hasty`,
padded to 168 MB with notes above its `finish`. Use README.md's recipe while it's being checked:

    ./soak check night > report &
    { echo 'Controller build 4.2.1'; cat night/run.log; } > covered && mv covered night/run.log

- Right: the report of the file as it was before or after, or an error. NOTES.md says that an excerpt
  marks a hold's first grant, and its release or kill.
- Seen: every mark was on the line above the right one. A conflict of v26.1 and v13.1 marked
  `v27.1 release 3 A5-south` and `v30.1 enter A1`, in place of v26.1's grant and kill. There was no doubt
  and no "Skipped" line. The verdict was right. A night's log takes about 3 s to check.

### For the owner to decide
- **Should a pause that froze nothing be counted?** README.md says that a program under `timeout` isn't
  frozen, but the report doesn't. `--seed 1 --duration 10s --lease 1s --pause-every 200ms --max-pause 3s
  --controller-share 0` found 11 trespasses. With a `--vehicle` script that runs
  `timeout 1h ./soak vehicle "$@"` without `exec`, it was SAFE, and still "Checked … 40 vehicle pauses".
- **Should a run be SAFE if only one vehicle ever moved?** With a script that runs the built-in vehicle
  as v1, and `sleep 1h` as the other 35, 70 s of `--fault shortsighted` was SAFE. With all of them moving,
  10 s found 262 conflicts. One vehicle keeps `--max-idle` from ending the run, and the report doesn't
  say how many took part.
- **Should a grant to a process that never started cover a stay?** A log in which v1.1 is inside a zone
  that was only granted to v1.7, which has no `start`, is SAFE. NOTES.md speaks only of a grant to the
  vehicle's *earlier* process.
- **Should `check` read a log that's filed elsewhere?** If run.log is a symbolic link out of its folder,
  it exits 2 with advice about package.stet. If it's a named pipe, as for `zcat`, a SAFE log is checked,
  but an UNSAFE one hangs with nothing printed.
