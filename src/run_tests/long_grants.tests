// These tests run whole soaks in which the controller's grants may last far longer than --lease.
import io
import sockets
import tasks
import server/scenarios { run_command, start_command, write_file }
import /src/main
import ./machine { with_soak }
import ./outcome { expect_all_collected, log, troubles }

const floor = "dock 0 0 4 4"
const too_long = "trouble granted a zone for more than 100 times --lease"

// It logs each expiry in nanoseconds.
fn nanosecond_controller() {
  for ticket in 1..=3 {
    now = Clock.monotonic_micros()
    Console.print("{now} grant v{ticket}.1 1 dock {(now + 5_000_000) * 1000}")
  }

  _ = tasks.sleep(1h)
}

// When the controller logs a grant. Its very last line has no line ending.
type Phase = first_life | restarted | stopping | last_line

// The file that's named for a phase has the length of each of its grants, in microseconds.
fn planned_grants(phase: Phase) -> List<Text> {
  now = Clock.monotonic_micros()
  io.read_text("./{phase.name}").words().map(length => {
    "{now} grant v1.1 1 dock {now + (length.to_int() else panic("not a length"))}"
  })
}

fn write_grants(phase: Phase) {
  io.write_stdout(planned_grants(phase).map(line => "{line}\n").join(""))
}

fn planned_controller() {
  phase: Phase = if io.exists("ran") { :restarted } else { :first_life }
  io.save("ran", "")
  sockets.receive_signals([:term], signals => {
    write_grants(phase)
    _ = signals.next()
    write_grants(:stopping)
    io.write_stdout(planned_grants(:last_line).join("\n"))
  })
}

fn child(name: Str) -> u8 {
  match name {
    "nanoseconds" => nanosecond_controller()
    "planned" => planned_controller() catch e { panic("the controller failed: {e}") }
    "parked" => _ = tasks.sleep(1h)
    else => return main.main()
  }

  0
}

test "an expiry in nanoseconds ends the run at once, and the report says why" with scenarios {
  with_soak(floor, child, () => {
    runner = start_command(
      "run --out out --floor floor --vehicles 3 --seed 1 --duration 30s --controller nanoseconds"
    )
    expect runner.wait_for_exit(1s) == 1
    expect runner.stdout().contains("\nUNSAFE: 3 conflicts, 0 trespasses, ")
    expect runner.stdout()
      .contains("DOUBT (seed 1): controller.1 granted a zone for more than 100 ")
    expect troubles() == ["controller.1 {too_long}"]
    expect_all_collected(log())
  })
}

// A lease needn't be a whole number of milliseconds.
type LeaseMicros = Int where 1000 <= it <= 1_000_000_000_000

// How much longer than 100 leases a grant lasts.
table Excess | micros: Int {
  well_under | -100_000
  just_under | -1
  exactly    | 0
  just_over  | 1
  far_over   | 1 << 61
}

type Grants = List<(Phase, Excess)> where it.size <= 5

fn expect_first_long_grant_flagged(lease: Int, grants: Grants) {
  for phase in Phase.all {
    planned = grants.filter(grant => grant.0 == phase)
    write_file(phase.name, planned.map(grant => "{100 * lease + grant.1.micros} ").join(""))
  }

  // This seed kills the controller at 0.168s, and restarts it at 1.529s.
  result = run_command(
    "run --out out --floor floor --seed 42 --duration 2s --controller-share 100"
      + " --lease {lease}us --vehicles 1 --vehicle parked --controller planned"
  )

  lines = log().lines().map(line => line.words().list())
  first_long = lines.find_where(words => {
    words is [at, _, "grant", _, _, _, expires]
      and (expires.to_int() else panic("not a time")) - (at.to_int() else panic("not a time"))
        > 100 * lease
  })

  expect (first_long is not none) == grants.any(grant => grant.1.micros > 0)
  if first_long is some(index) {
    expected = "{lines[index][1]} {too_long}"
    expect troubles() == [expected] and lines[index + 1][1..].join(" ") == expected
  } else {
    expect troubles().is_empty()
  }

  // The run ends early just for that, and no grant is dropped.
  ends_early = grants.any(grant => grant.0 == :first_life and grant.1.micros > 0)
  expect log().contains(" controller.2 start\n") == not ends_early
  logged = grants.count(grant => not (ends_early and grant.0 == :restarted))
  expect result.stdout.contains("Checked {logged.with_noun("grant", "grants")}, ")
  expect_all_collected(log())
}

test "a run's first grant of over 100 leases is followed by trouble, and no other is" (
  lease: LeaseMicros,
  grants: Grants,
) with scenarios {
  with_soak(floor, child, () => expect_first_long_grant_flagged(lease, grants))
}

test "the limit of 100 leases is exact, even where that's more than a Duration holds"
    with scenarios {
  lease = each(1_000_000, 1500, 20_000_000_000_000_000)
  phase = each(Phase.all)
  excess = each(Excess.exactly, :just_over)
  with_soak(floor, child, () => {
    expect_first_long_grant_flagged(lease, [(phase, :exactly), (phase, excess)])
  })
}
