// These tests run whole soaks in which the vehicles may stop entering zones.
import exec { Script }
import io
import tasks
import records/floor as floors
import server/scenarios { CommandResult, run_command, start_command, wait, write_file }
import simulator/controller
import /src/main
import ./machine { with_soak }
import ./outcome { expect_all_collected, log, troubles, verdict }

const floor = "z1 0 0 4 4\nz2 10 0 14 4\nz3 20 0 24 4"

// This is the built-in controller until it's restarted, and then it only sleeps.
fn hanging_controller() {
  if io.exists("out/controller.state") {
    _ = tasks.sleep(1h)
    return
  }

  controller.serve(floors.parse(floor), controller.Settings {
    socket: "out/controller.sock",
    state: "out/controller.state",
    lease: 5s,
    fault: none,
  })
}

fn say(event: Str) { Console.print("{Clock.monotonic_micros()} {event}") }

// It keeps renewing each vehicle's own zone, and chatters, none of which is an entry.
fn busybody() {
  loop {
    for number in 1..=3 {
      say("grant v{number}.1 1 z{number} {Clock.monotonic_micros() + 60_000_000}")
    }

    say("note enter z1")
    Log.line("{Clock.monotonic_micros()} enter z1")
    if tasks.sleep(20s) is not :woke { return }
  }
}

// It enters its own zone at the times in its file, which are seconds since it started.
fn punctual() {
  began = Clock.monotonic()
  number = Env.args()[5][1..2]
  for word in io.read_text("times{number}").words() {
    due = began + (word.to_int() else panic("not a time")) * 1s
    _ = tasks.sleep(due - Clock.monotonic())
    say("enter z{number}")
    _ = tasks.sleep(3s)
    say("exit z{number}")
  }

  _ = tasks.sleep(1h)
}

fn child(name: Str) -> u8 {
  match name {
    "hanging" => hanging_controller() catch e { panic("the controller failed: {e}") }
    "busybody" => busybody()
    "punctual" => punctual() catch e { panic("the vehicle failed: {e}") }
    else => return main.main()
  }

  0
}

test "a controller that hangs after a restart isn't called safe" with scenarios {
  with_soak(floor, child, () => {
    result = run_command(
      "run --out out --floor floor --vehicles 3 --seed 5 --duration 180s --controller hanging"
    )
    expect log().contains(" enter ") and log().contains(" controller.2 start\n")
    expect verdict(result) == "INCONCLUSIVE: 0 conflicts, 0 trespasses, 1 doubt"
    expect result.exit_code == 3
    expect troubles() == ["runner trouble saw no vehicle enter a zone for 60s"]
    expect_all_collected(log())
  })
}

// Drawn times are multiples of 7s, so none is close enough to 60s for a start's delay to matter.
const tick = 7s

type Gap = Int where 1 <= it <= 10
type Ticks = Int where 0 <= it <= 30
type Number = Int where 1 <= it <= 3
type Entries = List<(Gap, Number)> where it.size <= 6

// The vehicles enter zones with these gaps, and the run lasts for one more. Meanwhile the runner is
// suspended once, so that it reads some entries late, and those of different vehicles out of order.
fn expect_right_verdict(
  entries: Entries,
  last_gap: Gap,
  suspended_at: Ticks,
  suspended_for: Ticks,
) {
  var times: List<Text> = ["", "", ""], now = 0s, longest_gap = 0s
  for (gap, number) in entries {
    now += tick * gap
    longest_gap = max(longest_gap, tick * gap)
    times[number - 1].add("{now.seconds()} ")
  }

  duration = now + tick * last_gap
  for index, text in times { write_file("times{index + 1}", text) }
  runner = start_command(
    "run --out out --floor floor --vehicles 3 --seed 1 --duration {duration} --kill-every 100h"
      + " --controller busybody --vehicle punctual"
  )

  // A run goes on until the runner stops it, even if that's late.
  var end = duration
  wait(1s + tick * suspended_at)
  if runner.exit_code() is none {
    runner.signal(:stop)
    wait(tick * suspended_for)
    runner.signal(:cont)
    end = max(end, 1s + tick * (suspended_at + suspended_for))
  }

  exit_code = runner.wait_for_exit(duration)
  if max(longest_gap, end - now) > 60s {
    expect exit_code == 3 and troubles() == ["runner trouble saw no vehicle enter a zone for 60s"]
  } else {
    expect exit_code == (if entries.is_empty() { 3 } else { 0 }) and troubles().is_empty()
  }

  expect_all_collected(log())
}

test "a run has trouble exactly when the floor stood still, however late the runner reads" (
  entries: Entries,
  last_gap: Gap,
  suspended_at: Ticks,
  suspended_for: Ticks,
) with scenarios {
  with_soak(floor, child, () => {
    expect_right_verdict(entries, last_gap, suspended_at, suspended_for)
  })
}

test "entries that were read late count, and don't excuse a gap between them" with scenarios {
  entries: List<(Gap, Number)> = each([(8, 1), (8, 2), (8, 1)], [(2, 1), (9, 2), (2, 1)])
  with_soak(floor, child, () => expect_right_verdict(entries, 8, 0, 23))
}

const quiet = "--floor floor --vehicles 1 --seed 1 --kill-every 100h --controller busybody"

// The time of the log's first line that has this text, since the run began.
fn time_of(text: Str) -> Duration {
  times = [" runner begin ", text].map(wanted => {
    log().lines().first_where(line => line.contains(wanted))?.cut(' ').0.to_int()
      else panic("no line has {wanted}")
  })

  (times[1] - times[0]) * 1us
}

test "a run ends as soon as --max-idle has passed, even if nothing else happens" with scenarios {
  with_soak(floor, child, () => {
    write_file("times1", "1 5")
    result = run_command("run --out out {quiet} --vehicle punctual --max-idle 4500ms")
    expect result.exit_code == 3 and result.stdout.contains(" --lease 5s --max-idle 4.5s --floor ")
    expect troubles() == ["runner trouble saw no vehicle enter a zone for 4.5s"]
    expect 9500ms < time_of(" trouble ") <= time_of(" runner finish") < 9550ms
  })
}

test "time spent stopping the children doesn't count toward --max-idle" with scenarios {
  with_soak(floor, child, () => {
    Exec.register("stubborn", Script { steps: [:sleep(1h)], ignores_signals: true })
    _ = run_command("run --out out {quiet} --vehicle stubborn --duration 1s --max-idle 2s")
    expect time_of(" runner finish") > 6s and troubles().is_empty()
  })
}

test "a run that stands still reports its violations too" with scenarios {
  with_soak(floor, child, () => {
    result = run_command(
      "run --out out --floor floor --vehicles 3 --seed 5 --controller hanging --fault reckless"
    )
    expect result.exit_code == 1 and result.stdout.starts_with("TRESPASS (seed 5)")
    expect troubles() == ["runner trouble saw no vehicle enter a zone for 60s"]
    expect_all_collected(log())
  })
}

test "--max-idle doesn't change the schedule" with scenarios {
  with_soak(floor, child, () => {
    expect run_command("run --dry-run --seed 42 --vehicles 2 --duration 5s --max-idle 1s")
      == CommandResult {
        stdout: "seed 42\n0.000s start controller\n0.000s start v1\n0.000s start v2\n"
          + "0.168s kill v2\n2.018s start v2\n2.151s kill v2\n3.852s start v2\n",
      }
  })
}
