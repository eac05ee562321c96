// These tests give `soak run` options that are at their limits, or that can't be used.
import io
import server/scenarios { main_host, run_command, write_file }
import ./machine { with_soak }
import ./outcome { log }

with scenarios

// The message has the clue in it, and nothing is printed, made or started.
fn expect_refused(options: Str, clue: Str) {
  with_soak(() => {
    result = run_command("run {options}")
    expect result.exit_code == 2 and result.stdout == "" and result.stderr.contains(clue)
    expect not main_host().run_function(() => io.exists("out")) and Exec.calls.is_empty()
  })
}

fn expect_refused_even_in_dry_run(options: Str, clue: Str) {
  for mode in ["--dry-run", "--out out"] { expect_refused("{mode} --seed 42 {options}", clue) }
}

test "a real run needs a folder" {
  expect_refused("--floor floor --vehicles 4 --duration 20s", "--out is needed")
}

test "a real run needs a floor that can be read" {
  expect_refused("--out out --floor missing", "no such file")
}

test "a time under 1ms, or a share over 100 percent, is refused" {
  (options, clue) = each(
    ("--duration 0s", "1ms"),
    ("--max-idle 0s", "1ms"),
    ("--max-idle 999us", "1ms"),
    ("--pause-every 999us", "1ms"),
    ("--pause-every 1s --max-pause 999us", "1ms"),
    ("--controller-share 101", "controller-share"),
  )
  expect_refused_even_in_dry_run(options, clue)
}

test "a fault in a built-in program that the run replaces is refused" {
  options = each("--fault hasty --controller theirs", "--fault reckless --vehicle theirs")
  expect_refused_even_in_dry_run(options, "--fault")
}

test "--max-pause is refused without --pause-every" {
  expect_refused_even_in_dry_run("--duration 5s --max-pause {each("3s", "1s")}", "pause-every")
}

test "fewer than 1 or over 1,000 vehicles are refused" {
  count = each("1001", "9000000000000", "99999999999999999999", "0", "-1")
  expect_refused_even_in_dry_run("--duration 1s --vehicles {count}", "vehicles")
}

test "1,000 vehicles are allowed" {
  with_soak(() => {
    result = run_command("run --dry-run --seed 42 --duration 1s --vehicles 1000")
    expect result.exit_code == 0 and result.stdout.contains("\n0.000s start v1000\n")
  })
}

test "a duration of over 10,000,000 kills or pauses is refused" {
  options = each(
    "--duration 800000h",
    "--duration 10000000001us --kill-every 1ms",
    "--duration 10001s --kill-every 1h --pause-every 1ms",
  )
  expect_refused_even_in_dry_run(options, "--duration")
}

test "an earlier run's folder is left alone" {
  with_soak(() => {
    write_file("out/run.log", "precious")
    expect run_command("run --out out --floor floor --vehicles 4 --duration 20s").exit_code == 2
    expect log() == "precious" and Exec.calls.is_empty()
  })
}
