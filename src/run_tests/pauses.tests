// These tests run whole soaks with pauses on a simulated machine. Its children take no notice of
// SIGSTOP, so what a pause does to a process is tested in test/pauses.sh.
import exec { Script }
import unix
import server/scenarios { CommandResult, run_command, set_disk_fault, start_command, wait }
import ./machine { with_soak }
import ./outcome { expect_all_collected, log, troubles, verdict }

const small = "--floor floor --vehicles 4 --seed 5 --duration 20s --controller-share 20"

test "pauses that are never due leave the schedule as it was" with scenarios {
  with_soak(() => {
    options = "--seed 42 --vehicles 2 --duration 5s --pause-every 100h --max-pause 3s"
    expect run_command("run --dry-run {options}") == CommandResult {
      stdout: "seed 42\n0.000s start controller\n0.000s start v1\n0.000s start v2\n"
        + "0.168s kill v2\n2.018s start v2\n2.151s kill v2\n3.852s start v2\n",
    }
  })
}

test "a dry run prints the pauses among the kills and starts" with scenarios {
  with_soak(() => {
    options = "--seed 42 --vehicles 3 --duration 4s --controller-share 25 --pause-every 1s"
    expect run_command("run --dry-run {options}") == CommandResult {
      stdout: """
        seed 42
        0.000s start controller
        0.000s start v1
        0.000s start v2
        0.000s start v3
        0.168s kill v3
        0.490s pause v1
        0.576s resume v1
        1.216s pause v2
        1.413s resume v2
        2.018s start v3
        2.151s kill v3
        2.225s pause controller
        2.270s resume controller
        2.629s pause controller
        3.552s resume controller
        3.701s pause controller
        3.852s start v3

        """,
    }
  })
}

// The steps that the log shows, in the words of a dry run, as in "pause v2".
fn steps_taken() -> List<Text> {
  log()
    .lines()
    .map(line => line.words().list())
    .filter(words => words[2] is "start" | "kill" | "pause" | "resume")
    .map(words => "{words[2]} {words[1].cut('.').0}")
}

// How many of each were sent before the first SIGTERM. std/children adds a SIGCONT to each of
// those.
fn stops_and_conts(signals: [unix.SignalKind]) -> (Int, Int) {
  sent = signals[..signals.find(:term) else panic("nothing was stopped")]
  (sent.count(kind => kind == :stop), sent.count(kind => kind == :cont))
}

test "a run's pauses are those of a dry run with the report's options" with scenarios {
  with_soak(() => {
    result = run_command("run --out out {small} --pause-every 200ms")
    expect result.exit_code == 0 and verdict(result) == "SAFE: 0 conflicts, 0 trespasses, 0 doubts"
    options = result.stdout.cut_text("Run with ").1?.cut('\n').0 else panic("no options")
    expect options.ends_with(" --max-idle 60s --pause-every 200ms --max-pause 1s --floor floor")

    planned = run_command("run --dry-run {options}").stdout
      .lines()[1..]
      .map(line => copy (line.cut(' ').1 else panic("a step begins with its time")))
    expect planned.has("pause controller") and planned.has("resume v1")
    expect steps_taken()[..planned.size] == planned
    expect steps_taken()[planned.size..].all(step => step.starts_with("resume "))
    expect stops_and_conts(Exec.signals) == (log().count(" pause\n"), log().count(" resume\n"))
    expect_all_resumed()
  })
}

// Each pause has its resume or its kill, and those come before any process that's stopped has
// ended.
fn expect_all_resumed() {
  var paused = Set<Text>(), killed = Set<Text>()
  for line in log().lines() {
    [_, process, event, ..] = line.words().list() else panic("a line has three words")
    if event == "pause" { paused.add(process) }
    if event is "resume" | "kill" { paused.swap_remove(process) }
    if event == "kill" { killed.add(process) }
    if event == "end" and not killed.has(process) { expect paused.is_empty() }
  }

  expect log().contains(" pause\n") and paused.is_empty()
  expect_all_collected(log())
}

test "a signal ends the run, and everything is resumed before it's stopped" with scenarios {
  signal = each(unix.SignalKind.int, :term, :hup)
  with_soak(() => {
    runner = start_command("run --out out {small} --pause-every 20ms --max-pause 1h")
    wait(3s)
    runner.signal(signal)
    expect runner.wait_for_exit(1s) == 3 and troubles().size == 1
    expect_all_resumed()
  })
}

test "everything is resumed before it's stopped, even if the log can't be written" with scenarios {
  with_soak(() => {
    Exec.register("idler", Script { steps: [:sleep(1h)] })
    options = "--kill-every 100h --pause-every 1s --max-pause 1h --controller idler --vehicle idler"
    runner = start_command("run --out out {small} {options}")
    wait(3s)
    set_disk_fault(:full)
    expect runner.wait_for_exit(10s) == 2
    (stops, conts) = stops_and_conts(Exec.signals)
    expect conts == stops > 1
  })
}

test "a child that logs a pause or a resume ends the run" with scenarios {
  word = each("pause", "resume")
  with_soak(() => {
    Exec.register("theirs", Script { steps: [:stdout("1 {word}\n"), :sleep(1h)] })
    expect run_command("run --out out {small} --controller theirs").exit_code == 3
    expect troubles() == ["controller.1 trouble wrote a line that isn't an event: 1 {word}"]
  })
}
